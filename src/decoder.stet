// Decodes a message's data with the current templates, and takes in the templates that it
// announces.
import ./message { Header, Item, Malformed, TemplateId }
import ./problem { Problem }
import ./records { Contents, Overrun }
import ./store { Scope, Store, TemplateKey }
import ./template { Template }
import ./udp { Session }

// The contents are none if the set had no live template.
pub data DataSet { id: TemplateId, contents: Contents? }

pub data Decoded { header: Header, data_sets: List<DataSet>, problems: List<Problem> }

// A message is taken whole or not at all (RFC 7011, section 9.1), so the store isn't touched until
// all of its data has been decoded.
pub fn decode(edit store: Store, session: Session, datagram: [u8], now: MonotonicTime) -> Decoded
    fails Malformed | Overrun {
  from datagram

  parsed = message.parse(datagram)
  scope = Scope { session, domain: parsed.header.domain }
  data_sets = decode_data(store, scope, parsed.items, now)
  var problems = take_templates(edit store, scope, parsed.items, now)
  problems.append(data_sets.filter_map(set => set.problem()))
  Decoded { header: parsed.header, data_sets, problems }
}

fn decode_data(store: Store, scope: Scope, items: [Item], now: MonotonicTime) -> List<DataSet> {
  from items

  // What this message has announced so far comes before what's in the store.
  var announced = Map<TemplateId, Frozen<Template>?>(), data_sets = List<DataSet>()
  for item in items {
    match item {
      :template(id, template) => announced[id] = template
      :data_set(id, body) => {
        current = announced.get(id) else store.live_template(TemplateKey { scope, id }, now)
        data_sets.push(decode_set(id, current, body))
      }
      :withdrawal | :reserved_set => {}
    }
  }

  data_sets
}

fn decode_set(id: TemplateId, current: Frozen<Template>?, body: [u8]) -> DataSet {
  from body

  template = current else return DataSet { id, contents: none }
  DataSet { id, contents: records.split(template.value, body) }
}

fn DataSet.problem(self) -> Problem? {
  contents = @contents else return :no_template
  if contents.padding.any(byte => byte != 0) { :nonzero_padding } else { none }
}

// Returns a problem for each item, other than a data set, that didn't become a stored template.
fn take_templates(
  edit store: Store,
  scope: Scope,
  items: [Item],
  now: MonotonicTime,
) -> List<Problem> {
  var problems = List<Problem>()
  for item in items {
    match item {
      :template(id, some(template)) => {
        if not store.put(TemplateKey { scope, id }, template, now) { problems.push(:over_quota) }
      }
      :template(id, none) => {
        store.remove(TemplateKey { scope, id })
        problems.push(:unusable_template)
      }
      :withdrawal => problems.push(:withdrawal)  // RFC 7011, section 8.4, says to ignore it.
      :reserved_set => problems.push(:reserved_set)
      :data_set(_, _) => {}
    }
  }

  problems
}
