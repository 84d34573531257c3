// Decodes a message's data with the current templates, and takes in the templates that it
// announces.
import ./message { Header, Item, Layouts, Malformed, TemplateId }
import ./problem { Problem }
import ./records { Contents, Overrun }
import ./store { Scope, Store, TemplateKey }
import ./template { Element, Template }
import ./udp { Session }

// The contents are none if the set had no live template.
pub data DataSet { id: TemplateId, contents: Contents? }

pub data Decoded {
  header: Header,
  layouts: Layouts,
  data_sets: List<DataSet>,
  problems: List<Problem>,
}

// An overrun discards all of a message's data (RFC 7011, section 9.1). Its templates still take
// over, or the logger's later data would be decoded with the ones that they replace.
pub fn decode(edit store: Store, session: Session, datagram: [u8], now: MonotonicTime) -> Decoded
    fails Malformed {
  from datagram

  // Whatever a datagram holds, it can't stop the collector or touch another session's templates.
  claim never panics
  claim terminates
  claim every key: TemplateKey {
    key.scope.session == session or store.entries.get(key) == (old store).entries.get(key)
  }

  claim if fails { identical(store, old store) }
  claim store.lifetime == (old store).lifetime

  // Whatever becomes of a message's data, no template that it replaces is left in use.
  claim if message.parse(datagram) returns parsed {
    scope = Scope { session, domain: parsed.header.domain }
    every key: TemplateKey {
      is_up_to_date(store, old store, key, scope, parsed.items, now)
    }
  }

  // The claims of `message.parse` say when it fails, and how `parsed` follows from the bytes.
  claim if message.parse(datagram) returns parsed {
    scope = Scope { session, domain: parsed.header.domain }
    succeeds
      and result.header == parsed.header
      and (result.problems.has(:over_quota) or has_all(store, scope, parsed.items))
      and if has_overrun(old store, scope, parsed.items, now) {
        result.problems.count_of(:overrun) == 1 and result.data_sets.is_empty()
      } else {
        result.problems.count_of(:overrun) == 0
          and result.data_sets.map(set => set.parts())
            == expected_sets(old store, scope, parsed.items, now)
      }
  } else {
    fails
  }

  // Each data set that had no live template is reported, once.
  claim if succeeds {
    result.problems.count_of(:no_template) == result.data_sets.count(set => set.contents is none)
  }

  parsed = message.parse(datagram)
  scope = Scope { session, domain: parsed.header.domain }
  var problems = List<Problem>()
  data_sets = decode_data(store, scope, parsed.items, now) catch Overrun(_) {
    problems.push(:overrun)
    []
  }

  problems.append(take_templates(edit store, scope, parsed.items, now))
  problems.append(problems_in(data_sets))
  Decoded { header: parsed.header, layouts: parsed.layouts(), data_sets, problems }
}

fn decode_data(store: Store, scope: Scope, items: [Item], now: MonotonicTime) -> List<DataSet> {
  from items
  claim fails == has_overrun(store, scope, items, now)
  claim if succeeds {
    result.map(set => set.parts()) == expected_sets(store, scope, items, now)
  }

  // What this message has announced so far comes before what's in the store.
  var announced = Map<TemplateId, Frozen<Template>?>(), data_sets = List<DataSet>()
  for done, item in items {
    invariant every id: TemplateId { announced.get(id) == last_announced(items[..done], id) }
    invariant every at in 0..done { not overruns_at(store, scope, items, at, now) }

    // The sets so far are those of a message that ended here.
    invariant data_sets.map(set => set.parts()) == expected_sets(store, scope, items[..done], now)

    match item {
      :template(id, template) => announced[id] = template
      :data_set(id, body) => {
        current = announced.get(id) else store.live_template(TemplateKey { scope, id }, now)
        data_sets.push(decode_set(id, current, body))
      }
      :withdrawal | :reserved_set => {}
    }
  }

  data_sets
}

fn decode_set(id: TemplateId, current: Frozen<Template>?, body: [u8]) -> DataSet {
  from body

  template = current else return DataSet { id, contents: none }
  DataSet { id, contents: records.split(template.value, body) }
}

fn problems_in(data_sets: [DataSet]) -> List<Problem> {
  claim result.count_of(:no_template) == data_sets.count(set => set.contents is none)
  claim result.count_of(:overrun) == 0

  data_sets.filter_map(set => set.problem())
}

fn DataSet.problem(self) -> Problem? {
  contents = @contents else return :no_template
  if contents.padding.any(byte => byte != 0) { :nonzero_padding } else { none }
}

// Returns a problem for each item, other than a data set, that didn't become a stored template.
fn take_templates(
  edit store: Store,
  scope: Scope,
  items: [Item],
  now: MonotonicTime,
) -> List<Problem> {
  claim every key: TemplateKey { is_up_to_date(store, old store, key, scope, items, now) }
  claim result.has(:over_quota) or has_all(store, scope, items)
  claim result.count_of(:no_template) == 0 and result.count_of(:overrun) == 0

  var problems = List<Problem>()
  for done, item in items {
    // The store is as it would be if the message had ended here.
    invariant every key: TemplateKey {
      is_up_to_date(store, old store, key, scope, items[..done], now)
    }

    invariant problems.has(:over_quota) or has_all(store, scope, items[..done])

    match item {
      :template(id, some(template)) => {
        if not store.put(TemplateKey { scope, id }, template, now) { problems.push(:over_quota) }
      }
      :template(id, none) => {
        store.remove(TemplateKey { scope, id })
        problems.push(:unusable_template)
      }
      :withdrawal => problems.push(:withdrawal)  // RFC 7011, section 8.4, says to ignore it.
      :reserved_set => problems.push(:reserved_set)
      :data_set(_, _) => {}
    }
  }

  problems
}

// What follows is SPEC.md's rules, for the claims above.

// Returns none if the items announce nothing under this id.
spec fn last_announced(items: [Item], id: TemplateId) -> Frozen<Template>?? {
  last = items.last() else return none
  if last is :template(other, template) and other == id { return some(template) }
  last_announced(items[..items.size - 1], id)
}

// The template for a data set that comes after the `earlier` items in its message.
spec fn current_template(
  store: Store,
  scope: Scope,
  earlier: [Item],
  id: TemplateId,
  now: MonotonicTime,
) -> Frozen<Template>? {
  last_announced(earlier, id) else store.live_template(TemplateKey { scope, id }, now)
}

spec fn overruns_at(
  store: Store,
  scope: Scope,
  items: [Item],
  at: Int,
  now: MonotonicTime,
) -> Bool {
  items.get(at) is some(:data_set(id, body))
    and current_template(store, scope, items[..at], id, now) is some(template)
    and records.overruns(template.value, body)
}

spec fn has_overrun(store: Store, scope: Scope, items: [Item], now: MonotonicTime) -> Bool {
  any at in 0..items.size { overruns_at(store, scope, items, at, now) }
}

// Each data set in order, as its id and its records. They're none if it has no current template.
spec fn expected_sets(
  store: Store,
  scope: Scope,
  items: [Item],
  now: MonotonicTime,
) -> [(TemplateId, [[(Element, [u8])]]?)] {
  last = items.last() else return []
  earlier = items[..items.size - 1]
  :data_set(id, body) = last else return expected_sets(store, scope, earlier, now)
  template = current_template(store, scope, earlier, id, now)
    else return expected_sets(store, scope, earlier, now) + [(id, none)]
  expected_sets(store, scope, earlier, now) + [(id, some(records.records_in(template.value, body)))]
}

spec fn DataSet.parts(self) -> (TemplateId, [[(Element, [u8])]]?) {
  contents = @contents else return (@id, none)
  (@id, some(contents.records.map(record => record.parts())))
}

// After a message, a key that it announced has the last such template, or none if that's unusable
// or there was no room. Any other key has what it had, at the same age.
spec fn is_up_to_date(
  after: Store,
  before: Store,
  key: TemplateKey,
  scope: Scope,
  items: [Item],
  now: MonotonicTime,
) -> Bool {
  if key.scope == scope and last_announced(items, key.id) is some(announced) {
    entry = after.entries.get(key) else return true
    announced == entry.template and entry.announced_at == now
  } else {
    after.entries.get(key) == before.entries.get(key)
  }
}

spec fn has_all(store: Store, scope: Scope, items: [Item]) -> Bool {
  every id: TemplateId {
    if last_announced(items, id) is some(some(_)) { store.entries.has(TemplateKey { scope, id }) }
  }
}
