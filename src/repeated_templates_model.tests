// Compares the real main with a model of which template messages are copies. The model is written
// from README.md, keeps every announcement for ever, and shares no code with the collector.
import net
import server/scenarios { send_sigterm, wait }
import ./driver { Logger, Transcript, with_collector }
import ./wire { message_of, options_template_set, set_of, template_set, vendor_field }

with scenarios

// Steps are an even number of seconds apart, so these odd ones leave room for the time that they
// take. A template can expire within the window.
const times = "--reorder-window 7s --template-lifetime 5s"
const window_seconds = 7
const lifetime_seconds = 5

// There are few of each, so that random steps often meet.
type Id = u16 where 256 <= it <= 257
type Port = Int where 5001 <= it <= 5002
type PairsOfSeconds = Int where 0 <= it <= 2
type Layout = microstrain | temperature_c | options
type Part = (Id, Layout)

data Sent { port: Port, first: Part, second: Part?, is_exported_later: Bool }

// `again` repeats one of the last three messages.
type Step = send(Sent) | again(Int) | wait(PairsOfSeconds)

data Announcement { sent: Sent, id: Id, layout: Layout, second: Int }

fn Sent.parts(self) -> List<Part> {
  if @second is some(second) { [@first, second] } else { [@first] }
}

fn is_copy(history: [Announcement], sent: Sent, second: Int) -> Bool {
  for at, past in history {
    is_replaced = history[at..].any(
      later => later.sent.port == sent.port and later.id == past.id and later.layout != past.layout
    )
    if past.sent == sent and second < past.second + window_seconds and is_replaced { return true }
  }

  false
}

// The name of the field that data would be decoded as, or "" if it would be dropped.
fn current_field(history: [Announcement], port: Port, id: Id, second: Int) -> Text {
  latest = history.last_where(past => past.sent.port == port and past.id == id) else return ""
  is_live = second < latest.second + lifetime_seconds and latest.layout is not :options
  if is_live { latest.layout.name } else { "" }
}

fn encode(part: Part) -> List<u8> {
  match part.1 {
    :microstrain => template_set(part.0, [vendor_field(2, 2)])
    :temperature_c => template_set(part.0, [vendor_field(3, 2)])
    :options => options_template_set(part.0)
  }
}

fn logger_on(port: Port) -> Logger { Logger { port: net.Port(port) } }

fn decoded_field(port: Port, id: Id) -> Text {
  seen = Transcript()
  logger_on(port).send_bytes(message_of([set_of(id, [0, 7])], sequence: u32.wrap(seen.since.at)))
  Layout.all
    .filter(layout => seen.since.output().contains(layout.name))
    .map(layout => layout.name)
    .join("")
}

fn play(steps: [Step]) {
  seen = Transcript()
  var history = List<Announcement>(), messages = List<Sent>(), second = 0, duplicates = 0
  for step in steps {
    sent = match step {
      :send(sent) => sent
      :again(back) => copy (messages.get(messages.size - 1 - back.floor_mod(3)) else continue)
      :wait(pairs) => {
        wait(2s * pairs)
        second += 2 * pairs
        continue
      }
    }

    messages.push(sent)
    exported: u32 = if sent.is_exported_later { 1 } else { 0 }
    logger_on(sent.port).send_bytes(message_of(sent.parts().map(encode), exported: exported))
    if is_copy(history, sent, second) {
      duplicates += 1
    } else {
      // A message's last layout for an id is the one that it announces.
      for id, layout in Map.of_pairs(sent.parts()) {
        history.push(Announcement { sent, id, layout, second })
      }
    }

    for (id, _) in sent.parts() {
      expect decoded_field(sent.port, id) == current_field(history, sent.port, id, second)
    }
  }

  send_sigterm()
  expect seen.count("duplicate") == duplicates
}

test "a repeated message is a copy just if a layout of its own was replaced" (steps: [Step; 14]) {
  with_collector("{times} {each("", "--merge-ports")}", () => play(steps))
}
