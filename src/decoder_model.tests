// Compares the decoder with a model that's written from SPEC.md, and shares no code with it. The
// model keeps every announcement for ever, and searches back for the latest.
import ./decoder
import ./store { Store }
import ./wire {
  message_of, options_template_set, session_of, set_of, template_set, variable, vendor_field,
}

const lifetime_minutes = 3

// There are few of each, so that random steps often meet.
type Id = u16 where 256 <= it <= 257
type Minutes = Int where 0 <= it <= 2
type Byte = u8 where it <= 3

table Source   | exporter: Str   | collector: Str  | domain: u32 {
  usual        | "10.0.0.7:5000" | "10.0.0.1:4739" | 1
  other_port   | "10.0.0.7:5001" | "10.0.0.1:4739" | 1
  other_target | "10.0.0.7:5000" | "10.0.0.2:4739" | 1
  other_domain | "10.0.0.7:5000" | "10.0.0.1:4739" | 2
}

table Layout | first: u16 | second: u16 {
  narrow     | 1          | 1
  wide       | 2          | 1
  text_first | variable   | 1
  text_last  | 1          | variable
}

type Part = define(Id, Layout) | options(Id) | withdraw(Id) | data(Id, List<Byte>)
data Step { delay: Minutes, source: Source, parts: List<Part> }

data Announcement { source: Source, id: Id, layout: Layout?, minute: Int }

// A data set's values in order, or none if it had no live template.
type Values = List<List<u8>>
type Outcome = discarded | taken(List<Values?>)

fn encode(part: Part) -> List<u8> {
  match part {
    :define(id, layout) =>
      template_set(id, [vendor_field(1, layout.first), vendor_field(2, layout.second)])
    :options(id) => options_template_set(id)
    :withdraw(id) => template_set(id, [])
    :data(id, body) => set_of(id, body.map(byte => u8(byte)))
  }
}

// Returns none for an overrun.
fn model_values(layout: Layout, body: [Byte]) -> Values? {
  lengths = [layout.first, layout.second]
  smallest = lengths.sum(length => if length == variable { 1 } else { Int(length) })
  var values = List<List<u8>>(), at = 0
  while body.size - at >= smallest {
    for length in lengths {
      var size = Int(length)
      if length == variable {
        size = Int(try body.get(at))
        at += 1
      }

      if at + size > body.size { return none }
      values.push(body[at..at + size].map(byte => u8(byte)))
      at += size
    }
  }

  values
}

fn model_step(edit history: List<Announcement>, step: Step, minute: Int) -> Outcome {
  source = step.source
  var sets = List<Values?>(), has_overrun = false
  for part in step.parts {
    match part {
      :define(id, layout) => history.push(Announcement { source, id, layout, minute })
      :options(id) => history.push(Announcement { source, id, layout: none, minute })
      :withdraw(_) => {}
      :data(id, body) => {
        if history.last_where(past => past.source == source and past.id == id) is some(latest)
            and minute < latest.minute + lifetime_minutes
            and latest.layout is some(layout) {
          values = model_values(layout, body)
          if values is none { has_overrun = true }
          sets.push(values)
        } else {
          sets.push(none)
        }
      }
    }
  }

  if has_overrun { :discarded } else { :taken(sets) }
}

fn real_step(edit templates: Store, step: Step, now: MonotonicTime) -> Outcome {
  datagram = message_of(step.parts.map(encode), step.source.domain)
  session = session_of(step.source.exporter, step.source.collector)
  decoded = decoder.decode(edit templates, session, datagram, now)
  if decoded.problems.has(:overrun) {
    expect decoded.data_sets.is_empty()
    return :discarded
  }

  :taken(decoded.data_sets.map(set => set.contents.map(contents => {
    contents.records.flat_map(record => record.values.map(value => copy value.bytes))
  })))
}

test "the decoder agrees with the model" (steps: List<(Step, Bool)>) {
  start = Clock.monotonic()
  var templates = Store.new(1m * lifetime_minutes), history = List<Announcement>(), minute = 0
  for (step, should_sweep) in steps {
    minute += step.delay
    now = start + 1m * minute
    if should_sweep { templates.remove_expired(now) }
    expect real_step(edit templates, step, now) == model_step(edit history, step, minute)
  }
}
