// Compares each stream's copies, gaps and silence with a model that's written from README.md's
// rules, and shares no code with the tracker. The model follows one stream alone, keeps all that it
// sent, and lists each hole's numbers singly.
import ./copies { Copies }
import ./event { Event, Kind, Totals }
import ./hole { Gap }
import ./incoming { Incoming }
import ./message { Header, Layouts }
import ./origin { Origin, StreamId }
import ./streams { Streams }
import ./tracker { Tracker }
import ./wire { session_of }

const window_seconds = 4
const silent_seconds = 6

// There are few of each, so that random steps often meet. The numbers lie on both sides of 2^32.
type Offset = Int where 0 <= it <= 15
type Few = Int where 0 <= it <= 3

table Source   | exporter: Str   | domain: u32 {
  usual        | "10.0.0.7:5000" | 1
  other_port   | "10.0.0.7:5001" | 1
  other_domain | "10.0.0.7:5000" | 2
}

// With --merge-ports, streams that would differ only in their sending port are one.
fn Source.stream(self, merge_ports: Bool) -> Source {
  if merge_ports and self is :other_port { :usual } else { self }
}

data Sent { offset: Offset, readings: Few, export_time: Few }
type Step = send(Source, Sent) | send_again(Source) | wait(Few) | sweep

fn number_at(offset: Int) -> u32 { u32.wrap(offset - 8) }

data ModelHole { offsets: List<Int>, unfilled: List<Int>, opened: Int, from: Few, to: Few }

data Model {
  expected: Int,
  expected_since: Few,
  last_reading: Int,
  is_silent: Bool = false,
  written: List<(Sent, Int)> = [],
  holes: List<ModelHole> = [],
  duplicate: Int = 0,
  logged: List<Kind> = [],
}

fn Model.close(edit self, opened_by: Int) {
  for hole in copy @holes {
    if hole.opened > opened_by { continue }
    for first in hole.unfilled.filter(offset => not hole.unfilled.has(offset - 1)) {
      var count: u32 = 1
      while hole.unfilled.has(first + count) { count += 1 }
      gap = Gap { first: number_at(first), count, from: u32(hole.from), to: u32(hole.to) }
      @logged.push(:gap(gap))
    }
  }

  @holes.retain(hole => hole.opened > opened_by)
}

fn Model.notice_silence(edit self, second: Int) {
  if second >= @last_reading + silent_seconds and not @is_silent {
    @logged.push(:silent)
    @is_silent = true
  }
}

// Returns whether the message is withheld.
fn Model.receive(edit self, sent: Sent, second: Int) -> Bool {
  if @written.any(((earlier, at)) => earlier == sent and second < at + window_seconds) {
    @duplicate += 1
    return true
  }

  if sent.readings == 0 { return false }
  @written.push((sent, second))
  @notice_silence(second)
  if @is_silent { @logged.push(:resumed) }
  @is_silent = false
  @last_reading = second

  covered = List.filled_by(sent.readings, at => sent.offset + at)
  if sent.offset >= @expected {
    offsets = List.filled_by(sent.offset - @expected, at => @expected + at)
    @holes.push(ModelHole {
      offsets,
      unfilled: offsets,
      opened: second,
      from: @expected_since,
      to: sent.export_time,
    })
  } else {
    for edit hole in @holes {
      if second < hole.opened + window_seconds and covered.all(offset => hole.offsets.has(offset)) {
        hole.unfilled.retain(offset => not covered.has(offset))
        return false
      }
    }

    @close(second)
    @logged.push(:reset(number_at(@expected), number_at(sent.offset)))
  }

  @expected = sent.offset + sent.readings
  @expected_since = sent.export_time
  false
}

fn Model.totals(self) -> Totals {
  Totals {
    readings: @written.sum(((sent, _)) => sent.readings),
    missing: @logged.sum(kind => if kind is :gap(gap) { Int(gap.count) } else { 0 }),
    duplicate: @duplicate,
    reset: @logged.count(kind => kind is :reset(_, _)),
  }
}

fn Source.kinds_in(self, events: [Event], merge_ports: Bool) -> List<Kind> {
  id = StreamId { origin: Origin.of(session_of(@exporter), merge_ports), domain: @domain }
  events.filter(event => event.stream == id).map(event => event.kind)
}

test "each stream's copies, gaps and silence are those of a model of it alone" (steps: List<Step>) {
  merge_ports = each(false, true)
  start = Clock.monotonic()
  var real = Tracker.new(Copies.new(1s * window_seconds), Streams.new(1s * silent_seconds))
  var events = List<Event>()
  var models = Map<Source, Model>(), latest = Map<Source, Sent>(), second = 0
  for step in steps {
    now = start + 1s * second
    (source, sent) = match step {
      :send(source, sent) => (source, sent)
      :send_again(source) => (source, copy (latest.get(source.stream(merge_ports)) else continue))
      :wait(seconds) => {
        second += seconds
        continue
      }
      :sweep => {
        events.append(real.sweep(now, now))
        for source, edit model in models {
          model.close(second - window_seconds)
          model.notice_silence(second)
          expect source.kinds_in(events, merge_ports) == model.logged
        }

        continue
      }
    }

    stream = source.stream(merge_ports)
    latest[stream] = sent
    first = Model { expected: sent.offset, expected_since: sent.export_time, last_reading: second }
    bytes = "{source.domain} {sent}"
    datagram = Incoming.of(session_of(source.exporter), merge_ports, bytes, now)
    is_copy = real.take_copy(datagram, now)
    expect is_copy == models.get_or_insert(stream, first).receive(sent, second)
    if is_copy { continue }

    header = Header {
      export_time: u32(sent.export_time),
      sequence: number_at(sent.offset),
      domain: source.domain,
    }

    followed = real.follow(datagram, header, Layouts(), sent.readings, now)
    expect followed.is_tracked
    events.append(followed.events)
    expect source.kinds_in(events, merge_ports) == models[stream].logged
  }

  events.append(real.close_holes())
  events.append(real.totals(start + 1s * second))
  for source, edit model in models {
    model.close(second)
    expect source.kinds_in(events, merge_ports) == model.logged + [:stream(model.totals())]
  }
}
