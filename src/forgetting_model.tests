// Compares which streams are followed and reported with a model that's written from README.md's
// rules, and shares no code with `streams`.
import ./copies { Copies }
import ./incoming { Incoming }
import ./message { Header, Layouts }
import ./room { Limit }
import ./streams { Streams }
import ./tracker { Tracker }
import ./wire { session_of }

const room_in_all = 3
const room_per_address = 2

// There are few of each, so that the room often fills.
type Host = Int where 1 <= it <= 3
type Domain = u32 where 1 <= it <= 3
type HalfDays = Int where 1 <= it <= 3
data Source { host: Host, domain: Domain }
type Step = announce(Source) | send_reading(Source) | wait(HalfDays)

data Known { source: Source, heard: Int, last_reading: Int, readings: Int = 0 }

// The streams are in the order that they were last heard, and times are in hours.
data Model { silent_after: Int, known: List<Known> = [], hour: Int = 0 }

fn Model.may_forget(self, stream: Known) -> Bool {
  @hour >= stream.last_reading + @silent_after and @hour >= stream.heard + 24
}

fn has_room(known: [Known], host: Host) -> Bool {
  known.size < room_in_all and known.count(stream => stream.source.host == host) < room_per_address
}

// Returns false if there's no room for the stream.
fn Model.hear(edit self, source: Source, readings: Int) -> Bool {
  var stream = Known { source, heard: @hour, last_reading: @hour }
  if @known.find_where(kept => kept.source == source) is some(at) {
    stream = @known.remove(at)
  } else if not has_room(@known, source.host) {
    first = @known.find_where(
      kept => @may_forget(kept) and has_room(@known.filter(other => other != kept), source.host)
    )
    _ = @known.remove(first else return false)
  }

  stream.heard = @hour
  stream.readings += readings
  if readings > 0 { stream.last_reading = @hour }
  @known.push(stream)
  true
}

fn Model.reported(self) -> List<(Text, u32, Int)> {
  @known
    .filter(stream => not @may_forget(stream))
    .map(stream => ("10.0.0.{stream.source.host}", u32(stream.source.domain), stream.readings))
}

fn reported(real: Tracker, now: MonotonicTime) -> List<(Text, u32, Int)> {
  real.totals(now).map(event => {
    :stream(totals) = event.kind else panic("these are all totals")
    ("{event.stream.origin.address}", event.stream.domain, totals.readings)
  })
}

test "a stream is only forgotten for one that needs its room, oldest first" (steps: [Step; 30]) {
  var model = Model { silent_after: each(1, 36) }
  limit = Limit { total: room_in_all, per_address: room_per_address }
  var real = Tracker.new(Copies.new(10s), Streams.new(1h * model.silent_after, limit))
  var now = Clock.monotonic()
  for turn, step in steps {
    (source, readings) = match step {
      :announce(source) => (source, 0)
      :send_reading(source) => (source, 1)
      :wait(half_days) => {
        model.hour += 12 * half_days
        now += 12h * half_days
        _ = real.sweep(now, now)
        continue
      }
    }

    bytes = "{turn}"
    datagram = Incoming.of(session_of("10.0.0.{source.host}:1"), false, bytes, now)
    header = Header { export_time: 0, sequence: u32(turn), domain: source.domain }
    followed = real.follow(datagram, header, Layouts(), readings, now)
    expect followed.is_tracked == model.hear(source, readings)
    expect reported(real, now).sorted() == model.reported().sorted()
  }
}
