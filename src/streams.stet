// Follows each stream, which is one session and observation domain, and finds what to log about it.
import ./copies { Copies, Fingerprint, Original }
import ./event { Event, Kind, Totals }
import ./hole { Gap }
import ./message { Header }
import ./numbers { Numbers }
import ./room { Limit, Room }
import ./store { Scope }

// Each hole and each late message is one of the datagrams, so their limit covers those too. One
// address has room for twice 5,000 datagrams a second, at the default window.
pub data Limits {
  streams: Limit = Limit { total: 20_000, per_address: 5_000 },
  datagrams: Limit = Limit { total: 400_000, per_address: 100_000 },
}

type Stream { numbers: Numbers, totals: Totals = Totals {} }

pub type Streams { copies: Copies, entries: Map<Scope, Stream> = Map(), room: Room }

pub data Followed { is_tracked: Bool, events: List<Event> }

pub fn Streams.new(window: Duration, limits: Limits = Limits {}) -> Streams {
  Streams { copies: Copies.new(window, limits.datagrams), room: Room.new(limits.streams) }
}

// Returns whether the datagram is a copy, and adds it to its stream's totals if so.
pub fn Streams.take_copy(edit self, datagram: Fingerprint, now: MonotonicTime) -> Bool {
  original = @copies.original_of(datagram, now) else return false
  if edit @entries.get(Scope { session: datagram.session, domain: original.domain })
      is some(stream) {
    stream.totals.add_duplicate()
  }

  true
}

// Takes in a well-formed message that isn't a copy, once its readings have been written.
pub fn Streams.follow(
  edit self,
  datagram: Fingerprint,
  header: Header,
  readings: Size,
  now: MonotonicTime,
) -> Followed {
  scope = Scope { session: datagram.session, domain: header.domain }
  if not @entries.has(scope) {
    if not @room.reserve(datagram.sender()) { return Followed { is_tracked: false, events: [] } }
    @entries[scope] = Stream { numbers: Numbers.new(header) }
  }

  if readings == 0 { return Followed { is_tracked: true, events: [] } }

  is_tracked = @copies.remember(datagram, Original { domain: header.domain, written_at: now })
  edit stream = @entries[scope]
  stream.totals.add_readings(readings)
  var found = List<Kind>()

  // A message that comes in order opens no hole and fills none, so it needs no room.
  if is_tracked or header.sequence == stream.numbers.expected {
    if stream.numbers.cover(header, readings, @copies.window, now) is some(reset) {
      found = kinds_of(reset.gaps) + [:reset(reset.expected, reset.sequence)]
    }
  }

  Followed { is_tracked, events: stream.tally(scope, found) }
}

// Does what has come due by now.
pub fn Streams.sweep(edit self, now: MonotonicTime) -> List<Event> {
  @copies.remove_expired(now)
  var events = List<Event>()
  for scope, edit stream in @entries {
    events.append(stream.tally(scope, kinds_of(stream.numbers.close_due(@copies.window, now))))
  }

  events
}

pub fn Streams.close_holes(edit self) -> List<Event> {
  var events = List<Event>()
  for scope, edit stream in @entries {
    events.append(stream.tally(scope, kinds_of(stream.numbers.close_all())))
  }

  events
}

pub fn Streams.totals(self) -> List<Event> {
  @entries.map((scope, stream) => Event { stream: scope, kind: :stream(stream.totals) })
}

fn kinds_of(gaps: [Gap]) -> List<Kind> { gaps.map(gap => Kind.gap(gap)) }

// Adds what was found to the stream's totals, and returns it to be logged.
fn Stream.tally(edit self, scope: Scope, found: [Kind]) -> List<Event> {
  for kind in found { @totals.add(kind) }
  found.map(kind => Event { stream: scope, kind })
}
