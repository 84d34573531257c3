// Follows each stream, which is one origin and observation domain, and finds what to log about it.
import addr { Addr }
import ./copies { Copies, Fingerprint, Original }
import ./event { Event, Kind, Totals }
import ./hole { Gap }
import ./idle { Heard, Idle }
import ./message { Header }
import ./numbers { Numbers }
import ./origin { StreamId }
import ./room { Limit, Room }

const dormant_after = 24h

// Each hole and each late message is one of the datagrams, so their limit covers those too. One
// address has room for twice 5,000 datagrams a second, at the default window.
pub data Limits {
  streams: Limit = Limit { total: 20_000, per_address: 5_000 },
  datagrams: Limit = Limit { total: 400_000, per_address: 100_000 },
}

spec fn is_within_limits(streams: Limit, datagrams: Limit) -> Bool {
  streams.is_at_most(20_000, 5_000) and datagrams.is_at_most(400_000, 100_000)
}

type Stream {
  numbers: Numbers,
  heard_at: MonotonicTime,
  turn: Int,  // orders the streams by when they were last heard, even at the same time
  written_at: MonotonicTime,  // the time of its last reading, or else of its first message
  is_silent: Bool = false,
  totals: Totals = Totals {},
}

pub type Streams {
  silent_after: Duration,
  copies: Copies,
  entries: Map<StreamId, Stream> = Map(),
  turn: Int = 0,
  idle: Idle? = none,  // only listed when room is short, and then at most once for each sweep
  room: Room,
}
  // These are README.md's limits, which hold whatever limits it's given.
  claim is_within_limits(@room.limit, @copies.room.limit)

  // Each stream is charged to the address that sent it.
  claim @room.used == @entries.size
  claim every address: Addr {
    @room.used_by(address)
      == @entries.entry_list().count(kept => kept.key.origin.address == address)
  }

pub data Followed { is_tracked: Bool, events: List<Event> }

pub fn Streams.new(
  window: Duration,
  silent_after: Duration,
  limits: Limits = Limits {},
) -> Streams {
  proved require is_within_limits(limits.streams, limits.datagrams)

  Streams {
    silent_after,
    copies: Copies.new(window, limits.datagrams),
    room: Room.new(limits.streams),
  }
}

// Returns whether the datagram is a copy, and adds it to its stream's totals if so.
pub fn Streams.take_copy(
  edit self,
  datagram: Fingerprint,
  arrived_at: MonotonicTime,
  now: MonotonicTime,
) -> Bool {
  claim result == (@copies.original_of(datagram, arrived_at) is not none)

  // A copy doesn't start the window again, or change any stream's numbers or silence.
  claim identical(@copies, old @copies)
  claim every id: StreamId {
    @entries.get(id).map(stream => stream.progress())
      == (old @entries).get(id).map(stream => stream.progress())
  }

  original = @copies.original_of(datagram, arrived_at) else return false
  @add_duplicate(StreamId { origin: datagram.origin, domain: original.domain }, now)
  true
}

pub fn Streams.add_duplicate(edit self, id: StreamId, now: MonotonicTime) {
  claim identical(@copies, old @copies)
  claim every each: StreamId {
    @entries.get(each).map(stream => stream.progress())
      == (old @entries).get(each).map(stream => stream.progress())
  }

  @hear(id, now)
  if edit @entries.get(id) is some(stream) { stream.totals.add_duplicate() }
}

fn Streams.hear(edit self, id: StreamId, now: MonotonicTime) {
  edit stream = @entries.get(id) else return
  @turn = @turn.saturating_add(1)
  stream.heard_at = now
  stream.turn = @turn
}

// Takes in a well-formed message that isn't a copy, once its readings have been written.
pub fn Streams.follow(
  edit self,
  datagram: Fingerprint,
  header: Header,
  readings: Size,
  arrived_at: MonotonicTime,
  now: MonotonicTime,
) -> Followed {
  // A message changes nothing but its own stream, unless that's new and needs another's room.
  spec own = StreamId { origin: datagram.origin, domain: header.domain }
  claim every other: StreamId {
    other == own
      or @entries.get(other) == (old @entries).get(other)
      or (not (old @entries).has(own)
        and (old @room).is_full_for(datagram.origin.address, 1)
        and not @entries.has(other)
        and (old self).may_forget(other, arrived_at))
  }

  claim every event in result.events { event.stream == own }

  // Only a datagram that wrote readings is remembered, so no other can have a copy.
  claim every other: Fingerprint {
    @copies.originals.get(other)
      == if other == datagram and readings > 0 and result.is_tracked {
        Original { domain: header.domain, written_at: now }
      } else {
        (old @copies).originals.get(other)
      }
  }

  // It's only untracked if the room is full, in all or for its address.
  spec sender = datagram.origin.address
  claim result.is_tracked
    or (not @entries.has(own) and @room.is_full_for(sender, 1))
    or (readings > 0 and @copies.room.is_full_for(sender, 1))

  id = StreamId { origin: datagram.origin, domain: header.domain }
  if not @entries.has(id) {
    @make_room(datagram.sender(), arrived_at)
    if not @room.reserve(datagram.sender()) { return Followed { is_tracked: false, events: [] } }
    @entries[id] = Stream { numbers: Numbers.new(header), heard_at: now, turn: 0, written_at: now }
  }

  @hear(id, now)
  edit stream = @entries[id]
  if readings == 0 { return Followed { is_tracked: true, events: [] } }

  is_tracked = @copies.remember(datagram, Original { domain: header.domain, written_at: now })
  var found = stream.add_readings(readings, @silent_after, now)

  // A message that comes in order opens no hole and fills none, so it needs no room.
  if is_tracked or header.sequence == stream.numbers.expected {
    if stream.numbers.cover(header, readings, @copies.window, arrived_at, now) is some(reset) {
      found.append(kinds_of(reset.gaps))
      found.push(:reset(reset.expected, reset.sequence))
    }
  }

  Followed { is_tracked, events: stream.tally(id, found) }
}

// If the address has no room for a stream, forgets the dormant one that's been unheard for longest,
// of those that would make some.
fn Streams.make_room(edit self, address: Addr, arrived_at: MonotonicTime) {
  shortage = @room.shortage(address) else return
  among: Addr? = match shortage {
    :own_share => address
    :total => none
  }

  var idle = @idle.take() else @list_idle()
  oldest = idle.oldest(among, heard => @entries.get(heard.id)?.turn == heard.turn)
  @idle = idle

  id = oldest else return
  stream = @entries.get(id) else return
  if not stream.is_dormant(arrived_at) { return }
  @entries.swap_remove(id)
  @room.release(id.origin.address)
}

// Lists the silent streams that have no gap left to log.
fn Streams.list_idle(self) -> Idle {
  Idle.of(@entries.filter_map((id, stream) => {
    if stream.is_silent and stream.numbers.holes.is_empty() {
      Heard { id, turn: stream.turn }
    } else {
      none
    }
  }))
}

// README.md's rule, for the claim above.
spec fn Streams.may_forget(self, id: StreamId, at: MonotonicTime) -> Bool {
  @entries.get(id) is some(stream) and stream.is_silent and at - stream.heard_at >= 24h
}

// Does what has come due. A window only ends once all that arrived within it has been read.
pub fn Streams.sweep(edit self, read_up_to: MonotonicTime, now: MonotonicTime) -> List<Event> {
  // No stream is forgotten just because time has passed.
  claim every id: StreamId { @entries.has(id) == (old @entries).has(id) }

  @copies.remove_expired(read_up_to)
  @idle = none
  var events = List<Event>()
  for id, edit stream in @entries {
    var found = kinds_of(stream.numbers.close_due(@copies.window, read_up_to))
    if stream.falls_silent(@silent_after, now) { found.push(:silent) }
    events.append(stream.tally(id, found))
  }

  events
}

pub fn Streams.close_holes(edit self) -> List<Event> {
  var events = List<Event>()
  for id, edit stream in @entries {
    events.append(stream.tally(id, kinds_of(stream.numbers.close_all())))
  }

  events
}

pub fn Streams.totals(self, now: MonotonicTime) -> List<Event> {
  @entries.filter_map((id, stream) => {
    if stream.is_dormant(now) { none } else { Event { stream: id, kind: :stream(stream.totals) } }
  })
}

fn kinds_of(gaps: [Gap]) -> List<Kind> { gaps.map(gap => Kind.gap(gap)) }

spec fn Stream.progress(self) -> (Numbers, MonotonicTime, Bool) {
  (@numbers, @written_at, @is_silent)
}

// A dormant stream has no `stream` lines, and is forgotten if a new one needs its room.
fn Stream.is_dormant(self, now: MonotonicTime) -> Bool {
  @is_silent and now - @heard_at >= dormant_after
}

// Returns true just once in each silence.
fn Stream.falls_silent(edit self, silent_after: Duration, now: MonotonicTime) -> Bool {
  if @is_silent or now - @written_at < silent_after { return false }
  @is_silent = true
  true
}

// A silence that ends before a sweep has noticed it is still logged.
fn Stream.add_readings(
  edit self,
  count: Size,
  silent_after: Duration,
  now: MonotonicTime,
) -> List<Kind> {
  var found = List<Kind>()
  if @falls_silent(silent_after, now) { found.push(:silent) }
  if @is_silent { found.push(:resumed) }
  @is_silent = false
  @written_at = now
  @totals.add_readings(count)
  found
}

// Adds what was found to the stream's totals, and returns it to be logged.
fn Stream.tally(edit self, id: StreamId, found: [Kind]) -> List<Event> {
  for kind in found { @totals.add(kind) }
  found.map(kind => Event { stream: id, kind })
}
