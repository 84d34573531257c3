// Follows each stream, which is one origin and observation domain, and finds what to log about it.
import addr { Addr }
import ./event { Event, Kind, Totals }
import ./hole { Gap }
import ./idle { Heard, Idle }
import ./message { Header }
import ./numbers { Numbers }
import ./origin { StreamId }
import ./room { Limit, Room }

const dormant_after = 24h

const usual_limit: Limit = Limit { total: 20_000, per_address: 5_000 }

spec fn is_within_limits(limit: Limit) -> Bool { limit.is_at_most(20_000, 5_000) }

type Stream {
  numbers: Numbers,
  heard_at: MonotonicTime,
  turn: Int,  // orders the streams by when they were last heard, even at the same time
  written_at: MonotonicTime,  // the time of its last reading, or else of its first message
  is_silent: Bool = false,
  totals: Totals = Totals {},
}

pub type Streams {
  silent_after: Duration,
  entries: Map<StreamId, Stream> = Map(),
  turn: Int = 0,
  idle: Idle? = none,  // only listed when room is short, and then at most once for each sweep
  room: Room,
}
  // These are README.md's limits, which hold whatever limit it's given.
  claim is_within_limits(@room.limit)

  // Each stream is charged to the address that sent it.
  claim @room.used == @entries.size
  claim every address: Addr {
    @room.used_by(address)
      == @entries.entry_list().count(kept => kept.key.origin.address == address)
  }

pub fn Streams.new(silent_after: Duration, limit: Limit = usual_limit) -> Streams {
  proved require is_within_limits(limit)

  Streams { silent_after, room: Room.new(limit) }
}

pub fn Streams.add_duplicate(edit self, id: StreamId, now: MonotonicTime) {
  claim @has_progress_of(old self)

  @hear(id, now)
  if edit @entries.get(id) is some(stream) { stream.totals.add_duplicate() }
}

fn Streams.hear(edit self, id: StreamId, now: MonotonicTime) {
  edit stream = @entries.get(id) else return
  @turn = @turn.saturating_add(1)
  stream.heard_at = now
  stream.turn = @turn
}

// Notes that the stream has been heard, and starts it at this message if it's new. Returns false if
// there's no room for it.
pub fn Streams.admit(
  edit self,
  id: StreamId,
  header: Header,
  arrived_at: MonotonicTime,
  now: MonotonicTime,
) -> Bool {
  claim result == @has(id)
  claim result or @has_no_room_for(id)
  claim @keeps_others(old self, id, arrived_at)

  if not @entries.has(id) {
    @make_room(id.origin.address, arrived_at)
    if not @room.reserve(id.origin.address) { return false }
    @entries[id] = Stream { numbers: Numbers.new(header), heard_at: now, turn: 0, written_at: now }
  }

  @hear(id, now)
  true
}

// Takes in a message that wrote readings. `has_room` says that it may open or fill a hole.
pub fn Streams.add_readings(
  edit self,
  id: StreamId,
  header: Header,
  count: Size,
  has_room: Bool,
  window: Duration,
  arrived_at: MonotonicTime,
  now: MonotonicTime,
) -> List<Event> {
  proved require @has(id) and count > 0

  edit stream = @entries[id]
  var found = stream.add_readings(count, @silent_after, now)

  // A message that comes in order opens no hole and fills none, so it needs no room.
  if has_room or header.sequence == stream.numbers.expected {
    if stream.numbers.cover(header, count, window, arrived_at, now) is some(reset) {
      found.append(kinds_of(reset.gaps))
      found.push(:reset(reset.expected, reset.sequence))
    }
  }

  stream.tally(id, found)
}

// If the address has no room for a stream, forgets the dormant one that's been unheard for longest,
// of those that would make some.
fn Streams.make_room(edit self, address: Addr, arrived_at: MonotonicTime) {
  shortage = @room.shortage(address) else return
  among: Addr? = match shortage {
    :own_share => address
    :total => none
  }

  var idle = @idle.take() else @list_idle()
  oldest = idle.oldest(among, heard => @entries.get(heard.id)?.turn == heard.turn)
  @idle = idle

  id = oldest else return
  stream = @entries.get(id) else return
  if not stream.is_dormant(arrived_at) { return }
  @entries.swap_remove(id)
  @room.release(id.origin.address)
}

// Lists the silent streams that have no gap left to log.
fn Streams.list_idle(self) -> Idle {
  Idle.of(@entries.filter_map((id, stream) => {
    if stream.is_silent and stream.numbers.holes.is_empty() {
      Heard { id, turn: stream.turn }
    } else {
      none
    }
  }))
}

// Closes the holes that are due, and finds the streams that have fallen silent.
pub fn Streams.sweep(
  edit self,
  window: Duration,
  read_up_to: MonotonicTime,
  now: MonotonicTime,
) -> List<Event> {
  @idle = none
  var events = List<Event>()
  for id, edit stream in @entries {
    var found = kinds_of(stream.numbers.close_due(window, read_up_to))
    if stream.falls_silent(@silent_after, now) { found.push(:silent) }
    events.append(stream.tally(id, found))
  }

  events
}

pub fn Streams.close_holes(edit self) -> List<Event> {
  var events = List<Event>()
  for id, edit stream in @entries {
    events.append(stream.tally(id, kinds_of(stream.numbers.close_all())))
  }

  events
}

pub fn Streams.totals(self, now: MonotonicTime) -> List<Event> {
  @entries.filter_map((id, stream) => {
    if stream.is_dormant(now) { none } else { Event { stream: id, kind: :stream(stream.totals) } }
  })
}

fn kinds_of(gaps: [Gap]) -> List<Kind> { gaps.map(gap => Kind.gap(gap)) }

// A dormant stream has no `stream` lines, and is forgotten if a new one needs its room.
fn Stream.is_dormant(self, now: MonotonicTime) -> Bool {
  @is_silent and now - @heard_at >= dormant_after
}

// Returns true just once in each silence.
fn Stream.falls_silent(edit self, silent_after: Duration, now: MonotonicTime) -> Bool {
  if @is_silent or now - @written_at < silent_after { return false }
  @is_silent = true
  true
}

// A silence that ends before a sweep has noticed it is still logged.
fn Stream.add_readings(
  edit self,
  count: Size,
  silent_after: Duration,
  now: MonotonicTime,
) -> List<Kind> {
  var found = List<Kind>()
  if @falls_silent(silent_after, now) { found.push(:silent) }
  if @is_silent { found.push(:resumed) }
  @is_silent = false
  @written_at = now
  @totals.add_readings(count)
  found
}

// Adds what was found to the stream's totals, and returns it to be logged.
fn Stream.tally(edit self, id: StreamId, found: [Kind]) -> List<Event> {
  for kind in found { @totals.add(kind) }
  found.map(kind => Event { stream: id, kind })
}

// What follows is README.md's terms, for the claims here and in src/tracker.stet.

pub spec fn Streams.has(self, id: StreamId) -> Bool { @entries.has(id) }

pub spec fn Streams.has_no_room_for(self, id: StreamId) -> Bool {
  not @entries.has(id) and @room.is_full_for(id.origin.address, 1)
}

// Whether every stream but `own` is as it was, unless it was forgotten to make room for `own`.
pub spec fn Streams.keeps_others(self, before: Streams, own: StreamId, at: MonotonicTime) -> Bool {
  every other: StreamId {
    other == own
      or @entries.get(other) == before.entries.get(other)
      or (before.has_no_room_for(own) and not @entries.has(other) and before.may_forget(other, at))
  }
}

spec fn Streams.may_forget(self, id: StreamId, at: MonotonicTime) -> Bool {
  @entries.get(id) is some(stream) and stream.is_silent and at - stream.heard_at >= 24h
}

// Whether every stream's numbers and silence are as they were.
pub spec fn Streams.has_progress_of(self, before: Streams) -> Bool {
  every id: StreamId {
    @entries.get(id).map(stream => stream.progress())
      == before.entries.get(id).map(stream => stream.progress())
  }
}

spec fn Stream.progress(self) -> (Numbers, MonotonicTime, Bool) {
  (@numbers, @written_at, @is_silent)
}
