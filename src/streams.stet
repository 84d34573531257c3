// Says which streams are followed, and which is forgotten when a new one needs room. A stream is
// one origin and observation domain, and src/stream.stet follows each.
import addr { Addr }
import ./event { Event, Kind }
import ./message { Header }
import ./origin { StreamId }
import ./room { Limit, Room, Shortage }
import ./stream { Stream }

const dormant_after = 24h

const usual_limit: Limit = Limit { total: 20_000, per_address: 5_000 }

spec fn is_within_limits(limit: Limit) -> Bool { limit.is_at_most(20_000, 5_000) }

// When a stream last sent anything. Turns put streams in order even if they have the same time.
data Heard { at: MonotonicTime, turn: Int }

type Entry { stream: Stream, heard: Heard }

// A dormant stream has no `stream` lines, and is forgotten if a new one needs its room.
fn Entry.is_dormant(self, now: MonotonicTime) -> Bool {
  @stream.is_silent and now - @heard.at >= dormant_after
}

pub type Streams {
  silent_after: Duration,
  entries: Map<StreamId, Entry> = Map(),
  turn: Int = 0,
  candidates: Candidates? = none,  // a cache, which is explained at its type
  room: Room,
}
  // These are README.md's limits, which hold whatever limit it's given.
  claim is_within_limits(@room.limit)

  // Each stream is charged to the address that sent it.
  claim @room.used == @entries.size
  claim every address: Addr {
    @room.used_by(address)
      == @entries.entry_list().count(kept => kept.key.origin.address == address)
  }

pub fn Streams.new(silent_after: Duration, limit: Limit = usual_limit) -> Streams {
  proved require is_within_limits(limit)

  Streams { silent_after, room: Room.new(limit) }
}

pub fn Streams.add_duplicate(edit self, id: StreamId, now: MonotonicTime) {
  claim @has_progress_of(old self)

  if @hear(id, now) { @entries[id].stream.add_duplicate() }
}

// Returns false if the stream isn't followed.
fn Streams.hear(edit self, id: StreamId, now: MonotonicTime) -> Bool {
  edit entry = @entries.get(id) else return false
  entry.heard = next_heard(edit @turn, now)
  true
}

fn next_heard(edit turn: Int, now: MonotonicTime) -> Heard {
  turn = turn.saturating_add(1)
  Heard { at: now, turn }
}

// Notes that the stream has been heard, and starts it at this message if it's new. Returns false if
// there's no room for it.
pub fn Streams.admit(
  edit self,
  id: StreamId,
  header: Header,
  arrived_at: MonotonicTime,
  now: MonotonicTime,
) -> Bool {
  claim result == @has(id)
  claim result or @has_no_room_for(id)
  claim @keeps_others(old self, id, arrived_at)

  if @hear(id, now) { return true }

  sender = id.origin.address
  if @room.shortage(sender) is some(shortage) { @forget_one(shortage, sender, arrived_at) }
  if not @room.reserve(sender) { return false }

  @entries[id] = Entry { stream: Stream.new(header, now), heard: next_heard(edit @turn, now) }
  true
}

// Takes in a message that wrote readings. `has_room` says that it may open or fill a hole.
pub fn Streams.add_readings(
  edit self,
  id: StreamId,
  header: Header,
  count: Size,
  has_room: Bool,
  window: Duration,
  arrived_at: MonotonicTime,
  now: MonotonicTime,
) -> List<Event> {
  proved require @has(id) and count > 0

  edit stream = @entries[id].stream
  var found = stream.add_readings(count, @silent_after, now)

  // A message that comes in order opens no hole and fills none, so it needs no room.
  if has_room or header.sequence == stream.numbers.expected {
    found.append(stream.cover(header, count, window, arrived_at, now))
  }

  events_of(id, found)
}

// Closes the holes that are due, and finds the streams that have fallen silent.
pub fn Streams.sweep(
  edit self,
  window: Duration,
  read_up_to: MonotonicTime,
  now: MonotonicTime,
) -> List<Event> {
  @candidates = none
  var events = List<Event>()
  for id, edit entry in @entries {
    var found = entry.stream.close_due(window, read_up_to)
    if entry.stream.falls_silent(@silent_after, now) { found.push(:silent) }
    if not found.is_empty() { events.append(events_of(id, found)) }
  }

  events
}

pub fn Streams.close_holes(edit self) -> List<Event> {
  var events = List<Event>()
  for id, edit entry in @entries { events.append(events_of(id, entry.stream.close_all())) }
  events
}

pub fn Streams.totals(self, now: MonotonicTime) -> List<Event> {
  @entries.filter_map((id, entry) => {
    if entry.is_dormant(now) {
      none
    } else {
      Event { stream: id, kind: :stream(entry.stream.totals) }
    }
  })
}

fn events_of(id: StreamId, found: [Kind]) -> List<Event> {
  found.map(kind => Event { stream: id, kind })
}

// Forgets the stream that's been unheard for longest, of those that would end the sender's
// shortage. If that one isn't dormant, no other is.
fn Streams.forget_one(edit self, shortage: Shortage, sender: Addr, arrived_at: MonotonicTime) {
  var candidates = @candidates.take() else Candidates.of(@entries)
  oldest = match shortage {
    :own_share => candidates.oldest_of(sender, @entries)
    :total => candidates.oldest(@entries)
  }

  @candidates = candidates

  id = oldest else return
  entry = @entries.get(id) else return
  if not entry.is_dormant(arrived_at) { return }
  @entries.swap_remove(id)
  @room.release(id.origin.address)
}

// The silent streams that have no gap left to log, with the one unheard for longest last.
//
// It's a cache, so that a flood of new streams doesn't search all the others for each datagram.
// It's made when room is short, and dropped by the next sweep. Until then it can be trusted:
// - It lacks none that could be forgotten. A stream only falls silent, or has its holes closed, in
//   a sweep or by being heard. One that has just been heard is 24 hours from being dormant.
// - One that's listed only changes by being heard or forgotten. Its turn then doesn't match, and
//   it's passed over.
type Candidates { all: List<Candidate>, by_address: Map<Addr, List<Candidate>> }

data Candidate { id: StreamId, turn: Int }

fn Candidates.of(entries: Map<StreamId, Entry>) -> Candidates {
  var all = entries.filter_map((id, entry) => {
    if entry.stream.is_silent and entry.stream.numbers.holes.is_empty() {
      Candidate { id, turn: entry.heard.turn }
    } else {
      none
    }
  })

  all.sort_by(candidate => candidate.turn)
  all.reverse()

  var by_address = Map<Addr, List<Candidate>>()
  for candidate in all {
    by_address.get_or_insert(candidate.id.origin.address, []).push(candidate)
  }

  Candidates { all, by_address }
}

fn Candidates.oldest(edit self, entries: Map<StreamId, Entry>) -> StreamId? {
  last_unchanged(edit @all, entries)
}

fn Candidates.oldest_of(edit self, address: Addr, entries: Map<StreamId, Entry>) -> StreamId? {
  edit listed = try @by_address.get(address)
  last_unchanged(edit listed, entries)
}

// Those that it passes over are taken off the list.
fn last_unchanged(edit listed: List<Candidate>, entries: Map<StreamId, Entry>) -> StreamId? {
  while listed.last() is some(candidate) {
    if entries.get(candidate.id)?.heard.turn == candidate.turn { return candidate.id }
    listed.pop()
  }

  none
}

// What follows is README.md's terms, for the claims here and in src/tracker.stet.

pub spec fn Streams.has(self, id: StreamId) -> Bool { @entries.has(id) }

pub spec fn Streams.has_no_room_for(self, id: StreamId) -> Bool {
  not @entries.has(id) and @room.is_full_for(id.origin.address, 1)
}

// Whether every stream but `own` is as it was, unless it was forgotten to make room for `own`.
pub spec fn Streams.keeps_others(self, before: Streams, own: StreamId, at: MonotonicTime) -> Bool {
  every other: StreamId {
    other == own
      or @entries.get(other) == before.entries.get(other)
      or (before.has_no_room_for(own) and not @entries.has(other) and before.may_forget(other, at))
  }
}

spec fn Streams.may_forget(self, id: StreamId, at: MonotonicTime) -> Bool {
  @entries.get(id) is some(entry) and entry.stream.is_silent and at - entry.heard.at >= 24h
}

// Whether every stream's numbers and silence are as they were.
pub spec fn Streams.has_progress_of(self, before: Streams) -> Bool {
  every id: StreamId {
    @entries.get(id).map(entry => entry.stream.progress())
      == before.entries.get(id).map(entry => entry.stream.progress())
  }
}
