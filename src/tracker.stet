// Follows the datagrams that arrive, to find the copies among them and what to log about their
// streams. src/copies.stet says what a copy is, and src/streams.stet which streams are followed.
import ./copies { Copies }
import ./event { Event }
import ./incoming { Fingerprint, Incoming }
import ./message { Header, Layouts }
import ./origin { StreamId }
import ./originals { Original }
import ./streams { Streams }

// A hole stays open for the same window as a copy is watched for.
pub type Tracker { copies: Copies, streams: Streams }

pub fn Tracker.new(take copies: Copies, take streams: Streams) -> Tracker {
  Tracker { copies, streams }
}

// Returns whether the datagram is a copy, and adds it to its stream's totals if so.
pub fn Tracker.take_copy(edit self, datagram: Incoming, now: MonotonicTime) -> Bool {
  claim @copies.allows_answer(datagram, is_copy: result)
  claim result == (@copies.domain_of_copy(datagram) is not none)

  // A copy doesn't start the window again, or change any stream's numbers or silence.
  claim identical(@copies, old @copies)
  claim @streams.has_progress_of(old @streams)

  domain = @copies.domain_of_copy(datagram) else return false
  @streams.add_duplicate(StreamId { origin: datagram.origin, domain }, now)
  true
}

pub data Followed { is_tracked: Bool, events: List<Event> }

// Takes in a well-formed message that isn't a copy, once its readings have been written.
pub fn Tracker.follow(
  edit self,
  datagram: Incoming,
  header: Header,
  announced: Layouts,
  readings: Size,
  now: MonotonicTime,
) -> Followed {
  // A message changes nothing but its own stream, unless that's new and needs another's room.
  spec own = StreamId { origin: datagram.origin, domain: header.domain }
  claim @streams.keeps_others(old @streams, own, datagram.arrived_at)
  claim every event in result.events { event.stream == own }

  // Only a datagram that wrote readings is remembered for that, so no other can have such a copy.
  claim every other: Fingerprint {
    @copies.originals.entries.get(other)
      == if other == datagram.in_stream() and readings > 0 and result.is_tracked {
        Original { domain: header.domain, written_at: now }
      } else {
        (old @copies).originals.entries.get(other)
      }
  }

  // It's untracked if a room refuses it, and that's only for a reason.
  claim result.is_tracked == (Streams.admit returned true and Copies.remember returned true)
  claim Streams.admit returned true or @streams.has_no_room_for(own)

  id = StreamId { origin: datagram.origin, domain: header.domain }
  has_stream = @streams.admit(id, header, datagram.arrived_at, now)

  // The readings of a stream that has no room aren't watched for copies either.
  has_readings = has_stream and readings > 0
  is_remembered = @copies.remember(datagram, header.domain, announced, has_readings, now)
  events = if has_readings {
    @streams.add_readings(
      id, header, readings, is_remembered, @copies.window, datagram.arrived_at, now,
    )
  } else {
    []
  }

  Followed { is_tracked: has_stream and is_remembered, events }
}

// Does what has come due. A window only ends once all that arrived within it has been read.
pub fn Tracker.sweep(edit self, read_up_to: MonotonicTime, now: MonotonicTime) -> List<Event> {
  // No stream is forgotten just because time has passed.
  claim every id: StreamId { @streams.has(id) == (old @streams).has(id) }

  @copies.remove_expired(read_up_to)
  @streams.sweep(@copies.window, read_up_to, now)
}

pub fn Tracker.close_holes(edit self) -> List<Event> { @streams.close_holes() }

pub fn Tracker.totals(self, now: MonotonicTime) -> List<Event> { @streams.totals(now) }
