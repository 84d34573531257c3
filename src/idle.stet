// Lists streams in the order that they were last heard, so that finding the one to forget doesn't
// mean looking through them all for each datagram that has no room.
import addr { Addr }
import ./origin { StreamId }

// A stream's turn says when it was last heard, and no two have the same.
pub data Heard { id: StreamId, turn: Int }

// Each stream is listed under its own address, and under none, which stands for any address.
pub type Idle { oldest_last: Map<Addr?, List<Heard>> }

pub fn Idle.of(streams: [Heard]) -> Idle {
  var oldest_last = Map<Addr?, List<Heard>>()
  for heard in reverse streams.sorted_by(stream => stream.turn) {
    oldest_last.get_or_insert(heard.id.origin.address, []).push(heard)
    oldest_last.get_or_insert(none, []).push(heard)
  }

  Idle { oldest_last }
}

// Passes over, for good, any stream that has been heard or forgotten since the list was made.
pub fn Idle.oldest(edit self, address: Addr?, is_current: fn(Heard) -> Bool) -> StreamId? {
  edit listed = try @oldest_last.get(address)
  while listed.last() is some(heard) {
    if is_current(heard) { return heard.id }
    listed.pop()
  }

  none
}
