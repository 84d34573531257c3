// Keeps streams in the order that they were last heard, so that finding the one to forget doesn't
// mean looking through them all for each datagram that has no room.
import addr { Addr }
import sorted { SortedMap }
import ./origin { StreamId }

// A stream's turn says when it was last heard, and no two have the same.
pub type Idle {
  all: SortedMap<Int, StreamId> = SortedMap.new(),
  by_address: Map<Addr, SortedMap<Int, StreamId>> = Map(),
}

pub fn Idle.new() -> Idle { Idle {} }

pub fn Idle.add(edit self, id: StreamId, turn: Int) {
  _ = @all.put(turn, id)
  _ = @by_address.get_or_insert_by(id.origin.address, () => SortedMap.new()).put(turn, id)
}

pub fn Idle.remove(edit self, id: StreamId, turn: Int) {
  _ = @all.remove(turn)
  edit own = @by_address.get(id.origin.address) else return
  _ = own.remove(turn)
  if own.is_empty() { @by_address.swap_remove(id.origin.address) }
}

pub fn Idle.oldest(self) -> StreamId? { (try @all.first()).value }

pub fn Idle.oldest_of(self, address: Addr) -> StreamId? {
  (try (try @by_address.get(address)).first()).value
}
