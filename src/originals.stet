// Remembers the datagrams that wrote readings within the window, for src/copies.stet.
import addr { Addr }
import ./incoming { Fingerprint }
import ./room { Limit, Room }

// Each hole and each late message is one of these datagrams, so the limit covers those too. One
// address has room for twice 5,000 datagrams a second, at the default window.
const usual_limit: Limit = Limit { total: 400_000, per_address: 100_000 }

// These are README.md's limits, which hold whatever limit it's given.
spec fn is_within_limits(limit: Limit) -> Bool { limit.is_at_most(400_000, 100_000) }

pub data Original { domain: u32, written_at: MonotonicTime }

pub type Originals {
  pub readonly entries: Map<Fingerprint, Original> = Map(),
  oldest_first: Deque<(Fingerprint, MonotonicTime)> = Deque(),
  pub readonly room: Room,
}
  // All that's remembered is charged to the address that sent it.
  claim is_within_limits(@room.limit)
  claim every datagram, original in @entries { @oldest_first.has((datagram, original.written_at)) }
  claim @room.used == @oldest_first.size
  claim every address: Addr {
    @room.used_by(address) == @oldest_first.count(kept => kept.0.origin.address == address)
  }

pub fn Originals.new(limit: Limit = usual_limit) -> Originals {
  proved require is_within_limits(limit)

  Originals { room: Room.new(limit) }
}

// Returns false if there's no room for it.
pub fn Originals.remember(edit self, datagram: Fingerprint, original: Original) -> Bool {
  if not @room.reserve(datagram.sender()) { return false }

  @entries[datagram] = original
  @oldest_first.push_back((datagram, original.written_at))
  true
}

// Frees the room of the datagrams whose copies would all have been read by now.
pub fn Originals.remove_expired(edit self, window: Duration, read_up_to: MonotonicTime) {
  // Nothing is forgotten within its window, and nothing is added.
  claim every datagram: Fingerprint {
    @entries.get(datagram) == (old @entries).get(datagram)
      or (not @entries.has(datagram)
        and (old @entries).get(datagram) is some(gone)
        and read_up_to - gone.written_at >= window)
  }

  while @oldest_first.first() is some((datagram, written_at))
      and read_up_to - written_at >= window {
    // The same bytes may have been written again since.
    if @entries.get(datagram) is some(latest) and read_up_to - latest.written_at >= window {
      @entries.swap_remove(datagram)
    }

    @room.release(datagram.sender())
    @oldest_first.pop_front()
  }
}
