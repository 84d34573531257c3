// Remembers the datagrams that wrote readings within the window, so as to know their copies.
import addr { Addr }
import sha256
import ./origin { Origin }
import ./room { Limit, Room }

// A digest stands for a datagram's bytes, so that the largest takes no more room than the smallest.
// It has to be one that nobody can make collide, or a reading could be withheld as a copy.
pub data Fingerprint { origin: Origin, digest: [u8; 32] }

pub fn Fingerprint.of(origin: Origin, datagram: [u8]) -> Fingerprint {
  claim result.origin == origin and result.digest == sha256.sha256(datagram)

  Fingerprint { origin, digest: sha256.sha256(datagram) }
}

pub fn Fingerprint.sender(self) -> Addr { @origin.address }

pub data Original { domain: u32, written_at: MonotonicTime }

pub type Copies {
  pub readonly window: Duration,
  pub readonly originals: Map<Fingerprint, Original> = Map(),
  oldest_first: Deque<(Fingerprint, MonotonicTime)> = Deque(),
  pub readonly room: Room,
}
  // All that's remembered is charged to the address that sent it.
  claim every datagram, original in @originals {
    @oldest_first.has((datagram, original.written_at))
  }
  claim @room.used == @oldest_first.size
  claim every address: Addr {
    @room.used_by(address) == @oldest_first.count(kept => kept.0.origin.address == address)
  }

pub fn Copies.new(window: Duration, limit: Limit) -> Copies {
  Copies { window, room: Room.new(limit) }
}

// Returns none unless the datagram is a copy. This tests the original's age itself, so the answer
// doesn't depend on when `remove_expired` runs.
pub fn Copies.original_of(self, datagram: Fingerprint, arrived_at: MonotonicTime) -> Original? {
  claim (result is not none)
    == (@originals.get(datagram) is some(kept) and arrived_at - kept.written_at < @window)

  original = try @originals.get(datagram)
  if arrived_at - original.written_at < @window { original } else { none }
}

// Returns false if there's no room for it.
pub fn Copies.remember(edit self, datagram: Fingerprint, original: Original) -> Bool {
  if not @room.reserve(datagram.sender()) { return false }

  @originals[datagram] = original
  @oldest_first.push_back((datagram, original.written_at))
  true
}

// Frees the room of the datagrams whose copies would all have been read by now.
pub fn Copies.remove_expired(edit self, read_up_to: MonotonicTime) {
  // Nothing is forgotten within its window, and nothing is added.
  claim every datagram: Fingerprint {
    @originals.get(datagram) == (old @originals).get(datagram)
      or (not @originals.has(datagram) and (old self).original_of(datagram, read_up_to) is none)
  }

  while @oldest_first.first() is some((datagram, written_at))
      and read_up_to - written_at >= @window {
    // The same bytes may have been written again since.
    if @original_of(datagram, read_up_to) is none { @originals.swap_remove(datagram) }
    @room.release(datagram.sender())
    @oldest_first.pop_front()
  }
}
