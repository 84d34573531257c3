// What's known of a datagram before it's decoded, and the key by which its copies are found.
import addr { Addr }
import sha256
import ./origin { Origin }
import ./udp { Session }

// A digest stands for a datagram's bytes, so that the largest takes no more room than the smallest.
// It has to be one that nobody can make collide, or a reading could be withheld as a copy.
pub data Fingerprint { origin: Origin, digest: [u8; 32] }

pub fn Fingerprint.sender(self) -> Addr { @origin.address }

pub data Incoming {
  session: Session,
  origin: Origin,
  bytes: [u8],
  digest: [u8; 32],
  arrived_at: MonotonicTime,
}

pub fn Incoming.of(
  session: Session,
  merge_ports: Bool,
  bytes: [u8],
  arrived_at: MonotonicTime,
) -> Incoming {
  from bytes
  claim result.is_of(session, merge_ports, bytes, arrived_at)

  origin = Origin.of(session, merge_ports)
  Incoming { session, origin, bytes, digest: sha256.sha256(bytes), arrived_at }
}

// Matches the same bytes from any port of its stream.
pub fn Incoming.in_stream(self) -> Fingerprint {
  claim result.origin == @origin and result.digest == @digest

  Fingerprint { origin: @origin, digest: @digest }
}

// Matches the same bytes from its own session alone, even if ports are merged.
pub fn Incoming.in_session(self) -> Fingerprint {
  claim result.origin == Origin.of(@session, merge_ports: false) and result.digest == @digest

  Fingerprint { origin: Origin.of(@session, merge_ports: false), digest: @digest }
}

pub spec fn Incoming.is_of(
  self,
  session: Session,
  merge_ports: Bool,
  bytes: [u8],
  arrived_at: MonotonicTime,
) -> Bool {
  @session == session
    and @origin == Origin.of(session, merge_ports)
    and @bytes == bytes
    and @digest == sha256.sha256(bytes)
    and @arrived_at == arrived_at
}
