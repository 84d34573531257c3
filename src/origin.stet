// Says which datagrams belong to one stream. A template belongs to a session instead.
import addr { Addr, Endpoint }
import ./udp { Session }

// What a stream takes from the session of each of its datagrams.
pub data Origin {
  address: Addr,
  port: u16?,  // none if the address's ports are merged
  zone: u32,
  collector: Endpoint,
}

pub data StreamId { origin: Origin, domain: u32 }

pub fn Origin.of(session: Session, merge_ports: Bool) -> Origin {
  claim result.address == session.exporter.address and result.collector == session.collector
  claim if merge_ports { result.port is none } else { result.port == session.exporter.port }

  Origin {
    address: session.exporter.address,
    port: if merge_ports { none } else { session.exporter.port },
    zone: session.zone,
    collector: session.collector,
  }
}

// However many ports a logger uses, merging gives it one origin. It never joins anything else, and
// without it no two sessions are joined.
pub proof fn only_ports_are_merged(one: Session, other: Session, merge_ports: Bool) {
  spec moved = Session { ..one, exporter: Endpoint { ..one.exporter, port: other.exporter.port } }
  claim (Origin.of(one, merge_ports) == Origin.of(other, merge_ports))
    == if merge_ports { moved == other } else { one == other }
}

// How the log names the sender.
pub fn Origin.exporter(self) -> Text {
  port = @port else return "{@address}"
  "{Endpoint { address: @address, port }}"
}
