// Says which datagrams belong to one stream. A template belongs to a session instead.
import addr { Addr, Endpoint }
import ./udp { Session }

// What a stream takes from the session of each of its datagrams.
pub data Origin {
  address: Addr,
  port: u16?,  // none if the address's ports are merged
  zone: u32,
  collector: Endpoint,
}

pub data StreamId { origin: Origin, domain: u32 }

pub fn Origin.of(session: Session, merge_ports: Bool) -> Origin {
  Origin {
    address: session.exporter.address,
    port: if merge_ports { none } else { session.exporter.port },
    zone: session.zone,
    collector: session.collector,
  }
}

// How the log names the sender.
pub fn Origin.exporter(self) -> Text {
  port = @port else return "{@address}"
  "{Endpoint { address: @address, port }}"
}
