// Says which datagrams belong to one stream. A template belongs to a session instead.
import addr { Addr, Endpoint }
import ./udp { Session }

// What a stream takes from the session of each of its datagrams.
pub data Origin { address: Addr, port: u16, zone: u32, collector: Endpoint }

pub data StreamId { origin: Origin, domain: u32 }

pub fn Origin.of(session: Session) -> Origin {
  Origin {
    address: session.exporter.address,
    port: session.exporter.port,
    zone: session.zone,
    collector: session.collector,
  }
}

// How the log names the sender.
pub fn Origin.exporter(self) -> Text { "{Endpoint { address: @address, port: @port }}" }
