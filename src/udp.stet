// Receives datagrams, and says which session each one belongs to.
import addr { Endpoint }
import error
import net
import sockets { Datagrams }

// An IPFIX message gives its own length in 16 bits.
const max_datagram_size = 65_535

// The two ends of a datagram: RFC 7011's Transport Session.
pub data Session {
  exporter: Endpoint,
  collector: Endpoint,
  zone: u32 = 0,  // the interface of a link-local exporter, whose address may repeat on another
}

pub type Receiver { socket: net.Socket, pub readonly local: Endpoint }

pub data Datagram {
  session: Session,
  bytes: List<u8>,
  dated: Moment? = none,  // when it reached the machine, as the system says
}

pub fn listen(address: net.Address) -> Receiver {
  socket = net.listen_udp(address.host, address.port)

  // A socket that listens on every address only learns which one was used if it asks.
  if Datagrams.set_option(socket, :packet_info, :on) is :failed(_) {
    fail error.other("the socket can't report which address a datagram was sent to")
  }

  if Datagrams.set_option(socket, :timestamps, :on) is :failed(_) {
    fail error.other("the socket can't report when a datagram arrived")
  }

  local = Datagrams.local_address(socket)?.endpoint() else panic("a UDP socket has an address")
  Receiver { socket, local }
}

// A Peer that's all zeros has no endpoint, as it also stands for a Unix socket. Over UDP it's
// [::]:0, which anyone can forge as their own address.
fn endpoint_of(peer: net.Peer) -> Endpoint {
  claim if peer.endpoint() is some(known) { result == known }

  peer.endpoint() else Endpoint { address: :v6(0, 0), port: 0 }
}

// Waits for a datagram. Returns none if the wait timed out or was canceled.
pub fn Receiver.next(self) -> Datagram? {
  claim never panics

  // What's received is returned whole, and its session has both of its ends.
  claim Datagrams.receive.calls.size == 1
  claim before Datagrams.receive(_, into, limit) { into.is_empty() and limit >= 65_535 }
  claim every Datagrams.receive(_, bytes, _) returned answer {
    if answer is :ok(received) {
      succeeds
        and result is some(datagram)
        and datagram.bytes == bytes
        and datagram.dated == received.time
        and datagram.session.exporter == endpoint_of(received.sender)
        and datagram.session.zone == received.sender.zone
        and datagram.session.collector.address == endpoint_of(received.sent_to).address
        and datagram.session.collector.port == @local.port
    } else {
      fails or result is none
    }
  }

  var bytes = List<u8>()
  match Datagrams.receive(@socket, edit bytes, max_datagram_size) {
    :ok(received) => {
      session = Session {
        exporter: endpoint_of(received.sender),
        collector: Endpoint { address: endpoint_of(received.sent_to).address, port: @local.port },
        zone: received.sender.zone,
      }

      Datagram { session, bytes, dated: received.time }
    }
    :timed_out | :canceled => none
    :failed(_) | :malformed => fail error.other("the socket failed")
  }
}

// Returns how many datagrams the system has dropped because they weren't read in time. Only Linux
// says.
pub fn Receiver.lost_count(self) -> Int? {
  if Datagrams.get_option(@socket, :dropped) is :ok(:number(count)) { count } else { none }
}
