import fake_net
import tasks
import ./wire { session_of }

with fake_net

test "a session has the sender's address and port, and those that it sent to" {
  socket = net.listen_udp("::", 4739)
  expect Datagrams.set_option(socket, :packet_info, :on) is :done
  receiver = Receiver { socket, local: try addr.parse_endpoint("[::]:4739") }

  fake_net.at("10.0.0.7")
  expect Udp.send(net.listen_udp("::", 5000), "127.0.0.2", 4739, "hello") is :sent
  session = session_of("10.0.0.7:5000", "127.0.0.2:4739")
  expect receiver.next() == Datagram { session, bytes: "hello" }
  expect tasks.limit_waits(1s, () => receiver.next()) is none
}

// The simulated network can't send from port 0. But a Unix socket's sender is the same Peer of all
// zeros as [::]:0 is, so one stands in for it.
test "a datagram from [::]:0 is received like any other" {
  :ok(socket) = Datagrams.open(:local) else panic("a simulated socket opens")
  :ok(logger) = Datagrams.open(:local) else panic("a simulated socket opens")
  expect Datagrams.bind(socket, net.socket_at("collector"), 0) is :done
  expect Datagrams.send_path(logger, net.socket_at("collector"), "hello") is :sent

  session = session_of("[::]:0", "[::]:4739")
  expect Receiver { socket, local: session.collector }.next()
    == Datagram { session, bytes: "hello" }
}
