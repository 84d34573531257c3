import fake_net
import ./wire { session_of }

with fake_net

// The simulated network can't send from port 0. But a Unix socket's sender is the same Peer of all
// zeros as [::]:0 is, so one stands in for it.
test "a datagram from [::]:0 is received like any other" {
  :ok(socket) = Datagrams.open(:local) else panic("a simulated socket opens")
  :ok(logger) = Datagrams.open(:local) else panic("a simulated socket opens")
  expect Datagrams.bind(socket, net.socket_at("collector"), 0) is :done
  expect Datagrams.send_path(logger, net.socket_at("collector"), "hello") is :sent

  session = session_of("[::]:0", "[::]:4739")
  expect Receiver { socket, local: session.collector }.next()
    == Datagram { session, bytes: "hello" }
}
