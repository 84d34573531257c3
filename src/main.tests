// These tests run the real main on a simulated network and clock.
import server/scenarios { checkpoint, send_sigterm, udp_connect_to, write_bytes }
import ./wire { message_of }

with scenarios

fn with_collector(scenario: fn()) {
  scenarios.run(main, settings: ["--listen", "127.0.0.1:8090"], scenario)
}

// Each name is a logger with a port of its own. The collector never replies.
fn send(logger: Str, datagram: [u8]) {
  udp_connect_to(logger, 8090)
  expect write_bytes(logger, datagram, 10ms).bytes().is_empty()
}

test "a message is told from other datagrams" {
  with_collector(() => {
    since = checkpoint()
    send("logger", "hello")
    send("logger", message_of([], domain: 7))
    expect since.was_logged("its version isn't 10")
    expect since.was_logged("to 127.0.0.1:8090, domain 7")
  })
}

test "a shutdown is prompt and clean" {
  with_collector(() => {
    since = checkpoint()
    send_sigterm()
    expect since.exit_codes() == [0] and checkpoint().at - since.at < 1000
  })
}
