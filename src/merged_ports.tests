// Tests the whole collector with --merge-ports. The first test's parts run in order on one
// collector, each in a domain of its own.
import server/scenarios { send_sigterm, wait }
import ./driver { Logger, Transcript, with_collector }

with scenarios

const times = "--reorder-window 1s --silent-after 3s"

// One logger, before and after it changes its port.
fn two_ports(domain: u32) -> (Logger, Logger) {
  (Logger { port: 5001, domain }, Logger { port: 5002, domain })
}

fn readings_from(logger: Logger, count: Size) -> List<Text> {
  List.filled(count, logger.exporter())
}

fn restart_on_another_port(before: Logger, after: Logger) -> Transcript {
  seen = Transcript()
  before.announce()
  before.send_records(0, 10)
  before.send_records(10, 10)
  after.announce()
  after.send_records(0, 5)
  expect seen.exporters() == readings_from(before, 20) + readings_from(after, 5)
  seen
}

fn a_new_port_shows_a_restart() {
  (a, b) = two_ports(1)
  expect restart_on_another_port(a, b).lines_in(1) == [a.merged_stream().reset(20, 0)]
}

fn the_old_port_fills_a_hole() {
  (a, b) = two_ports(2)
  seen = Transcript()
  a.announce()
  a.send_records(0, 10)
  b.announce(30)
  b.send_records(30, 10, seconds: 4)
  a.send_records(10, 10)
  wait(950ms)
  expect seen.values().size == 30 and seen.lines_in(2).is_empty()
  wait(1s)
  expect seen.lines_in(2) == [a.merged_stream().gap(20, 10, to: "2027-01-06T09:30:04Z")]
}

fn a_new_port_sends_a_copy() {
  (a, b) = two_ports(3)
  seen = Transcript()
  a.announce()
  a.send_records(0, 10)
  b.announce()
  b.send_records(0, 10)
  b.send_records(10, 10)
  wait(2s)
  expect seen.exporters() == readings_from(a, 10) + readings_from(b, 10)
  expect seen.lines_in(3).is_empty()
}

fn any_port_puts_off_or_ends_a_silence() {
  (a, b) = two_ports(4)
  seen = Transcript()
  a.announce()
  a.send_records(0, 1)
  b.announce(1)
  for sequence in 1..=5 {
    wait(990ms)
    b.send_records(u32(sequence), 1)
  }

  stream = a.merged_stream()
  wait(2950ms)
  expect seen.lines_in(4).is_empty()
  wait(1s)
  expect seen.lines_in(4) == [stream.line("silent")]
  c = Logger { ..a, port: 5003 }
  c.announce(6)
  c.send_records(6, 1)
  expect seen.values().size == 7
  expect seen.lines_in(4) == [stream.line("silent"), stream.line("resumed")]
}

const stranger: Logger = Logger { address: "127.0.0.2", domain: 5 }

fn another_address_is_another_stream() {
  a = Logger { domain: 5 }
  seen = Transcript()
  for logger in [a, stranger] {
    logger.announce()
    logger.send_records(0, 10)
  }

  wait(2s)
  expect seen.exporters() == readings_from(a, 10) + readings_from(stranger, 10)
  expect seen.lines_in(5).is_empty()
}

fn a_logger_has_one_set_of_totals() {
  seen = Transcript()
  send_sigterm()
  expect seen.log().filter(line => line.starts_with("stream ")) == [
    Logger { domain: 1 }.merged_stream().totals(25, reset: 1),
    Logger { domain: 2 }.merged_stream().totals(30, missing: 10),
    Logger { domain: 3 }.merged_stream().totals(20, duplicate: 1),
    Logger { domain: 4 }.merged_stream().totals(7),
    Logger { domain: 5 }.merged_stream().totals(10),
    stranger.merged_stream().totals(10),
  ]

  seen.expect_counts([
    ("readings", 102),
    ("missing", 10),
    ("duplicate", 1),
    ("reset", 1),
    ("untracked", 0),
  ])
}

test "with --merge-ports, all of a logger's ports are one stream" {
  with_collector("{times} --merge-ports", () => {
    a_new_port_shows_a_restart()
    the_old_port_fills_a_hole()
    a_new_port_sends_a_copy()
    any_port_puts_off_or_ends_a_silence()
    another_address_is_another_stream()
    a_logger_has_one_set_of_totals()
  })
}

test "without --merge-ports, each port is a stream" {
  with_collector(times, () => {
    (a, b) = two_ports(1)
    seen = restart_on_another_port(a, b)
    send_sigterm()
    expect seen.lines_in(1) == [a.stream().totals(20), b.stream().totals(5)]
  })
}

// README.md lists this among its limits.
test "a late message from before a reboot gives a false gap" {
  with_collector("--merge-ports", () => {
    (a, b) = two_ports(1)
    seen = Transcript()
    a.announce(50_000)
    a.send_records(50_000, 10)
    b.announce()
    b.send_records(0, 10)
    a.send_records(50_010, 10)
    b.send_records(10, 10)
    send_sigterm()
    stream = a.merged_stream()
    expect seen.values().size == 40
    expect seen.lines_in(1, without: ["stream"])
      == [stream.reset(50_010, 0), stream.gap(20, 49_990)]
  })
}
