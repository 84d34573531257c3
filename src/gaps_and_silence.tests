// Tests the whole collector on copies, gaps, restarts and silence. The first test's parts run in
// order on one collector, each in a domain of its own, so that the totals at the end add them up.
import server/scenarios { send_sigterm, wait }
import ./driver {
  Logger, Transcript, strain_records, strain_template, temperature_template, with_collector,
}
import ./wire { set_of, template_set, variable, vendor_field }

with scenarios

const templates: List<List<u8>> = [strain_template, template_set(257, [vendor_field(1, variable)])]

// Begins a stream with a message that has only templates.
fn begin(domain: u32, sequence: u32 = 0) -> (Logger, Transcript) {
  (logger, seen) = (Logger { domain }, Transcript())
  logger.send(sequence, templates)
  (logger, seen)
}

fn gaps_and_resets(seen: Transcript, logger: Logger) -> List<Text> {
  seen.lines_in(logger.domain, without: ["silent", "stream"])
}

fn a_copy_is_dropped() {
  (logger, seen) = begin(1)
  for sequence in [0, 10, 10, 20] { logger.send_records(u32(sequence), 10) }
  expect seen.values().size == 30
  other = Logger { ..logger, port: 5002 }
  other.send(10, templates)
  other.send_records(10, 10)
  wait(2s)
  expect seen.values().size == 40 and gaps_and_resets(seen, logger).is_empty()
}

fn a_late_message_splits_a_hole() {
  (logger, seen) = begin(2)
  logger.send_records(0, 10)
  logger.send_records(40, 10, seconds: 4)
  logger.send_records(20, 10, seconds: 2)
  expect seen.readings("sequence")
    == ["0", "40", "20"].flat_map(sequence => List.filled(10, copy sequence))
  wait(950ms)
  expect gaps_and_resets(seen, logger).is_empty()
  wait(1s)
  expect gaps_and_resets(seen, logger)
    == [10, 30].map(first => logger.stream().gap(first, 10, to: "2027-01-06T09:30:04Z"))
}

fn a_hole_wraps_around() {
  (logger, seen) = begin(3, 4_294_967_286)
  logger.send_records(4_294_967_286, 5)
  logger.send_records(5, 5)
  wait(2s)
  expect seen.values().size == 10
  expect gaps_and_resets(seen, logger) == [logger.stream().gap(4_294_967_291, 10)]
}

fn dropped_data_is_missing() {
  (logger, seen) = begin(4)
  logger.send_records(0, 10)
  logger.send(10, [set_of(257, [9, 1])])
  logger.send(20, [set_of(300, [0, 0, 0, 1])])
  logger.send_records(30, 10)
  wait(2s)
  expect seen.values().size == 20 and gaps_and_resets(seen, logger) == [logger.stream().gap(10, 20)]
}

fn a_restart_closes_holes() {
  (logger, seen) = begin(5, 500)
  for sequence in [500, 520, 0, 10] { logger.send_records(u32(sequence), 10) }
  logger.send_records(100_000_021, 1)
  stream = logger.stream()
  lines: List<Text> = [stream.gap(510, 10), stream.reset(530, 0), stream.reset(20, 100_000_021)]
  expect seen.values().size == 41 and gaps_and_resets(seen, logger) == lines
  wait(2s)
  expect gaps_and_resets(seen, logger) == lines
}

fn a_copy_announces_no_template() {
  (logger, seen) = begin(6)
  first: List<List<u8>> = [strain_template, set_of(256, [0, 0, 0, 100])]
  logger.send(0, first)
  logger.send(1, [temperature_template, set_of(256, [0, 215])])
  logger.send(0, first)
  logger.send(2, [set_of(256, [0, 216])])
  wait(2s)
  expect seen.values()
    == [`{"microstrain":1.00}`, `{"temperature_c":21.5}`, `{"temperature_c":21.6}`]
  expect gaps_and_resets(seen, logger).is_empty()
}

fn templates_do_not_end_a_silence() {
  (logger, seen) = begin(7)
  silent = logger.stream().line("silent")
  logger.send_records(0, 1)
  for seconds in 1..=5 {
    wait(980ms)
    expect seen.lines_in(7) == if seconds <= 3 { [] } else { [silent] }
    logger.send(1, templates)
  }

  logger.send_records(1, 1)
  expect seen.values().size == 2 and seen.lines_in(7) == [silent, logger.stream().line("resumed")]
}

fn a_shutdown_closes_holes() {
  (logger, seen) = begin(8)
  logger.send_records(0, 1)
  logger.send_records(3, 1)
  send_sigterm()
  expect seen.lines_in(8) == [logger.stream().gap(1, 2), logger.stream().totals(2, missing: 2)]
}

test "each stream has its own copies, gaps, restarts and silence, and the totals add them up" {
  with_collector("--reorder-window 1s --silent-after 3s", () => {
    seen = Transcript()
    a_copy_is_dropped()
    a_late_message_splits_a_hole()
    a_hole_wraps_around()
    dropped_data_is_missing()
    a_restart_closes_holes()
    a_copy_announces_no_template()
    templates_do_not_end_a_silence()
    a_shutdown_closes_holes()

    last = seen.log().last_items(10)
    expect last[..9].all(line => line.starts_with("stream ")) and last[9].starts_with("counts ")
    expect last.has(Logger { domain: 2 }.stream().totals(30, missing: 20))
    seen.expect_counts([
      ("readings", 148),
      ("missing", 62),
      ("duplicate", 2),
      ("reset", 2),
      ("untracked", 0),
      ("overrun", 1),
      ("no_template", 1),
    ])
  })
}

// README.md lists this among its limits.
test "a gap names a message's last numbers, whichever of its records were dropped" {
  with_collector(() => {
    (logger, seen) = (Logger {}, Transcript())
    logger.announce()
    logger.send(0, [set_of(300, concat(List.filled(5, u32(100).be_bytes()))), strain_records(2)])
    logger.send_records(7, 1)
    send_sigterm()
    expect seen.values().size == 3 and seen.count("no_template") == 1
    expect gaps_and_resets(seen, logger) == [logger.stream().gap(2, 5)]
  })
}
