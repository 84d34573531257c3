// Tests the whole collector on template messages that come twice.
import server/scenarios { send_sigterm, wait }
import ./driver { Logger, Transcript, temperature_template, with_collector }
import ./wire { set_of }

with scenarios

const logger: Logger = Logger {}

test "a repeated template message doesn't bring back a replaced layout" {
  with_collector("--reorder-window 1s", () => {
    seen = Transcript()
    logger.announce()
    logger.send_records(0, 1)
    logger.send(1, [temperature_template])
    logger.announce()
    logger.send(1, [set_of(256, [0, 215, 0, 216])])
    expect seen.values()
      == [`{"microstrain":1.00}`, `{"temperature_c":21.5}`, `{"temperature_c":21.6}`]
    send_sigterm()
    expect seen.count("duplicate") == 1
    expect seen.lines_in(1) == [logger.stream().totals(3, duplicate: 1)]
  })
}

test "any other repeated template message is taken in, and isn't a duplicate" {
  with_collector("--reorder-window 1s", () => {
    seen = Transcript()
    for _ in 0..2 { logger.announce() }
    logger.send(0, [temperature_template])
    logger.announce(seconds: 1)
    logger.send_records(0, 1)
    logger.send(1, [temperature_template])
    wait(2s)
    logger.announce()
    logger.send_records(1, 1)
    expect seen.values() == [`{"microstrain":1.00}`, `{"microstrain":1.00}`]
    send_sigterm()
    expect seen.count("duplicate") == 0 and seen.lines_in(1, without: ["stream"]).is_empty()
  })
}

test "a repeat is a copy, and refreshes nothing, even if other bytes brought its layout back" {
  with_collector("--template-lifetime 3s", () => {
    seen = Transcript()
    logger.announce()
    logger.send(0, [temperature_template])
    logger.announce(seconds: 1)
    logger.send_records(0, 1)
    wait(2s)
    logger.announce()
    wait(2s)
    logger.send_records(1, 1)
    send_sigterm()
    expect seen.values() == [`{"microstrain":1.00}`]
    seen.expect_counts([("duplicate", 1), ("no_template", 1), ("missing", 0)])
  })
}

test "a repeat is only a copy on the port whose layout was replaced, even if ports are merged" {
  with_collector("--merge-ports", () => {
    (other_port, seen) = (Logger { port: 5002 }, Transcript())
    logger.announce()
    logger.send(0, [temperature_template])
    other_port.announce()
    other_port.send_records(0, 1)
    logger.announce()
    logger.send(1, [set_of(256, [0, 215])])
    send_sigterm()
    expect seen.values() == [`{"microstrain":1.00}`, `{"temperature_c":21.5}`]
    expect seen.exporters() == [other_port.exporter(), logger.exporter()]
    expect seen.lines_in(1) == [logger.merged_stream().totals(2, duplicate: 1)]
  })
}
