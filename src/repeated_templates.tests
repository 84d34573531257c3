// Tests the whole collector on template messages that come twice.
import server/scenarios { send_sigterm, wait }
import ./driver { Logger, Transcript, temperature_template, with_collector }
import ./wire { set_of }

with scenarios

const logger: Logger = Logger {}

test "a repeated template message doesn't bring back a replaced layout" {
  with_collector("--reorder-window 1s", () => {
    seen = Transcript()
    logger.announce()
    logger.send_records(0, 1)
    logger.send(1, [temperature_template])
    logger.announce()
    logger.send(1, [set_of(256, [0, 215, 0, 216])])
    expect seen.values()
      == [`{"microstrain":1.00}`, `{"temperature_c":21.5}`, `{"temperature_c":21.6}`]
    send_sigterm()
    expect seen.count("duplicate") == 1
    expect seen.lines_in(1) == [logger.stream().totals(3, duplicate: 1)]
  })
}

test "any other repeated template message is taken in, and isn't a duplicate" {
  with_collector("--reorder-window 1s", () => {
    seen = Transcript()
    for _ in 0..2 { logger.announce() }
    logger.send(0, [temperature_template])
    logger.announce(seconds: 1)
    logger.send_records(0, 1)
    logger.send(1, [temperature_template])
    wait(2s)
    logger.announce()
    logger.send_records(1, 1)
    expect seen.values() == [`{"microstrain":1.00}`, `{"microstrain":1.00}`]
    send_sigterm()
    expect seen.count("duplicate") == 0 and seen.lines_in(1, without: ["stream"]).is_empty()
  })
}
