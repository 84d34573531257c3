// Tests the whole collector on loggers that send nothing for over 24 hours.
import server/scenarios { send_sigterm, wait }
import ./driver { Logger, Transcript, with_collector }

with scenarios

const outage: u32 = 90_000  // 25 hours, in seconds

test "an outage of 25 hours ends with `resumed` and a gap" {
  with_collector("--reorder-window 1s", () => {
    (logger, seen) = (Logger {}, Transcript())
    logger.announce()
    logger.send_records(0, 1)
    wait(24h)
    last_hour = Transcript()
    wait(1h)
    expect last_hour.lines_in(1).is_empty() and last_hour.since.was_logged("counts ")

    logger.announce(outage, seconds: outage)
    logger.send_records(outage, 1, seconds: outage)
    wait(2s)
    stream = logger.stream()
    expect seen.lines_in(1, without: ["stream"]) == [
      stream.line("silent"),
      stream.line("resumed"),
      stream.gap(1, 89_999, to: "2027-01-07T10:30:00Z"),
    ]

    send_sigterm()
    expect seen.lines_in(1).last() == stream.totals(2, missing: 89_999)
  })
}

test "a template alone brings back a stream's totals after an outage, but doesn't end its silence" {
  with_collector(() => {
    (logger, seen) = (Logger {}, Transcript())
    logger.announce()
    logger.send_records(0, 1)
    wait(25h)
    afterward = Transcript()
    logger.announce(1)
    send_sigterm()
    expect seen.lines_in(1, without: ["stream"]) == [logger.stream().line("silent")]
    expect afterward.lines_in(1) == [logger.stream().totals(1)]
  })
}

test "a new stream takes the room of the one that's been unheard for longest" {
  set_time_limit(120s)
  with_collector("--reorder-window 1s", () => {
    for domain in 1..=5000 {
      logger = Logger { domain: u32(domain) }
      logger.announce()
      logger.send_records(0, 1)
    }

    wait(25h, jumps: 2)
    (newcomer, seen) = (Logger { port: 5002 }, Transcript())
    newcomer.announce()
    for sequence in [0, 0, 20] { newcomer.send_records(u32(sequence), 10) }
    expect seen.values().size == 20

    (kept, forgotten) = (Logger { domain: 2 }, Logger { domain: 1 })
    for returning in [kept, forgotten] {
      returning.announce(5)
      returning.send_records(5, 1)
    }

    // The forgotten one shares the newcomer's domain, and has neither a `resumed` nor a gap.
    wait(2s)
    expect seen.lines_in(1, without: ["stream"]) == [newcomer.stream().gap(10, 10)]
    expect seen.lines_in(2, without: ["stream"])
      == [kept.stream().line("resumed"), kept.stream().gap(1, 4)]
    send_sigterm()
    seen.expect_counts([("untracked", 0), ("duplicate", 1)])
  })
}
