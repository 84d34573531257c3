// Tests the whole collector: its options, templates, copies and totals, and when it logs.
import time
import server/scenarios { checkpoint, move_clock, run_command, send_sigterm, wait }
import ./driver { Logger, Transcript }
import ./wire { iana_field, message_of, set_of, template_set, variable, vendor_field }

with scenarios

// These two fields have the same size, so either template can decode the other's data.
const fields_file = """
  enterprise,id,name,type,scale
  32473,1,strain,signed16,0.5
  32473,2,heat,signed16,0.1
  """

fn with_collector(options: Str = "", scenario: fn()) {
  driver.with_collector(options, fields_file, scenario)
}

const north: Logger = Logger { port: 5001 }
const south: Logger = Logger { port: 5002 }

// Sends a message, and returns the values of the readings that it gave. It's numbered by the clock,
// so that it's never a copy.
fn send(logger: Logger, sets: [List<u8>], domain: u32 = 1) -> List<Text> {
  seen = Transcript()
  logger.send_bytes(message_of(sets, domain, sequence: u32.wrap(seen.since.at)))
  seen.values()
}

const strain_template: List<u8> = template_set(256, [vendor_field(1, 2)])
const heat_template: List<u8> = template_set(256, [vendor_field(2, 2)])
const seven: List<u8> = set_of(256, [0, 7])

test "loggers and domains that use the same template id don't mix, even if ports are merged" {
  with_collector(each("", "--merge-ports"), () => {
    expect send(north, [strain_template, seven]) == [`{"strain":3.5}`]
    expect send(south, [seven]).is_empty()
    expect send(north, [seven], domain: 2).is_empty()
    expect send(south, [heat_template, seven]) == [`{"heat":0.7}`]
    expect send(north, [seven]) == [`{"strain":3.5}`]
  })
}

test "loggers that send at the same time each get their own readings, in order" {
  with_collector(() => {
    seen = Transcript()
    simulate(
      only: [],
      () => tasks.all(
        () => for sets in [[strain_template], [seven], [set_of(256, [0, 9])]] {
          north.send_bytes(message_of(sets))
        },
        () => for sets in [[heat_template], [seven], [set_of(256, [0, 9])]] {
          south.send_bytes(message_of(sets))
        },
      ),
    )
    wait(1s)  // A simulation resumes the collector a little late.
    values = seen.values()
    expect values.filter(line => line.contains("strain")) == [`{"strain":3.5}`, `{"strain":4.5}`]
    expect values.filter(line => line.contains("heat")) == [`{"heat":0.7}`, `{"heat":0.9}`]
  })
}

test "a replacement takes over even if a record in its message overruns" {
  with_collector(() => {
    _ = send(north, [strain_template, template_set(257, [vendor_field(9, variable)])])
    expect send(north, [heat_template, set_of(257, [9, 1])]).is_empty()
    expect send(north, [seven]) == [`{"heat":0.7}`]
  })
}

test "a reading has the time at which it was received" {
  with_collector(() => {
    wait(20s)
    seen = Transcript()
    _ = send(north, [strain_template, seven])
    expect seen.since.output()
      .starts_with(`{"received":"` + time.format_ms(Moment.from_ms(seen.since.at)))
  })
}

test "a template lasts for 30 minutes, whatever happens to the date" {
  with_collector(() => {
    _ = send(north, [strain_template])
    move_clock(5h)
    wait(30m - 1s, jumps: 3)
    expect send(north, [seven]).size == 1
    move_clock(-9h)
    wait(1s)
    expect send(north, [seven]).is_empty()
  })
}

test "the lifetime can be set, and a refresh starts it again" {
  with_collector("--template-lifetime 10s", () => {
    _ = send(north, [strain_template])
    wait(9s)
    _ = send(north, [strain_template])
    wait(9s)
    expect send(north, [seven]).size == 1
    wait(1s)
    expect send(north, [seven]).is_empty()
  })
}

// Each of these takes 512 KiB of an address's 16 MiB, so together they leave no room at all.
fn fill_share(logger: Logger) {
  fields = List.filled(16_368, iana_field(1, 1))
  for id in 1000..1032 { _ = send(logger, [template_set(u16(id), fields)]) }
}

// Announces a template, and returns whether it still decodes data in the next message.
fn can_add_template(logger: Logger) -> Bool {
  _ = send(logger, [strain_template])
  send(logger, [seven]).size == 1
}

test "expired templates give up their room within a minute, whether or not datagrams arrive" {
  is_busy = each(false, true)
  with_collector("--template-lifetime 2m", () => {
    // These expire just after the third minute begins, and so have the longest wait.
    fill_share(north)
    expect not can_add_template(south)
    wait(1m + 50s)
    expect not can_add_template(south)

    for _ in 0..14 {
      wait(5s)
      if is_busy { _ = send(south, [seven]) }
    }

    expect can_add_template(south)
  })
}

test "what's dropped is counted each minute and at the end, and never becomes a reading" {
  with_collector(() => {
    seen = Transcript()
    text_template = template_set(257, [vendor_field(9, variable)])
    expect send(north, [seven, seven]).is_empty()
    expect send(north, [strain_template, text_template, seven]).size == 1
    expect send(north, [seven, set_of(257, [9, 1])]).is_empty()
    expect send(north, [set_of(257, [1, 1])]).size == 1
    Logger { port: 5003 }.send_bytes("hello")
    wait(1m)
    seen.expect_counts([
      ("datagrams", 5),
      ("readings", 2),
      ("no_template", 2),
      ("overrun", 1),
      ("malformed", 1),
      ("unknown_field", 1),
    ])

    expect seen.log().count(line => line.contains("has no live template")) == 1
    expect seen.since.was_logged("discarded a malformed message: its version isn't 10")

    _ = send(south, [seven])
    send_sigterm()
    expect seen.count("no_template") == 3
  })
}

test "a copy is only counted, until the window has passed since its original" {
  (options, window) = each(("", 10s), ("--reorder-window 1m", 1m))
  with_collector(options, () => {
    seen = Transcript()
    original = message_of([strain_template, seven, set_of(300, [1])])
    north.send_bytes(original)
    wait(window - 500ms)
    north.send_bytes(original)
    expect seen.values().size == 1
    wait(500ms)
    north.send_bytes(original)
    send_sigterm()
    seen.expect_counts([("datagrams", 3), ("readings", 2), ("no_template", 2), ("duplicate", 1)])
  })
}

test "bytes that wrote no readings are decoded when they come again" {
  with_collector(() => {
    seen = Transcript()
    for sets in [[seven], [strain_template], [seven]] { north.send_bytes(message_of(sets)) }
    expect seen.values() == [`{"strain":3.5}`]
  })
}

test "a copy doesn't refresh its template" {
  with_collector("--template-lifetime 5s", () => {
    north.send_bytes(message_of([strain_template, seven]))
    wait(4s)
    north.send_bytes(message_of([strain_template, seven]))
    wait(1s)
    expect send(north, [seven]).is_empty()
  })
}

test "a repeat can't undo a replacement that came with readings, or that had no room" {
  (replacement, values) = each(
    (message_of([heat_template, seven]), [`{"heat":0.7}`].map(line => copy line)),
    (message_of([template_set(256, List.filled(16_368, iana_field(1, 1)))]), List<Text>()),
  )
  with_collector(() => {
    north.send_bytes(message_of([strain_template]))
    fill_share(south)
    for datagram in [replacement, message_of([strain_template])] { north.send_bytes(datagram) }
    expect send(north, [seven]) == values
  })
}

test "a copy from a merged port announces no template there" {
  with_collector("--merge-ports", () => {
    seen = Transcript()
    for logger in [north, south] { logger.send_bytes(message_of([strain_template, seven])) }
    expect seen.values().size == 1 and send(south, [seven]).is_empty()
    expect send(south, [strain_template, seven]).size == 1
  })
}

test "a problem's line names its own sender's port, even if ports are merged" {
  with_collector("--merge-ports", () => {
    _ = send(north, [strain_template, seven])
    seen = Transcript()
    _ = send(south, [seven])
    _ = send(south, [strain_template, seven])
    expect seen.exporters() == ["127.0.0.1:5002"]
    expect seen.since.was_logged("from 127.0.0.1:5002: dropped a data set")
  })
}

// Returns the first word of each line that was logged about a stream or the totals.
fn words_in(seen: Transcript) -> List<Text> {
  seen.log().filter(line => line.ends_with("}")).map(line => copy line.cut(' ').0)
}

test "a gap is logged within a second of its window, and each stream just before each counts" {
  with_collector(() => {
    seen = Transcript()
    for logger in [north, south] { logger.send_bytes(message_of([strain_template])) }
    north.send_bytes(message_of([seven], sequence: 4))
    wait(9900ms)
    expect words_in(seen).is_empty()
    wait(1s)
    expect words_in(seen) == ["gap"]
    wait(50s)
    expect words_in(seen) == ["gap", "stream", "stream", "counts"]
    expect seen.count("missing") == 4

    north.send_bytes(message_of([seven], sequence: 7))
    last = Transcript()
    send_sigterm()
    expect words_in(last) == ["gap", "stream", "stream", "counts"]
    expect last.count("missing") == 6
  })
}

test "merged ports that send at the same time are one stream, and write each message once" {
  with_collector("--merge-ports", () => {
    seen = Transcript()
    simulate(only: [], () => {
      _ = tasks.map([north, south], logger => {
        logger.send_bytes(message_of([strain_template]))
        for sequence in [0, 2, 1] {
          logger.send_bytes(message_of([seven], sequence: u32(sequence)))
        }
      })
    })

    wait(1s)  // A simulation resumes the collector a little late.
    send_sigterm()
    expect seen.values().size == 3 and words_in(seen) == ["stream", "counts"]
    expect seen.count("duplicate") == 3
  })
}

test "a stream is silent after five minutes, whatever happens to the date" {
  with_collector(() => {
    seen = Transcript()
    _ = send(north, [strain_template, seven])
    move_clock(5h)
    wait(5m - 500ms, jumps: 3)
    expect not words_in(seen).has("silent")
    wait(1400ms)
    expect words_in(seen).has("silent")
  })
}

test "a bad option or fields file stops the collector from starting" {
  (options, complaint) = each(
    ("--fields missing.csv", "no such file"),
    ("--fields bad.csv", "line 4: the type isn't"),
    ("--fields fields.csv --template-lifetime 0s", "more than 0s"),
    ("--fields fields.csv --reorder-window 0s", "more than 0s"),
    ("--fields fields.csv --reorder-window 60001ms", "at most 1m"),
    ("--fields fields.csv --silent-after 0s", "more than 0s"),
  )
  bad_file = "{fields_file}\n32473,3,tilt,int,"
  scenarios.run(
    main,
    autostart: false,
    files: [("fields.csv", fields_file), ("bad.csv", bad_file)],
    () => {
      ended = run_command("--listen 127.0.0.1:8090 {options}")
      expect ended.exit_code == 2 and ended.stderr.contains(complaint)
    },
  )
}

test "a shutdown is prompt and clean" {
  with_collector(() => {
    since = checkpoint()
    send_sigterm()
    expect since.exit_codes() == [0] and checkpoint().at - since.at < 1000
  })
}
