// The owner's cases for repeated templates and long outages. Those for a slow log and a stalled
// output need the real system, and are in test/.
import fake_net
import json
import net
import server/scenarios { Checkpoint, checkpoint, send_sigterm, wait }
import ./driver { demo_fields, strain_template }
import ./main
import ./wire { message_of, set_of, template_set, vendor_field }

with scenarios

const temperature_template: List<u8> = template_set(256, [vendor_field(3, 2)])

type Case { since: Checkpoint, port: net.Port = 5001, domain: u32 = 1 }

fn with_case(scenario: fn(Case)) {
  options = "--listen 127.0.0.1:8090 --fields fields.csv --reorder-window 1s"
  scenarios.run(
    main.main,
    settings: options.words().list(),
    files: [("fields.csv", demo_fields)],
    () => scenario(Case { since: checkpoint() }),
  )
}

fn Case.send(self, sequence: u32, set: List<u8>, seconds: u32 = 0) {
  datagram = message_of([set], @domain, sequence, wire.export_time + 34_200 + seconds)
  fake_net.at("127.0.0.1")
  expect Udp.send(net.listen_udp("::", @port), "127.0.0.1", 8090, datagram) is :sent
  wait(10ms)
}

fn records(count: Size) -> List<u8> { set_of(256, concat(List.filled(count, u32(100).be_bytes()))) }

fn Case.values(self) -> List<Text> {
  @since.output().lines().map(line => json.parse(line).at("values").json())
}

// Returns the stream's lines, each without the members that name it.
fn Case.all_lines(self) -> List<Text> {
  stream =
    "\{\"exporter\":\"127.0.0.1:{@port}\",\"collector\":\"127.0.0.1:8090\",\"domain\":{@domain}"
  @since.log_lines()
    .filter(line => line.contains("{stream},") or line.contains("{stream}}"))
    .map(line => line.replace(stream, ""))
}

fn Case.lines(self) -> List<Text> { @all_lines().filter(line => not line.starts_with("stream")) }

fn Case.last_count(self, name: Str) -> Int {
  counts = @since.log_lines().last() else panic("the totals come last")
  json.parse(counts.trim_prefix("counts ")).at(name).int()
}

test "a repeated template message doesn't bring back a replaced layout" {
  with_case(case => {
    case.send(0, strain_template)
    case.send(0, records(1))
    case.send(1, temperature_template)
    case.send(0, strain_template)
    case.send(1, set_of(256, [0, 215, 0, 216]))
    expect case.values()
      == [`{"microstrain":1.00}`, `{"temperature_c":21.5}`, `{"temperature_c":21.6}`]
    send_sigterm()
    expect case.last_count("duplicate") == 1
    expect case.all_lines() == [`stream ,"readings":3,"missing":0,"duplicate":1,"reset":0}`]
  })
}

test "any other repeated template message is taken in, and isn't a duplicate" {
  with_case(case => {
    for _ in 0..2 { case.send(0, strain_template) }
    case.send(0, temperature_template)
    case.send(0, strain_template, seconds: 1)
    case.send(0, records(1))
    case.send(1, temperature_template)
    wait(2s)
    case.send(0, strain_template)
    case.send(1, records(1))
    expect case.values() == [`{"microstrain":1.00}`, `{"microstrain":1.00}`]
    send_sigterm()
    expect case.last_count("duplicate") == 0 and case.lines().is_empty()
  })
}

const outage: u32 = 90_000  // 25 hours, in seconds

fn gap(first: Int, count: Int, to: Str = "2027-01-06T09:30:00Z") -> Text {
  "gap ,\"first\":{first},\"count\":{count},\"from\":\"2027-01-06T09:30:00Z\",\"to\":\"{to}\"}"
}

test "an outage of 25 hours ends with `resumed` and a gap" {
  with_case(case => {
    case.send(0, strain_template)
    case.send(0, records(1))
    wait(24h)
    last_hour = Case { since: checkpoint() }
    wait(1h)
    expect last_hour.all_lines().is_empty() and last_hour.since.was_logged("counts ")

    case.send(outage, strain_template, seconds: outage)
    case.send(outage, records(1), seconds: outage)
    wait(2s)
    expect case.lines() == ["silent }", "resumed }", gap(1, 89_999, to: "2027-01-07T10:30:00Z")]
    send_sigterm()
    expect case.all_lines().last()
      == `stream ,"readings":2,"missing":89999,"duplicate":0,"reset":0}`
  })
}

test "a new stream takes the room of the one that's been unheard for longest" {
  set_time_limit(120s)
  with_case(case => {
    for domain in 1..=5000 {
      for set in [strain_template, records(1)] { Case { ..case, domain: u32(domain) }.send(0, set) }
    }

    wait(25h, jumps: 2)
    since = checkpoint()
    other = Case { since, port: 5002 }
    other.send(0, strain_template)
    for sequence in [0, 0, 20] { other.send(u32(sequence), records(10)) }
    expect other.values().size == 20

    kept = Case { since, domain: 2 }
    forgotten = Case { since, domain: 1 }
    for returning in [kept, forgotten] {
      returning.send(5, strain_template)
      returning.send(5, records(1))
    }

    wait(2s)
    expect other.lines() == [gap(10, 10)]
    expect kept.lines() == ["resumed }", gap(1, 4)] and forgotten.lines().is_empty()
    send_sigterm()
    expect other.last_count("untracked") == 0 and other.last_count("duplicate") == 1
  })
}
