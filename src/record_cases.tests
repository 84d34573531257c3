// The owner's cases for repeated templates and long outages. Those for a slow log and a stalled
// output need the real system, and are in test/.
import fake_net
import json
import net
import server/scenarios { Checkpoint, checkpoint, send_sigterm, wait }
import ./cases { fields_file, half_past_nine, strain_template }
import ./main
import ./wire { message_of, set_of, template_set, vendor_field }

with scenarios

const temperature_template: List<u8> = template_set(256, [vendor_field(3, 2)])

type Case { since: Checkpoint, port: net.Port = 5001, domain: u32 = 1 }

fn with_case(scenario: fn(Case)) {
  options = "--listen 127.0.0.1:8090 --fields fields.csv --reorder-window 1s"
  scenarios.run(
    main.main,
    settings: options.words().list(),
    files: [("fields.csv", fields_file)],
    () => scenario(Case { since: checkpoint() }),
  )
}

fn Case.send(self, sequence: u32, set: List<u8>, seconds: u32 = 0) {
  datagram = message_of([set], @domain, sequence, half_past_nine + seconds)
  fake_net.at("127.0.0.1")
  expect Udp.send(net.listen_udp("::", @port), "127.0.0.1", 8090, datagram) is :sent
  wait(10ms)
}

fn records(count: Size) -> List<u8> { set_of(256, concat(List.filled(count, u32(100).be_bytes()))) }

fn Case.values(self) -> List<Text> {
  @since.output().lines().map(line => json.parse(line).at("values").json())
}

// Returns the stream's lines, each without the members that name it.
fn Case.all_lines(self) -> List<Text> {
  stream =
    "\{\"exporter\":\"127.0.0.1:{@port}\",\"collector\":\"127.0.0.1:8090\",\"domain\":{@domain}"
  @since.log_lines()
    .filter(line => line.contains("{stream},") or line.contains("{stream}}"))
    .map(line => line.replace(stream, ""))
}

fn Case.lines(self) -> List<Text> { @all_lines().filter(line => not line.starts_with("stream")) }

// Stops the collector, and returns one of its totals.
fn Case.last_count(self, name: Str) -> Int {
  send_sigterm()
  counts = @since.log_lines().last() else panic("the totals come last")
  json.parse(counts.trim_prefix("counts ")).at(name).int()
}

test "a repeated template message doesn't bring back a replaced layout" {
  with_case(case => {
    case.send(0, strain_template)
    case.send(0, records(1))
    case.send(1, temperature_template)
    case.send(0, strain_template)
    case.send(1, set_of(256, [0, 215, 0, 216]))
    expect case.values()
      == [`{"microstrain":1.00}`, `{"temperature_c":21.5}`, `{"temperature_c":21.6}`]
    expect case.last_count("duplicate") == 1
    expect case.all_lines() == [`stream ,"readings":3,"missing":0,"duplicate":1,"reset":0}`]
  })
}

test "any other repeated template message is taken in, and isn't a duplicate" {
  with_case(case => {
    for _ in 0..2 { case.send(0, strain_template) }
    case.send(0, temperature_template)
    case.send(0, strain_template, seconds: 1)
    case.send(0, records(1))
    case.send(1, temperature_template)
    wait(2s)
    case.send(0, strain_template)
    case.send(1, records(1))
    expect case.values() == [`{"microstrain":1.00}`, `{"microstrain":1.00}`]
    expect case.last_count("duplicate") == 0 and case.lines().is_empty()
  })
}
