// The owner's seven cases for --merge-ports. They run in order, and each of the first five uses the
// domain with its own number.
import fake_net
import json
import net
import server/scenarios { Checkpoint, checkpoint, send_sigterm, start, wait }
import ./cases { fields_file, half_past_nine, strain_template }
import ./main
import ./wire { message_of, set_of }

with scenarios

const options = "--listen 127.0.0.1:8090 --fields fields.csv --reorder-window 1s --silent-after 3s"

table Sender | address: Str | number: net.Port {
  a          | "127.0.0.1"  | 5001
  b          | "127.0.0.1"  | 5002
  c          | "127.0.0.1"  | 5003
  stranger   | "127.0.0.2"  | 5001
}

type Case { domain: u32, since: Checkpoint }

fn Case.new(domain: u32) -> Case { Case { domain, since: checkpoint() } }

fn Case.send_set(self, sender: Sender, sequence: u32, set: List<u8>, seconds: u32 = 0) {
  datagram = message_of([set], @domain, sequence, half_past_nine + seconds)
  fake_net.at(sender.address)
  expect Udp.send(net.listen_udp("::", sender.number), "127.0.0.1", 8090, datagram) is :sent
  wait(10ms)
}

fn Case.announce(self, sender: Sender, sequence: u32) {
  @send_set(sender, sequence, strain_template)
}

fn Case.send(self, sender: Sender, sequence: u32, records: Size, seconds: u32 = 0) {
  @send_set(sender, sequence, set_of(256, List.filled(4 * records, u8(0))), seconds)
}

// Returns each reading's exporter.
fn Case.readings(self) -> List<Text> {
  @since.output().lines().map(line => copy json.parse(line).at("exporter").text())
}

fn readings_from(sender: Sender, count: Size) -> List<Text> {
  List.filled(count, "{sender.address}:{sender.number}")
}

fn Case.all_lines(self) -> List<Text> {
  @since.log_lines().filter(line => line.contains(`"domain":` + "{@domain}"))
}

fn Case.lines(self) -> List<Text> { @all_lines().filter(line => not line.starts_with("silent")) }

fn line_of(word: Str, domain: u32, rest: Str = "", exporter: Str = "127.0.0.1") -> Text {
  stream = `"exporter":"` + exporter + `","collector":"127.0.0.1:8090","domain":` + "{domain}"
  "{word} \{{stream}{rest}}"
}

fn totals_of(readings: Int, missing: Int = 0, duplicate: Int = 0, reset: Int = 0) -> Text {
  ",\"readings\":{readings},\"missing\":{missing},\"duplicate\":{duplicate},\"reset\":{reset}"
}

fn restart_on_another_port() -> Case {
  case = Case(1)
  case.announce(:a, 0)
  case.send(:a, 0, 10)
  case.send(:a, 10, 10)
  case.announce(:b, 0)
  case.send(:b, 0, 5)
  expect case.readings() == readings_from(:a, 20) + readings_from(:b, 5)
  case
}

fn a_new_port_shows_a_restart() {
  expect restart_on_another_port().lines() == [line_of("reset", 1, `,"expected":20,"sequence":0`)]
}

fn the_old_port_fills_a_hole() {
  case = Case(2)
  case.announce(:a, 0)
  case.send(:a, 0, 10)
  case.announce(:b, 30)
  case.send(:b, 30, 10, seconds: 4)
  case.send(:a, 10, 10)
  wait(950ms)
  expect case.readings().size == 30 and case.lines().is_empty()
  wait(1s)
  gap = `,"first":20,"count":10,"from":"2027-01-06T09:30:00Z","to":"2027-01-06T09:30:04Z"`
  expect case.lines() == [line_of("gap", 2, gap)]
}

fn a_new_port_sends_a_copy() {
  case = Case(3)
  case.announce(:a, 0)
  case.send(:a, 0, 10)
  case.announce(:b, 0)
  case.send(:b, 0, 10)
  case.send(:b, 10, 10)
  wait(2s)
  expect case.readings() == readings_from(:a, 10) + readings_from(:b, 10)
  expect case.lines().is_empty()
}

fn any_port_puts_off_or_ends_a_silence() {
  case = Case(4)
  case.announce(:a, 0)
  case.send(:a, 0, 1)
  case.announce(:b, 1)
  for sequence in 1..=5 {
    wait(990ms)
    case.send(:b, u32(sequence), 1)
  }

  wait(2950ms)
  expect case.all_lines().is_empty()
  wait(1s)
  expect case.all_lines() == [line_of("silent", 4)]
  case.announce(:c, 6)
  case.send(:c, 6, 1)
  expect case.readings().size == 7
  expect case.all_lines() == [line_of("silent", 4), line_of("resumed", 4)]
}

fn another_address_is_another_stream() {
  case = Case(5)
  for sender in [Sender.a, :stranger] {
    case.announce(sender, 0)
    case.send(sender, 0, 10)
  }

  wait(2s)
  expect case.readings() == readings_from(:a, 10) + readings_from(:stranger, 10)
  expect case.lines().is_empty()
}

fn a_logger_has_one_set_of_totals() {
  since = checkpoint()
  send_sigterm()
  expect since.log_lines().filter(line => line.starts_with("stream ")) == [
    line_of("stream", 1, totals_of(25, reset: 1)),
    line_of("stream", 2, totals_of(30, missing: 10)),
    line_of("stream", 3, totals_of(20, duplicate: 1)),
    line_of("stream", 4, totals_of(7)),
    line_of("stream", 5, totals_of(10)),
    line_of("stream", 5, totals_of(10), exporter: "127.0.0.2"),
  ]

  counts = json.parse(since.log_lines().last_items(1)[0].trim_prefix("counts "))
  for (name, count) in [
    ("readings", 102),
    ("missing", 10),
    ("duplicate", 1),
    ("reset", 1),
    ("untracked", 0),
  ] {
    expect counts.at(name).int() == count
  }
}

fn without_the_switch_each_port_is_a_stream() {
  start(options.words().map(word => copy word))
  case = restart_on_another_port()
  send_sigterm()
  expect case.lines() == [
    line_of("stream", 1, totals_of(20), exporter: "127.0.0.1:5001"),
    line_of("stream", 1, totals_of(5), exporter: "127.0.0.1:5002"),
  ]
}

test "the owner's cases for --merge-ports" {
  scenarios.run(
    main.main,
    settings: options.words().list() + ["--merge-ports"],
    files: [("fields.csv", fields_file)],
    () => {
      a_new_port_shows_a_restart()
      the_old_port_fills_a_hole()
      a_new_port_sends_a_copy()
      any_port_puts_off_or_ends_a_silence()
      another_address_is_another_stream()
      a_logger_has_one_set_of_totals()
      without_the_switch_each_port_is_a_stream()
    },
  )
}
