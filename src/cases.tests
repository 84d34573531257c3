// The owner's eight cases for copies, gaps and silence. They run in order on one collector, and
// each uses the domain with its own number.
import json
import server/scenarios { Checkpoint, checkpoint, send_sigterm, udp_connect_to, wait, write_bytes }
import ./main
import ./wire { export_time, message_of, set_of, template_set, variable, vendor_field }

with scenarios

pub const fields_file = """
  enterprise,id,name,type,scale
  32473,1,gauge,string,
  32473,2,microstrain,signed32,0.01
  32473,3,temperature_c,signed16,0.1
  """

pub const half_past_nine: u32 = export_time + 34_200
pub const strain_template: List<u8> = template_set(256, [vendor_field(2, 4)])
const gauge_template: List<u8> = template_set(257, [vendor_field(1, variable)])

type Case { domain: u32, since: Checkpoint, port: Str = "first" }

// Begins a stream with a message that has only templates.
fn Case.new(domain: u32, sequence: u32 = 0, port: Str = "first") -> Case {
  case = Case { domain, since: checkpoint(), port }
  case.send(sequence, [strain_template, gauge_template])
  case
}

fn Case.send(self, sequence: u32, sets: [List<u8>], seconds: u32 = 0) {
  udp_connect_to(@port, 8090)
  _ = write_bytes(@port, message_of(sets, @domain, sequence, half_past_nine + seconds), 10ms)
}

fn Case.send_data(self, sequence: u32, records: Size, seconds: u32 = 0) {
  @send(sequence, [set_of(256, List.filled(4 * records, u8(0)))], seconds)
}

fn Case.readings(self, member: Str = "sequence") -> List<Text> {
  @since.output().lines().map(line => json.parse(line).at(member).json())
}

// Returns the domain's lines, each without the members that name its stream.
fn Case.all_lines(self) -> List<Text> {
  exporter = @readings("exporter")[0]
  stream = `{"exporter":` + exporter + `,"collector":"127.0.0.1:8090","domain":` + "{@domain}"
  @since.log_lines().filter(line => line.contains(stream)).map(line => line.replace(stream, ""))
}

fn Case.lines(self) -> List<Text> {
  @all_lines().filter(line => not line.starts_with("silent") and not line.starts_with("stream"))
}

fn gap(first: Int, count: Int, to: Str = "09:30:00") -> Text {
  `gap ,"first":`
    + "{first}"
    + `,"count":`
    + "{count}"
    + `,"from":"2027-01-06T09:30:00Z","to":"2027-01-06T`
    + to
    + `Z"}`
}

fn a_copy_is_dropped() {
  case = Case(1)
  for sequence in [0, 10, 10, 20] { case.send_data(u32(sequence), 10) }
  expect case.readings().size == 30
  other = Case(1, 10, "second")
  other.send_data(10, 10)
  wait(2s)
  expect case.readings().size == 40 and case.lines().is_empty() and other.lines().is_empty()
}

fn a_late_message_splits_a_hole() {
  case = Case(2)
  case.send_data(0, 10)
  case.send_data(40, 10, seconds: 4)
  case.send_data(20, 10, seconds: 2)
  expect case.readings() == ["0", "40", "20"].flat_map(sequence => List.filled(10, copy sequence))
  wait(950ms)
  expect case.lines().is_empty()
  wait(1s)
  expect case.lines() == [gap(10, 10, to: "09:30:04"), gap(30, 10, to: "09:30:04")]
}

fn a_hole_wraps_around() {
  case = Case(3, 4_294_967_286)
  case.send_data(4_294_967_286, 5)
  case.send_data(5, 5)
  wait(2s)
  expect case.readings().size == 10 and case.lines() == [gap(4_294_967_291, 10)]
}

fn dropped_data_is_missing() {
  case = Case(4)
  case.send_data(0, 10)
  case.send(10, [set_of(257, [9, 1])])
  case.send(20, [set_of(300, [0, 0, 0, 1])])
  case.send_data(30, 10)
  wait(2s)
  expect case.readings().size == 20 and case.lines() == [gap(10, 20)]
}

fn a_restart_closes_holes() {
  case = Case(5, 500)
  for sequence in [500, 520, 0, 10] { case.send_data(u32(sequence), 10) }
  case.send_data(100_000_021, 1)
  lines: List<Text> = [
    gap(510, 10),
    `reset ,"expected":530,"sequence":0}`,
    `reset ,"expected":20,"sequence":100000021}`,
  ]
  expect case.readings().size == 41 and case.lines() == lines
  wait(2s)
  expect case.lines() == lines
}

fn a_copy_announces_no_template() {
  case = Case(6)
  first: List<List<u8>> = [strain_template, set_of(256, [0, 0, 0, 100])]
  case.send(0, first)
  case.send(1, [template_set(256, [vendor_field(3, 2)]), set_of(256, [0, 215])])
  case.send(0, first)
  case.send(2, [set_of(256, [0, 216])])
  wait(2s)
  expect case.readings("values")
    == [`{"microstrain":1.00}`, `{"temperature_c":21.5}`, `{"temperature_c":21.6}`]
  expect case.lines().is_empty()
}

fn templates_do_not_end_a_silence() {
  case = Case(7)
  case.send_data(0, 1)
  for seconds in 1..=5 {
    wait(980ms)
    expect case.all_lines() == if seconds <= 3 { [] } else { ["silent }"] }
    case.send(1, [strain_template, gauge_template])
  }

  case.send_data(1, 1)
  expect case.readings().size == 2 and case.all_lines() == ["silent }", "resumed }"]
}

fn a_shutdown_closes_holes() {
  case = Case(8)
  case.send_data(0, 1)
  case.send_data(3, 1)
  send_sigterm()
  expect case.all_lines()
    == [gap(1, 2), `stream ,"readings":2,"missing":2,"duplicate":0,"reset":0}`]
}

test "the owner's cases" {
  options = "--listen 127.0.0.1:8090 --fields fields.csv --reorder-window 1s --silent-after 3s"
  scenarios.run(
    main.main,
    settings: options.words().list(),
    files: [("fields.csv", fields_file)],
    () => {
      since = checkpoint()
      a_copy_is_dropped()
      a_late_message_splits_a_hole()
      a_hole_wraps_around()
      dropped_data_is_missing()
      a_restart_closes_holes()
      a_copy_announces_no_template()
      templates_do_not_end_a_silence()
      a_shutdown_closes_holes()

      last = since.log_lines().last_items(10)
      expect last[..9].all(line => line.starts_with("stream "))
      expect last.any(
        line => line.ends_with(`"domain":2,"readings":30,"missing":20,"duplicate":0,"reset":0}`)
      )
      counts = json.parse(last[9].trim_prefix("counts "))
      for (name, count) in [
        ("readings", 148),
        ("missing", 62),
        ("duplicate", 2),
        ("reset", 2),
        ("untracked", 0),
        ("overrun", 1),
        ("no_template", 1),
      ] {
        expect counts.at(name).int() == count
      }
    },
  )
}
