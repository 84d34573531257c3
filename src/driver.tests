// Runs the real main on a simulated network and clock, for the tests of the whole collector. It
// starts the collector, plays its loggers, and reads back what it wrote.
import fake_net
import json
import net
import server/scenarios { Checkpoint, checkpoint, wait }
import ./main
import ./wire { export_time, message_of, set_of, template_set, vendor_field }

const demo_fields: [u8] = embed "../demo/fields.csv"

pub fn with_collector(options: Str = "", fields: [u8] = demo_fields, scenario: fn()) {
  with_program(main.main, options, fields, scenario)
}

// `program` calls main, with providers of the test's own.
pub fn with_program(
  program: concurrent fn() -> u8,
  options: Str,
  fields: [u8] = demo_fields,
  scenario: fn(),
) {
  arguments = "--listen 127.0.0.1:8090 --fields fields.csv {options}"
  scenarios.run(
    program,
    settings: arguments.words().list(),
    files: [("fields.csv", fields)],
    scenario,
  )
}

// Two layouts for template 256, with the demo's fields.
pub const strain_template: List<u8> = template_set(256, [vendor_field(2, 4)])
pub const temperature_template: List<u8> = template_set(256, [vendor_field(3, 2)])

// A data set for `strain_template`, whose records are each 1 microstrain.
pub fn strain_records(count: Size) -> List<u8> {
  set_of(256, concat(List.filled(count, u32(100).be_bytes())))
}

pub data Logger { address: Text = "127.0.0.1", port: net.Port = 5001, domain: u32 = 1 }

// Sends a message that was exported this many seconds after 09:30:00.
pub fn Logger.send(self, sequence: u32, sets: [List<u8>], seconds: u32 = 0) {
  @send_bytes(message_of(sets, @domain, sequence, export_time + 34_200 + seconds))
}

pub fn Logger.announce(self, sequence: u32 = 0, seconds: u32 = 0) {
  @send(sequence, [strain_template], seconds)
}

pub fn Logger.send_records(self, sequence: u32, count: Size, seconds: u32 = 0) {
  @send(sequence, [strain_records(count)], seconds)
}

// Sends a datagram, and gives the collector 10 ms to handle it. The collector never replies.
pub fn Logger.send_bytes(self, datagram: [u8]) {
  socket = @post(datagram)
  wait(10ms)
  var reply = List<u8>()
  expect Udp.receive_now(socket, edit reply, 65_535) is :empty
}

// Sends a datagram and lets no time pass. Returns the socket that it came from.
pub fn Logger.post(self, datagram: [u8]) -> net.Socket {
  fake_net.at(@address)
  socket = net.listen_udp("::", @port)
  expect Udp.send(socket, "127.0.0.1", 8090, datagram) is :sent
  socket
}

pub fn Logger.exporter(self) -> Text { "{@address}:{@port}" }

// How the log names a stream. Its methods make the lines that a test expects about it.
pub data StreamName { exporter: Text, domain: u32 }

pub fn Logger.stream(self) -> StreamName { StreamName { exporter: @exporter(), domain: @domain } }

pub fn Logger.merged_stream(self) -> StreamName {
  StreamName { exporter: @address, domain: @domain }
}

pub fn StreamName.line(self, word: Str, members: Str = "") -> Text {
  ends = "\"exporter\":\"{@exporter}\",\"collector\":\"127.0.0.1:8090\""
  "{word} \{{ends},\"domain\":{@domain}{members}}"
}

pub fn StreamName.gap(self, first: Int, count: Int, to: Str = "2027-01-06T09:30:00Z") -> Text {
  times = "\"from\":\"2027-01-06T09:30:00Z\",\"to\":\"{to}\""
  @line("gap", ",\"first\":{first},\"count\":{count},{times}")
}

pub fn StreamName.reset(self, expected: Int, sequence: Int) -> Text {
  @line("reset", ",\"expected\":{expected},\"sequence\":{sequence}")
}

pub fn StreamName.totals(
  self,
  readings: Int,
  missing: Int = 0,
  duplicate: Int = 0,
  reset: Int = 0,
) -> Text {
  @line(
    "stream",
    ",\"readings\":{readings},\"missing\":{missing},\"duplicate\":{duplicate},\"reset\":{reset}",
  )
}

// All that the collector has written since this was made.
pub data Transcript { since: Checkpoint }

pub fn Transcript.new() -> Transcript { Transcript { since: checkpoint() } }

// Returns one member of each reading, as JSON.
pub fn Transcript.readings(self, member: Str) -> List<Text> {
  @since.output().lines().map(line => json.parse(line).at(member).json())
}

pub fn Transcript.values(self) -> List<Text> { @readings("values") }

pub fn Transcript.exporters(self) -> List<Text> {
  @readings("exporter").map(quoted => copy quoted.trim_chars(`"`))
}

pub fn Transcript.log(self) -> List<Text> { @since.log_lines() }

// Returns the lines about the streams in a domain, without those that begin with certain words.
pub fn Transcript.lines_in(self, domain: u32, without: [Str] = []) -> List<Text> {
  member = "\"domain\":{domain}"
  @log()
    .filter(line => line.contains("{member},") or line.contains("{member}}"))
    .filter(line => not without.has(line.cut(' ').0))
}

// Returns a total from the latest `counts`.
pub fn Transcript.count(self, name: Str) -> Int {
  line =
    @log().last_where(logged => logged.starts_with("counts ")) else panic("no counts were logged")
  json.parse(line.trim_prefix("counts ")).at(name).int()
}

pub fn Transcript.expect_counts(self, totals: [(Str, Int)]) {
  for (name, count) in totals { expect (name, @count(name)) == (name, count) }
}
