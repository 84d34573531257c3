// Runs the real main on a simulated network and clock, for the tests of the whole collector. It
// starts the collector, plays its loggers, and reads back what it wrote.
import fake_net
import json
import net
import server/scenarios { Checkpoint, checkpoint, wait }
import ./main

pub const demo_fields: [u8] = embed "../demo/fields.csv"

pub fn arguments(options: Str) -> List<Str> {
  usual: List<Str> = ["--listen", "127.0.0.1:8090", "--fields", "fields.csv"]
  usual + options.words().list()
}

pub fn with_collector(options: Str = "", fields: [u8] = demo_fields, scenario: fn()) {
  scenarios.run(main.main, settings: arguments(options), files: [("fields.csv", fields)], scenario)
}

pub data Logger { address: Text = "127.0.0.1", port: net.Port = 5001, domain: u32 = 1 }

// Sends a datagram, and gives the collector 10 ms to handle it. The collector never replies.
pub fn Logger.send_bytes(self, datagram: [u8]) {
  socket = @post(datagram)
  wait(10ms)
  var reply = List<u8>()
  expect Udp.receive_now(socket, edit reply, 65_535) is :empty
}

// Sends a datagram and lets no time pass. Returns the socket that it came from.
pub fn Logger.post(self, datagram: [u8]) -> net.Socket {
  fake_net.at(@address)
  socket = net.listen_udp("::", @port)
  expect Udp.send(socket, "127.0.0.1", 8090, datagram) is :sent
  socket
}

// All that the collector has written since this was made.
pub data Transcript { since: Checkpoint }

pub fn Transcript.new() -> Transcript { Transcript { since: checkpoint() } }

// Returns one member of each reading, as JSON.
pub fn Transcript.readings(self, member: Str) -> List<Text> {
  @since.output().lines().map(line => json.parse(line).at(member).json())
}

pub fn Transcript.values(self) -> List<Text> { @readings("values") }

pub fn Transcript.log(self) -> List<Text> { @since.log_lines() }

// Returns a total from the latest `counts`.
pub fn Transcript.count(self, name: Str) -> Int {
  line =
    @log().last_where(logged => logged.starts_with("counts ")) else panic("no counts were logged")
  json.parse(line.trim_prefix("counts ")).at(name).int()
}
