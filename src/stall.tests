// Runs the real main with an output that stalls, to see that a stall changes nothing about the
// messages that arrive within the window.
import fake_net
import json
import net
import sockets { Datagrams, Received }
import system
import tasks
import server/scenarios { Checkpoint, checkpoint, wait }
import ./driver { demo_fields, strain_template }
import ./main
import ./wire { message_of, set_of }

with scenarios, SentTimes = Times {}

// The simulated network dates a datagram as it's read. A real one dates it as it arrives.
shared port SentTimes = Times { push, pop }

type Times { unread: Deque<Moment> = Deque() }

fn Times.push(edit self, time: Moment) { @unread.push_back(time) }

fn Times.pop(edit self) -> Moment? { @unread.pop_front() }

type DatedOnArrival {}

DatedOnArrival is Datagrams {
  fn receive(self, s: net.Socket, edit into: List<u8>, limit: Int) -> Datagrams.receive {
    answer = Datagrams.receive(s, edit into, limit)
    if answer is :ok(received) {
      :ok(Received { ..received, time: SentTimes.pop() })
    } else {
      answer
    }
  }

  forward open,
    set_option,
    get_option,
    bind,
    connect,
    listen,
    accept,
    local_address,
    accept_sender,
    set_permissions,
    join_multicast,
    leave_multicast,
    send,
    send_path,
    reply_from,
    receive_local
}

const staller = "127.0.0.2"

// Takes 400 ms for each of the staller's readings.
type SlowOutput {}

SlowOutput is Stdout {
  fn write_unbuffered(self, data: [u8], more_ms: Int) -> Stdout.write_unbuffered {
    count = data.utf8_lossy().count(staller)
    if count > 0 { _ = tasks.sleep(400ms * count) }
    Stdout.write_unbuffered(data, more_ms)
  }

  forward write, flush
}

fn stalling_main() -> u8 {
  with Stdout = SlowOutput {}, Datagrams = DatedOnArrival {} { main.main() }
}

fn send(address: Str, datagram: [u8]) {
  SentTimes.push(Clock.now())
  fake_net.at(address)
  expect Udp.send(net.listen_udp("::", 5000), "127.0.0.1", 8090, datagram) is :sent
}

fn records(count: Size) -> List<u8> { set_of(256, List.filled(4 * count, u8(0))) }

// There are few of each, so that random steps often meet.
type Number = u32 where it <= 5
type Count = Int where 1 <= it <= 2
type Length = Int where 1 <= it <= 8
type Step = send(Number, Count) | stall(Length)

// Spreads the steps over nine tenths of the window. Returns the logger's readings and lines.
fn play(steps: [Step], domain: u32) -> (List<Text>, List<Text>) {
  since = checkpoint()
  send("127.0.0.1", message_of([strain_template], domain))
  var stalled = 0s
  for at, step in steps {
    wait(900ms / steps.size)
    match step {
      :send(number, count) => send("127.0.0.1", message_of([records(count)], domain, number))
      :stall(length) => if domain == 2 {
        send(staller, message_of([strain_template, records(length)], sequence: u32(100 * at)))
        stalled += 400ms * length
      }
    }
  }

  // The stalls may lengthen the window by their own length, and a gap may be a second late.
  wait(stalled + 2s)
  readings = since.output().lines().filter(line => not line.contains(staller))
  lines = since.log_lines().filter(line => line.contains(`"exporter":"127.0.0.1:`))
  (
    readings.map(line => json.parse(line).at("sequence").json()),
    lines.map(line => line.replace(`"domain":` + "{domain}", "")),
  )
}

test "what arrives within the window is treated the same if the output stalls" (steps: [Step; 8]) {
  options = "--listen 127.0.0.1:8090 --fields fields.csv --reorder-window 1s"
  scenarios.run(
    stalling_main,
    settings: options.words().list(),
    files: [("fields.csv", demo_fields)],
    () => {
      without_stalls = play(steps, domain: 1)
      expect play(steps, domain: 2) == without_stalls
    },
  )
}
