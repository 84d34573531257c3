// Runs the real main with an output that stalls, to see that a stall changes nothing about the
// messages that arrive within the window.
import net
import sockets { Datagrams, Received }
import system
import tasks
import server/scenarios { wait }
import ./driver { Logger, Transcript, strain_records, strain_template }
import ./main
import ./wire { message_of }

with scenarios, SentTimes = Times {}

// The simulated network dates a datagram as it's read. A real one dates it as it arrives.
shared port SentTimes = Times { push, pop }

type Times { unread: Deque<Moment> = Deque() }

fn Times.push(edit self, time: Moment) { @unread.push_back(time) }

fn Times.pop(edit self) -> Moment? { @unread.pop_front() }

type DatedOnArrival {}

DatedOnArrival is Datagrams {
  fn receive(self, s: net.Socket, edit into: List<u8>, limit: Int) -> Datagrams.receive {
    answer = Datagrams.receive(s, edit into, limit)
    if answer is :ok(received) {
      :ok(Received { ..received, time: SentTimes.pop() })
    } else {
      answer
    }
  }

  forward open,
    set_option,
    get_option,
    bind,
    connect,
    listen,
    accept,
    local_address,
    accept_sender,
    set_permissions,
    join_multicast,
    leave_multicast,
    send,
    send_path,
    reply_from,
    receive_local
}

const staller: Logger = Logger { address: "127.0.0.2" }

// Takes 400 ms for each of the staller's readings.
type SlowOutput {}

SlowOutput is Stdout {
  fn write_unbuffered(self, data: [u8], more_ms: Int) -> Stdout.write_unbuffered {
    count = data.utf8_lossy().count(staller.address)
    if count > 0 { _ = tasks.sleep(400ms * count) }
    Stdout.write_unbuffered(data, more_ms)
  }

  forward write, flush
}

fn stalling_main() -> u8 {
  with Stdout = SlowOutput {}, Datagrams = DatedOnArrival {} { main.main() }
}

fn send(logger: Logger, sequence: u32, sets: [List<u8>]) {
  SentTimes.push(Clock.now())
  _ = logger.post(message_of(sets, logger.domain, sequence))
}

// There are few of each, so that random steps often meet.
type Number = u32 where it <= 5
type Count = Int where 1 <= it <= 2
type Length = Int where 1 <= it <= 8
type Step = send(Number, Count) | stall(Length)

// Spreads the steps over nine tenths of the window. Returns the logger's readings and lines.
fn play(steps: [Step], domain: u32) -> (List<Text>, List<Text>) {
  (logger, seen) = (Logger { domain }, Transcript())
  send(logger, 0, [strain_template])
  var stalled = 0s
  for at, step in steps {
    wait(900ms / steps.size)
    match step {
      :send(number, count) => send(logger, number, [strain_records(count)])
      :stall(length) => if domain == 2 {
        send(staller, u32(100 * at), [strain_template, strain_records(length)])
        stalled += 400ms * length
      }
    }
  }

  // The stalls may lengthen the window by their own length, and a gap may be a second late.
  wait(stalled + 2s)
  var sequences = List<Text>()
  exporters = seen.exporters()
  for at, sequence in seen.readings("sequence") {
    if exporters[at] == logger.exporter() { sequences.push(sequence) }
  }

  lines = seen.log().filter(line => line.contains("\"exporter\":\"{logger.exporter()}\""))
  (sequences, lines.map(line => line.replace("\"domain\":{domain}", "")))
}

test "what arrives within the window is treated the same if the output stalls" (steps: [Step; 8]) {
  driver.with_program(stalling_main, "--reorder-window 1s", () => {
    without_stalls = play(steps, domain: 1)
    expect play(steps, domain: 2) == without_stalls
  })
}
