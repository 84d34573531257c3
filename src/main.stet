// The collector's command line, and the loop that handles each datagram.
import cli
import net
import serving
import tasks
import ./message
import ./udp

// Collects bridge strain records that are sent as IPFIX over UDP.
data Options is cli.Cli {
  listen: net.Address,  // where loggers send their messages, such as 0.0.0.0:4739
}

fn serve(receiver: udp.Receiver) {
  while not tasks.is_canceled() {
    datagram = receiver.next() else continue
    session = datagram.session
    parsed = message.parse(datagram.bytes) catch e {
      Log.line("discarded a message from {session.exporter}: {e.reason}")
      continue
    }

    Log.line(
      "a message from {session.exporter} to {session.collector}, domain {parsed.header.domain}"
    )
  }
}

// The exit code is 2 for a bad option, and 1 for any other failure.
fn main() {
  options = cli.read<Options>("collector")
  _serving = serving.begin()
  receiver = udp.listen(options.listen)
  Log.line("listening on {receiver.local}")
  tasks.cancel_when(() => serve(receiver), () => { _ = Signal.wait_for_term() })
}
