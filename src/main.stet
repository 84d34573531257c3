// The collector's command line, and the loop that handles each datagram.
import cli
import io
import net
import serving
import tasks
import server/config
import ./decoder
import ./dictionary { Dictionary }
import ./readings
import ./store { Store }
import ./udp

type Lifetime = Duration where it > 0s, "has to be more than 0s"

// Collects bridge strain records that are sent as IPFIX over UDP, and prints each as a line of
// JSON.
data Options is cli.Cli {
  listen: net.Address,  // where loggers send their messages, such as 0.0.0.0:4739
  fields: cli.File,  // a CSV file with the columns enterprise, id, name, type and scale
  template_lifetime: Lifetime = 30m,  // how long a template lasts unless it's sent again
}

// One task owns all of this, and handles datagrams in the order that they arrive.
type Collector { fields: Dictionary, templates: Store }

fn Collector.serve(edit self, receiver: udp.Receiver) {
  while not tasks.is_canceled() {
    if receiver.next() is some(datagram) { @handle(datagram) }
  }
}

fn Collector.handle(edit self, datagram: udp.Datagram) {
  session = datagram.session
  decoded = decoder.decode(edit @templates, session, datagram.bytes, Clock.monotonic()) catch _ {
    return
  }

  written = readings.of(decoded, session, Clock.now(), @fields)

  // A server's Console drops lines if its reader is slow, where this waits. As a cleanup, it also
  // finishes the message in hand during a shutdown.
  if written.count > 0 { as_cleanup(() => io.write_stdout(written.lines)) }
}

fn load_fields(path: Path) -> Dictionary {
  text = io.read_text(path) catch e { fail config.exit_error(2, "--fields: {e}") }
  dictionary.parse(text) catch e { fail config.exit_error(2, "--fields: {e}") }
}

// The exit code is 2 for a bad option or fields file, and 1 for any other failure.
fn main() {
  options = cli.read<Options>("collector")
  var collector = Collector {
    fields: load_fields(options.fields.path()),
    templates: Store.new(options.template_lifetime),
  }

  _serving = serving.begin()
  receiver = udp.listen(options.listen)
  Log.line("listening on {receiver.local}")
  tasks.cancel_when(() => collector.serve(receiver), () => { _ = Signal.wait_for_term() })
}
