// The collector's command line. src/receiving.stet has its loop, and src/collector.stet has what's
// done with each datagram.
import cli
import io
import net
import serving
import tasks
import server/config
import ./announcements { Announcements }
import ./arrivals { Arrivals }
import ./collector { Collector }
import ./copies { Copies }
import ./decoder
import ./dictionary { Dictionary }
import ./logbook
import ./originals { Originals }
import ./output
import ./receiving { Loop }
import ./store { Store }
import ./streams { Streams }
import ./tracker { Tracker }
import ./udp

// The claims below cover all that's received and printed, and all that changes a template or is
// remembered as written.
claim never uses Stdout except [Collector.handle, output.end_cut_line, cli.read]
claim never uses Datagrams.receive except [udp.Receiver.next]
claim never uses udp.Receiver.next except [Loop.collect_until]
claim never uses Collector.handle except [Loop.collect_until]
claim never uses decoder.decode except [Collector.handle]
claim never uses Tracker.follow except [Collector.handle]
claim never uses Streams.admit except [Tracker.follow]
claim never uses Streams.add_readings except [Tracker.follow]
claim never uses Copies.remember except [Tracker.follow]
claim never uses Originals.remember except [Copies.remember]
claim never uses Announcements.remember except [Copies.remember]
claim never uses Store.put except [decoder.decode]
claim never uses Store.remove except [decoder.decode, Store.remove_expired]

type Period = Duration where it > 0s, "has to be more than 0s"
type Window = Duration where 0s < it <= 1m, "has to be more than 0s, and at most 1m"

// Collects bridge strain records that are sent as IPFIX over UDP, and prints each as a line of
// JSON.
data Options is cli.Cli {
  listen: net.Address,  // where loggers send their messages, such as 0.0.0.0:4739
  fields: cli.File,  // a CSV file with the columns enterprise, id, name, type and scale
  template_lifetime: Period = 30m,  // how long a template lasts unless it's sent again
  reorder_window: Window = 10s,  // how long to wait for a late message, and to watch for a copy
  silent_after: Period = 5m,  // how long a stream may go without a reading before that's logged
  merge_ports: Bool,  // follow a logger as one stream, whichever port it sends from
}

fn load_fields(path: Path) -> Dictionary {
  text = io.read_text(path) catch e { fail config.exit_error(2, "--fields: {e}") }
  dictionary.parse(text) catch e { fail config.exit_error(2, "--fields: {e}") }
}

fn run(options: Options) {
  // The library's log may wait for a terminal, and datagrams would be lost meanwhile.
  claim never uses Log except [logbook.write_some]

  var collector = Collector.new(
    load_fields(options.fields.path()),
    options.merge_ports,
    Store.new(options.template_lifetime),
    Tracker.new(Copies.new(options.reorder_window), Streams.new(options.silent_after)),
    logbook.open(),
  )

  // No datagram can have arrived before the socket is open.
  arrivals = Arrivals.new(receiving.read_clocks())
  _serving = serving.begin()
  receiver = udp.listen(options.listen)
  output.end_cut_line(edit collector.logbook)
  collector.logbook.note("listening on {receiver.local}")

  var running = Loop.new(collector, receiver, arrivals)
  tasks.cancel_when(() => running.serve(), () => { _ = Signal.wait_for_term() })
}

// The exit code is 2 for a bad option or fields file, and 1 for any other failure.
fn main() { run(cli.read<Options>("collector")) }
