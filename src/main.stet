// The collector's command line, and the loop that handles each datagram.
import cli
import io
import net
import serving
import tasks
import server/config
import ./announcements { Announcements, Sent }
import ./arrivals { Arrivals, Clocks }
import ./copies { Fingerprint }
import ./counts { Counts }
import ./decoder
import ./dictionary { Dictionary }
import ./event { Event }
import ./logbook { Logbook }
import ./origin { Origin, StreamId }
import ./output
import ./problem { Problem }
import ./readings
import ./store { Scope, Store }
import ./streams { Streams }
import ./udp

// The claims below cover all that's received and printed, and all that changes a template or is
// remembered as written.
claim never uses Stdout except [Collector.handle, output.end_cut_line, cli.read]
claim never uses Datagrams.receive except [udp.Receiver.next]
claim never uses udp.Receiver.next except [Collector.collect_until]
claim never uses Collector.handle except [Collector.collect_until]
claim never uses decoder.decode except [Collector.handle]
claim never uses Streams.follow except [Collector.handle]
claim never uses Announcements.remember except [Collector.handle]
claim never uses Store.put except [decoder.decode]
claim never uses Store.remove except [decoder.decode, Store.remove_expired]

const report_interval = 1m
const sweep_interval = 250ms

type Period = Duration where it > 0s, "has to be more than 0s"
type Window = Duration where 0s < it <= 1m, "has to be more than 0s, and at most 1m"

// Collects bridge strain records that are sent as IPFIX over UDP, and prints each as a line of
// JSON.
data Options is cli.Cli {
  listen: net.Address,  // where loggers send their messages, such as 0.0.0.0:4739
  fields: cli.File,  // a CSV file with the columns enterprise, id, name, type and scale
  template_lifetime: Period = 30m,  // how long a template lasts unless it's sent again
  reorder_window: Window = 10s,  // how long to wait for a late message, and to watch for a copy
  silent_after: Period = 5m,  // how long a stream may go without a reading before that's logged
  merge_ports: Bool,  // follow a logger as one stream, whichever port it sends from
}

// One task owns all of this, and handles datagrams in the order that they arrive.
type Collector {
  fields: Dictionary,
  merge_ports: Bool,
  templates: Store,
  announcements: Announcements,
  streams: Streams,
  arrivals: Arrivals,
  logbook: Logbook,
  counts: Counts = Counts.new(),
  next_sweep: MonotonicTime = MonotonicTime.distant_past(),
}

fn Collector.serve(edit self, receiver: udp.Receiver) {
  // These two totals would take centuries to overflow.
  claim never panics except [Counts.add_datagram, Counts.add_readings]

  // Nothing that a datagram holds can make it give up.
  claim if fails { udp.Receiver.next failed _ or io.write_stdout failed _ }

  // Expired templates are cleared away after each interval, by the time as it is then.
  claim before Collector.collect_until {
    Store.remove_expired.calls.size == Collector.collect_until.calls.size
  }

  claim before Store.remove_expired(_, now) { last Clock.monotonic returned now }

  loop {
    @collect_until(receiver, Clock.monotonic() + report_interval) catch e {
      @finish(receiver)
      fail e
    }

    if tasks.is_canceled() { break }
    @report(receiver)
    @templates.remove_expired(Clock.monotonic())
  }

  @finish(receiver)
}

fn Collector.collect_until(edit self, receiver: udp.Receiver, deadline: MonotonicTime) {
  // Each datagram is handled once, before the next is received.
  claim before Collector.handle(_, session, bytes, _) {
    last udp.Receiver.next returned some(datagram)
      and datagram.session == session
      and datagram.bytes == bytes
  }

  // Its arrival is timed by the date that the system put on it.
  claim before Collector.handle(_, _, _, arrived_at) { last Arrivals.note_read returned arrived_at }
  claim before Arrivals.note_read(_, dated, _, _) {
    last udp.Receiver.next returned some(datagram) and datagram.dated == dated
  }

  claim before Collector.handle {
    Collector.handle.calls.size + 1
      == udp.Receiver.next.calls.count(call => call.result is some(some(_)))
  }

  claim Collector.handle.calls.size
    == udp.Receiver.next.calls.count(call => call.result is some(some(_)))

  // Yielding lets a shutdown be noticed even if there's always another datagram waiting.
  while tasks.yield_now() and Clock.monotonic() < deadline {
    until = min(deadline, @keep_up(Clock.monotonic()))
    before = read_clocks()

    // Given no time at all, it wouldn't look for a datagram, and the socket would seem empty.
    received = tasks.limit_waits(max(until - before.steady, 1ms), () => receiver.next())
    if received is some(datagram) {
      arrived_at = @arrivals.note_read(datagram.dated, before, read_clocks())
      @handle(datagram.session, datagram.bytes, arrived_at)
    } else {
      @arrivals.note_empty(before)
    }
  }
}

fn read_clocks() -> Clocks { Clocks { steady: Clock.monotonic(), date: Clock.now() } }

// Does what's due whether or not datagrams arrive, and returns when more will be.
fn Collector.keep_up(edit self, now: MonotonicTime) -> MonotonicTime {
  if now >= @next_sweep {
    @log(@streams.sweep(@arrivals.read_up_to, now))
    @announcements.remove_expired(@arrivals.read_up_to)
    @next_sweep = now + sweep_interval
  }

  @logbook.write_due(@arrivals.is_caught_up)
  min(@next_sweep, @logbook.next_write() else @next_sweep)
}

fn Collector.handle(edit self, session: udp.Session, datagram: [u8], arrived_at: MonotonicTime) {
  // No datagram changes how later ones are sorted into streams.
  claim @merge_ports == old @merge_ports

  // A copy prints nothing, announces no template and counts as no problem.
  claim Collector.take_copy.calls.size == 1
  claim before Collector.take_copy(collector, sender, fingerprint, bytes, arrival) {
    identical(collector.streams, old @streams)
      and identical(collector.announcements, old @announcements)
      and sender == session
      and fingerprint == Fingerprint.of(Origin.of(session, old @merge_ports), datagram)
      and bytes == datagram
      and arrival == arrived_at
  }

  claim if Collector.take_copy returned true {
    io.printed() == ""
      and identical(@templates, old @templates)
      and @counts.has_added(old @counts, [])
  }

  // Any other datagram is decoded once, with the collector's templates, at the time that it's
  // handled.
  claim decoder.decode.calls.size == if Collector.take_copy returned true { 0 } else { 1 }
  claim before decoder.decode(templates, sender, bytes, now) {
    identical(templates, old @templates)
      and sender == session
      and bytes == datagram
      and last Clock.monotonic returned now
  }

  // A malformed message is counted, and prints nothing.
  claim every decoder.decode failed _ {
    io.printed() == "" and @counts.has_added(old @counts, [:malformed])
  }

  // Any other has each of its problems counted.
  claim every decoder.decode(templates, _, _, _) returned _ { identical(@templates, templates) }
  claim after decoder.decode returned decoded {
    any readings.of returned written {
      @counts.has_added(
        old @counts,
        decoded.problems
          + written.problems
          + if (any Streams.follow returned followed { not followed.is_tracked })
              or Announcements.remember returned false {
                [:untracked]
              } else {
                []
              },
      )
    }
  }

  // Its readings are printed once, unless the output fails.
  claim before readings.of(decoded, sender, _, fields) {
    (last decoder.decode returned latest and identical(latest, decoded))
      and sender == session
      and identical(fields, old @fields)
  }

  claim every readings.of returned written { fails or io.printed() == written.lines }
  claim fails == io.write_stdout failed _

  // It's then followed once, as covering just the readings that were printed.
  claim Streams.follow.calls.size == if succeeds and readings.of called { 1 } else { 0 }
  claim before Streams.follow(_, fingerprint, header, count, arrival, now) {
    fingerprint == Fingerprint.of(Origin.of(session, old @merge_ports), datagram)
      and arrival == arrived_at
      and (last decoder.decode returned decoded and header == decoded.header)
      and (last readings.of returned written
        and count == written.count
        and io.printed() == written.lines)
      and last Clock.monotonic returned now
  }

  @counts.add_datagram()
  fingerprint = Fingerprint.of(Origin.of(session, @merge_ports), datagram)
  if @take_copy(session, fingerprint, datagram, arrived_at) {
    @counts.add_duplicate()
    return
  }

  decoded = decoder.decode(edit @templates, session, datagram, Clock.monotonic()) catch why {
    @note(session, :malformed, ": {why.reason}")
    return
  }

  written = readings.of(decoded, session, Clock.now(), @fields)
  @note_all(session, decoded.problems + written.problems)
  if written.count > 0 {
    // A server's Console drops lines if its reader is slow, where this waits. As a cleanup, it also
    // finishes the message in hand during a shutdown.
    as_cleanup(() => {
      @logbook.make_way_for_readings()
      io.write_stdout(written.lines)
    })

    @counts.add_readings(written.count)
  }

  followed =
    @streams.follow(fingerprint, decoded.header, written.count, arrived_at, Clock.monotonic())
  @log(followed.events)

  // One that's remembered for its readings is a copy whatever becomes of its layouts.
  domain = decoded.header.domain
  @announcements.note_replacements(Scope { session, domain }, decoded.layouts)
  sent = Sent { session, digest: fingerprint.digest }
  has_room = (written.count > 0 and followed.is_tracked)
    or @announcements.remember(sent, domain, decoded.layouts, Clock.monotonic())
  if not followed.is_tracked or not has_room { @note(session, :untracked) }
}

// Returns whether the datagram is a copy of either kind, and adds it to its stream's totals if so.
fn Collector.take_copy(
  edit self,
  session: udp.Session,
  fingerprint: Fingerprint,
  datagram: [u8],
  arrived_at: MonotonicTime,
) -> Bool {
  claim identical(self, Collector { ..old self, streams: @streams })
  claim before Streams.take_copy(streams, asked, arrival, now) {
    identical(streams, old @streams)
      and asked == fingerprint
      and arrival == arrived_at
      and last Clock.monotonic returned now
  }

  claim Streams.take_copy.calls.size == 1
  claim result
    == (Streams.take_copy returned true
      or @announcements.domain_of_copy(
        Sent { session, digest: fingerprint.digest },
        datagram,
        arrived_at,
      ) is not none)

  now = Clock.monotonic()
  if @streams.take_copy(fingerprint, arrived_at, now) { return true }

  sent = Sent { session, digest: fingerprint.digest }
  domain = @announcements.domain_of_copy(sent, datagram, arrived_at) else return false
  @streams.add_duplicate(StreamId { origin: fingerprint.origin, domain }, now)
  true
}

fn Collector.note_all(edit self, session: udp.Session, problems: [Problem]) {
  claim @counts.has_added(old @counts, problems)

  for problem in problems { @note(session, problem) }
}

fn Collector.note(edit self, session: udp.Session, problem: Problem, detail: LogLine = "") {
  if @counts.add_problem(problem) {
    @logbook.note("from {session.exporter}: {problem.description}{detail}")
  }
}

fn Collector.log(edit self, events: [Event]) {
  for event in events {
    @counts.add_event(event.kind)
    @logbook.add(:event(event))
  }
}

fn Collector.report(edit self, receiver: udp.Receiver) {
  @log(@streams.totals(Clock.monotonic()))
  @logbook.add(:counts(@counts.report(receiver.lost_count())))
}

fn Collector.finish(edit self, receiver: udp.Receiver) {
  @log(@streams.close_holes())
  @report(receiver)
  @logbook.finish()
}

fn load_fields(path: Path) -> Dictionary {
  text = io.read_text(path) catch e { fail config.exit_error(2, "--fields: {e}") }
  dictionary.parse(text) catch e { fail config.exit_error(2, "--fields: {e}") }
}

fn run(options: Options) {
  // The library's log may wait for a terminal, and datagrams would be lost meanwhile.
  claim never uses Log except [logbook.write_some]

  var collector = Collector {
    fields: load_fields(options.fields.path()),
    merge_ports: options.merge_ports,
    templates: Store.new(options.template_lifetime),
    announcements: Announcements.new(options.reorder_window),
    streams: Streams.new(options.reorder_window, options.silent_after),
    arrivals: Arrivals.new(read_clocks()),
    logbook: logbook.open(),
  }

  _serving = serving.begin()
  receiver = udp.listen(options.listen)
  output.end_cut_line(edit collector.logbook)
  collector.logbook.note("listening on {receiver.local}")
  tasks.cancel_when(() => collector.serve(receiver), () => { _ = Signal.wait_for_term() })
}

// The exit code is 2 for a bad option or fields file, and 1 for any other failure.
fn main() { run(cli.read<Options>("collector")) }
