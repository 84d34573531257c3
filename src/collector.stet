// What the collector does with each datagram, and what it logs and counts about them.
import io
import ./counts { Counts }
import ./decoder
import ./dictionary { Dictionary }
import ./event { Event }
import ./incoming { Incoming }
import ./logbook { Logbook }
import ./problem { Problem }
import ./readings
import ./store { Store }
import ./tracker { Tracker }
import ./udp

pub type Collector {
  fields: Dictionary,
  merge_ports: Bool,
  templates: Store,
  tracker: Tracker,
  pub logbook: Logbook,
  counts: Counts = Counts.new(),
}

pub fn Collector.new(
  take fields: Dictionary,
  merge_ports: Bool,
  take templates: Store,
  take tracker: Tracker,
  take logbook: Logbook,
) -> Collector {
  Collector { fields, merge_ports, templates, tracker, logbook }
}

pub fn Collector.handle(
  edit self,
  session: udp.Session,
  datagram: [u8],
  arrived_at: MonotonicTime,
) {
  // No datagram changes how later ones are sorted into streams.
  claim @merge_ports == old @merge_ports

  // A copy prints nothing, announces no template and counts as no problem.
  claim Tracker.take_copy.calls.size == 1
  claim before Tracker.take_copy(tracker, asked, now) {
    identical(tracker, old @tracker)
      and asked.is_of(session, old @merge_ports, datagram, arrived_at)
      and last Clock.monotonic returned now
  }

  claim if Tracker.take_copy returned true {
    io.printed() == ""
      and identical(@templates, old @templates)
      and @counts.has_added(old @counts, [])
  }

  // Any other datagram is decoded once, with the collector's templates, at the time that it's
  // handled.
  claim decoder.decode.calls.size == if Tracker.take_copy returned true { 0 } else { 1 }
  claim before decoder.decode(templates, sender, bytes, now) {
    identical(templates, old @templates)
      and sender == session
      and bytes == datagram
      and last Clock.monotonic returned now
  }

  // A malformed message is counted, and prints nothing.
  claim every decoder.decode failed _ {
    io.printed() == "" and @counts.has_added(old @counts, [:malformed])
  }

  // Any other has each of its problems counted.
  claim every decoder.decode(templates, _, _, _) returned _ { identical(@templates, templates) }
  claim after decoder.decode returned decoded {
    any readings.of returned written {
      @counts.has_added(
        old @counts,
        decoded.problems
          + written.problems
          + if (any Tracker.follow returned followed { not followed.is_tracked }) {
            [:untracked]
          } else {
            []
          },
      )
    }
  }

  // Its readings are printed once, unless the output fails.
  claim before readings.of(decoded, sender, _, fields) {
    (last decoder.decode returned latest and identical(latest, decoded))
      and sender == session
      and identical(fields, old @fields)
  }

  claim every readings.of returned written { fails or io.printed() == written.lines }
  claim fails == io.write_stdout failed _

  // It's then followed once, as covering just the readings that were printed.
  claim Tracker.follow.calls.size == if succeeds and readings.of called { 1 } else { 0 }
  claim before Tracker.follow(_, followed, header, announced, count, now) {
    followed.is_of(session, old @merge_ports, datagram, arrived_at)
      and (last decoder.decode returned decoded
        and header == decoded.header
        and identical(announced, decoded.layouts))
      and (last readings.of returned written
        and count == written.count
        and io.printed() == written.lines)
      and last Clock.monotonic returned now
  }

  @counts.add_datagram()
  incoming = Incoming.of(session, @merge_ports, datagram, arrived_at)
  if @tracker.take_copy(incoming, Clock.monotonic()) {
    @counts.add_duplicate()
    return
  }

  decoded = decoder.decode(edit @templates, session, datagram, Clock.monotonic()) catch why {
    @note(session, :malformed, ": {why.reason}")
    return
  }

  written = readings.of(decoded, session, Clock.now(), @fields)
  @note_all(session, decoded.problems + written.problems)
  if written.count > 0 {
    // A server's Console drops lines if its reader is slow, where this waits. As a cleanup, it also
    // finishes the message in hand during a shutdown.
    as_cleanup(() => {
      @logbook.make_way_for_readings()
      io.write_stdout(written.lines)
    })

    @counts.add_readings(written.count)
  }

  followed =
    @tracker.follow(incoming, decoded.header, decoded.layouts, written.count, Clock.monotonic())
  @log(followed.events)
  if not followed.is_tracked { @note(session, :untracked) }
}

fn Collector.note_all(edit self, session: udp.Session, problems: [Problem]) {
  claim @counts.has_added(old @counts, problems)

  for problem in problems { @note(session, problem) }
}

fn Collector.note(edit self, session: udp.Session, problem: Problem, detail: LogLine = "") {
  if @counts.add_problem(problem) {
    @logbook.note("from {session.exporter}: {problem.description}{detail}")
  }
}

fn Collector.log(edit self, events: [Event]) {
  for event in events {
    @counts.add_event(event.kind)
    @logbook.add(:event(event))
  }
}

// Logs the gaps and silences that have come due, and frees the room of what's past the window.
pub fn Collector.sweep(edit self, read_up_to: MonotonicTime, now: MonotonicTime) {
  @log(@tracker.sweep(read_up_to, now))
}

pub fn Collector.remove_expired_templates(edit self, now: MonotonicTime) {
  @templates.remove_expired(now)
}

// Logs the totals. `lost` is how many datagrams the system dropped, if it says.
pub fn Collector.report(edit self, lost: Int?) {
  @log(@tracker.totals(Clock.monotonic()))
  @logbook.add(:counts(@counts.report(lost)))
}

pub fn Collector.finish(edit self, lost: Int?) {
  @log(@tracker.close_holes())
  @report(lost)
  @logbook.finish()
}
