// What the collector does with each datagram, and what it logs and counts about them.
import io
import ./announcements { Announcements, Sent }
import ./copies { Fingerprint }
import ./counts { Counts }
import ./decoder
import ./dictionary { Dictionary }
import ./event { Event }
import ./logbook { Logbook }
import ./origin { Origin, StreamId }
import ./problem { Problem }
import ./readings
import ./store { Scope, Store }
import ./streams { Streams }
import ./udp

pub type Collector {
  fields: Dictionary,
  merge_ports: Bool,
  templates: Store,
  announcements: Announcements,
  streams: Streams,
  pub logbook: Logbook,
  counts: Counts = Counts.new(),
}

pub fn Collector.new(
  take fields: Dictionary,
  merge_ports: Bool,
  take templates: Store,
  take announcements: Announcements,
  take streams: Streams,
  take logbook: Logbook,
) -> Collector {
  Collector { fields, merge_ports, templates, announcements, streams, logbook }
}

pub fn Collector.handle(
  edit self,
  session: udp.Session,
  datagram: [u8],
  arrived_at: MonotonicTime,
) {
  // No datagram changes how later ones are sorted into streams.
  claim @merge_ports == old @merge_ports

  // A copy prints nothing, announces no template and counts as no problem.
  claim Collector.take_copy.calls.size == 1
  claim before Collector.take_copy(collector, sender, fingerprint, bytes, arrival) {
    identical(collector.streams, old @streams)
      and identical(collector.announcements, old @announcements)
      and sender == session
      and fingerprint == Fingerprint.of(Origin.of(session, old @merge_ports), datagram)
      and bytes == datagram
      and arrival == arrived_at
  }

  claim if Collector.take_copy returned true {
    io.printed() == ""
      and identical(@templates, old @templates)
      and @counts.has_added(old @counts, [])
  }

  // Any other datagram is decoded once, with the collector's templates, at the time that it's
  // handled.
  claim decoder.decode.calls.size == if Collector.take_copy returned true { 0 } else { 1 }
  claim before decoder.decode(templates, sender, bytes, now) {
    identical(templates, old @templates)
      and sender == session
      and bytes == datagram
      and last Clock.monotonic returned now
  }

  // A malformed message is counted, and prints nothing.
  claim every decoder.decode failed _ {
    io.printed() == "" and @counts.has_added(old @counts, [:malformed])
  }

  // Any other has each of its problems counted.
  claim every decoder.decode(templates, _, _, _) returned _ { identical(@templates, templates) }
  claim after decoder.decode returned decoded {
    any readings.of returned written {
      @counts.has_added(
        old @counts,
        decoded.problems
          + written.problems
          + if (any Streams.follow returned followed { not followed.is_tracked })
              or Announcements.remember returned false {
                [:untracked]
              } else {
                []
              },
      )
    }
  }

  // Its readings are printed once, unless the output fails.
  claim before readings.of(decoded, sender, _, fields) {
    (last decoder.decode returned latest and identical(latest, decoded))
      and sender == session
      and identical(fields, old @fields)
  }

  claim every readings.of returned written { fails or io.printed() == written.lines }
  claim fails == io.write_stdout failed _

  // It's then followed once, as covering just the readings that were printed.
  claim Streams.follow.calls.size == if succeeds and readings.of called { 1 } else { 0 }
  claim before Streams.follow(_, fingerprint, header, count, arrival, now) {
    fingerprint == Fingerprint.of(Origin.of(session, old @merge_ports), datagram)
      and arrival == arrived_at
      and (last decoder.decode returned decoded and header == decoded.header)
      and (last readings.of returned written
        and count == written.count
        and io.printed() == written.lines)
      and last Clock.monotonic returned now
  }

  @counts.add_datagram()
  fingerprint = Fingerprint.of(Origin.of(session, @merge_ports), datagram)
  if @take_copy(session, fingerprint, datagram, arrived_at) {
    @counts.add_duplicate()
    return
  }

  decoded = decoder.decode(edit @templates, session, datagram, Clock.monotonic()) catch why {
    @note(session, :malformed, ": {why.reason}")
    return
  }

  written = readings.of(decoded, session, Clock.now(), @fields)
  @note_all(session, decoded.problems + written.problems)
  if written.count > 0 {
    // A server's Console drops lines if its reader is slow, where this waits. As a cleanup, it also
    // finishes the message in hand during a shutdown.
    as_cleanup(() => {
      @logbook.make_way_for_readings()
      io.write_stdout(written.lines)
    })

    @counts.add_readings(written.count)
  }

  followed =
    @streams.follow(fingerprint, decoded.header, written.count, arrived_at, Clock.monotonic())
  @log(followed.events)

  // One that's remembered for its readings is a copy whatever becomes of its layouts.
  domain = decoded.header.domain
  @announcements.note_replacements(Scope { session, domain }, decoded.layouts)
  sent = Sent { session, digest: fingerprint.digest }
  has_room = (written.count > 0 and followed.is_tracked)
    or @announcements.remember(sent, domain, decoded.layouts, Clock.monotonic())
  if not followed.is_tracked or not has_room { @note(session, :untracked) }
}

// Returns whether the datagram is a copy of either kind, and adds it to its stream's totals if so.
fn Collector.take_copy(
  edit self,
  session: udp.Session,
  fingerprint: Fingerprint,
  datagram: [u8],
  arrived_at: MonotonicTime,
) -> Bool {
  claim identical(self, Collector { ..old self, streams: @streams })
  claim before Streams.take_copy(streams, asked, arrival, now) {
    identical(streams, old @streams)
      and asked == fingerprint
      and arrival == arrived_at
      and last Clock.monotonic returned now
  }

  claim Streams.take_copy.calls.size == 1
  claim result
    == (Streams.take_copy returned true
      or @announcements.domain_of_copy(
        Sent { session, digest: fingerprint.digest },
        datagram,
        arrived_at,
      ) is not none)

  now = Clock.monotonic()
  if @streams.take_copy(fingerprint, arrived_at, now) { return true }

  sent = Sent { session, digest: fingerprint.digest }
  domain = @announcements.domain_of_copy(sent, datagram, arrived_at) else return false
  @streams.add_duplicate(StreamId { origin: fingerprint.origin, domain }, now)
  true
}

fn Collector.note_all(edit self, session: udp.Session, problems: [Problem]) {
  claim @counts.has_added(old @counts, problems)

  for problem in problems { @note(session, problem) }
}

fn Collector.note(edit self, session: udp.Session, problem: Problem, detail: LogLine = "") {
  if @counts.add_problem(problem) {
    @logbook.note("from {session.exporter}: {problem.description}{detail}")
  }
}

fn Collector.log(edit self, events: [Event]) {
  for event in events {
    @counts.add_event(event.kind)
    @logbook.add(:event(event))
  }
}

// Logs the gaps and silences that have come due, and frees the room of what's past the window.
pub fn Collector.sweep(edit self, read_up_to: MonotonicTime, now: MonotonicTime) {
  @log(@streams.sweep(read_up_to, now))
  @announcements.remove_expired(read_up_to)
}

pub fn Collector.remove_expired_templates(edit self, now: MonotonicTime) {
  @templates.remove_expired(now)
}

// Logs the totals. `lost` is how many datagrams the system dropped, if it says.
pub fn Collector.report(edit self, lost: Int?) {
  @log(@streams.totals(Clock.monotonic()))
  @logbook.add(:counts(@counts.report(lost)))
}

pub fn Collector.finish(edit self, lost: Int?) {
  @log(@streams.close_holes())
  @report(lost)
  @logbook.finish()
}
