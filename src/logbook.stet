// Writes the log to standard error without waiting for its reader, so that it costs no datagram.
import exec { Exec }
import io
import net
import system
import tasks
import ./backlog { Backlog, Line, Outcome, retry_interval }

// A shutdown gives the log this long for all of its lines, and then for the last one alone.
const time_for_all = 4s
const time_for_last = 1s

pub type Logbook {
  stream: net.ConnId?,
  shares_output: Bool,     // whether readings go to the same place, as to one terminal
  was_full: Bool = false,  // whether the log ran out of room in its last turn
  backlog: Backlog = Backlog.new(),
}

pub fn open() -> Logbook {
  Logbook {
    stream: if Exec.standard_stream(:error) is :ok(stream) { stream } else { none },

    // If there's no telling, a log that's elsewhere mustn't be waited for.
    shares_output: io.is_same_file("/dev/stdout", "/dev/stderr") catch _ { false },
  }
}

pub fn Logbook.add(edit self, take line: Line) { @backlog.add(line) }

// Logs a line now, unless it has to wait behind others.
pub fn Logbook.note(edit self, line: LogLine) {
  @backlog.add(:note(line.unquoted()))
  @write_due(is_caught_up: false)
}

// `is_caught_up` says that no datagram is waiting.
pub fn Logbook.write_due(edit self, is_caught_up: Bool) {
  // What little room a shared output has goes to readings first.
  gives_way = @shares_output and @was_full and not is_caught_up
  stream = @stream
  has_ended_batch = @backlog.write_due(Clock.monotonic(), bytes => if gives_way {
    :took(0)
  } else {
    write_some(stream, bytes)
  })

  @was_full = @backlog.is_held_up
  if has_ended_batch { @backlog.begin_pause(Clock.monotonic()) }
}

pub fn Logbook.next_write(self) -> MonotonicTime? { @backlog.next_write(Clock.monotonic()) }

// A reading mustn't land in the middle of a line. Waiting for that line is waiting for the output.
pub fn Logbook.make_way_for_readings(edit self) {
  stream = @stream
  while @shares_output and not @backlog.end_line(bytes => write_some(stream, bytes)) {
    if tasks.sleep(retry_interval) is not :woke { return }
  }
}

// The last line has the totals, which count the gaps of any lines that are dropped.
pub fn Logbook.finish(edit self) {
  tasks.uncanceled(forever, () => {
    @write_for(time_for_all)
    @backlog.keep_only_last()
    @write_for(time_for_last)
  })
}

fn Logbook.write_for(edit self, time: Duration) {
  deadline = Clock.monotonic() + time
  stream = @stream

  // No datagram needs a turn any more, so there are no pauses. A log that has room gets every line.
  loop {
    @backlog.write_all(bytes => write_some(stream, bytes))
    if not @backlog.is_held_up or Clock.monotonic() >= deadline { return }
    _ = tasks.sleep(retry_interval)
  }
}

fn write_some(stream: net.ConnId?, bytes: [u8]) -> Outcome {
  // A simulated machine has no standard error to open, only the library's log.
  opened = stream else {
    Log.line(system.unquoted_line(bytes.utf8_lossy().trim_end()))
    return :took(bytes.size)
  }

  if Net.write_some(opened, bytes) is :sent(count) { :took(count) } else { :failed }
}
