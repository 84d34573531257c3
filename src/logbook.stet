// Writes the log to standard error without waiting for its reader, so that it costs no datagram.
import exec { Exec }
import io
import net
import system
import tasks
import ./backlog { Backlog, Line, Outcome, retry_interval }

// A shutdown gives the log this long for all of its lines, and then for the last one alone.
const time_for_all = 4s
const time_for_last = 1s

pub type Logbook {
  standard_error: net.ConnId?,
  shares_output: Bool,  // whether readings go to the same place, as to one terminal
  backlog: Backlog = Backlog.new(),
}

pub fn open() -> Logbook {
  Logbook {
    standard_error: if Exec.standard_stream(:error) is :ok(opened) { opened } else { none },

    // If there's no telling, a log that's elsewhere mustn't be waited for.
    shares_output: io.is_same_file("/dev/stdout", "/dev/stderr") catch _ { false },
  }
}

pub fn Logbook.add(edit self, take line: Line) { @backlog.add(line) }

// Logs a line now, unless it has to wait behind others. A note is usually about the datagram in
// hand, and more may be waiting behind that one.
pub fn Logbook.note(edit self, line: LogLine) {
  @backlog.add(:note(line.unquoted()))
  @take_turn(datagrams_may_be_waiting: true)
}

// Writes what's due. But if a shared output has run out of room, readings get what there is first.
pub fn Logbook.take_turn(edit self, datagrams_may_be_waiting: Bool) {
  if @shares_output and @backlog.is_held_up and datagrams_may_be_waiting {
    @backlog.give_way(() => Clock.monotonic())
  } else {
    standard_error = @standard_error
    @backlog.write_due(() => Clock.monotonic(), bytes => write_some(standard_error, bytes))
  }
}

pub fn Logbook.next_write(self) -> MonotonicTime? { @backlog.next_write(Clock.monotonic()) }

// A reading mustn't land in the middle of a line. Waiting for that line is waiting for the output.
pub fn Logbook.make_way_for_readings(edit self) {
  standard_error = @standard_error
  while @shares_output and not @backlog.end_line(bytes => write_some(standard_error, bytes)) {
    if tasks.sleep(retry_interval) is not :woke { return }
  }
}

// The last line has the totals, which count the gaps of any lines that are dropped.
pub fn Logbook.finish(edit self) {
  tasks.uncanceled(forever, () => {
    @write_for(time_for_all)
    @backlog.keep_only_last()
    @write_for(time_for_last)
  })
}

fn Logbook.write_for(edit self, time: Duration) {
  deadline = Clock.monotonic() + time
  standard_error = @standard_error

  // No datagram needs a turn any more, so there are no pauses. A log that has room gets every line.
  while not @backlog.write_all(bytes => write_some(standard_error, bytes))
      and Clock.monotonic() < deadline {
    _ = tasks.sleep(retry_interval)
  }
}

fn write_some(standard_error: net.ConnId?, bytes: [u8]) -> Outcome {
  // A simulated machine has no standard error to open, only the library's log.
  opened = standard_error else {
    Log.line(system.unquoted_line(bytes.utf8_lossy().trim_end()))
    return :took(bytes.size)
  }

  if Net.write_some(opened, bytes) is :sent(count) { :took(count) } else { :failed }
}
