// Gets standard output ready for readings, in case it's a file that an earlier run wrote to.
import io
import ./logbook { Logbook }

// A full disk or a kill can leave the output file partway through a line, which would spoil this
// run's first reading too.
pub fn end_cut_line(edit log: Logbook) {
  claim if succeeds { io.printed() == "" or io.printed() == "\n" }

  is_cut = ends_mid_line("/dev/stdout") catch e {
    // The collector may be allowed to add to a file that it can't read.
    log.note("couldn't check that the output ends with a whole line: {e}")
    return
  }

  if is_cut { io.write_stdout("\n") }
}

fn ends_mid_line(path: Path) -> Bool {
  stat = io.stat(path) else return false
  if stat.kind is not :file or stat.size == 0 { return false }
  io.open(path).read_exact(stat.size - 1, 1) is some([last]) and last != '\n'
}
