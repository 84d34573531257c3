// test/output.py restarts the built collector on real files.
import exec { Exec, FakeExec }
import system { FakeDisk, FakeStdout }

with Fs, Disk, FileInfo, FileControl = FakeDisk.new(), Stdout = FakeStdout.new()
with Exec = FakeExec.new()

test "an output file that can't be read is left alone, and doesn't stop the collector" {
  Fs.files["/dev/stdout"] = "cut short"
  Fs.denied.push("/dev/stdout")
  expect ends_mid_line("/dev/stdout") fails io.Error { reason: :denied, .. }
  var log = logbook.open()
  end_cut_line(edit log)
  expect Stdout.write_unbuffered never called
}
