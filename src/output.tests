// test/run.py restarts the built collector on real files.
import system { FakeDisk, FakeStdout }

with Fs, Disk, FileInfo, FileControl = FakeDisk.new(), Stdout = FakeStdout.new()

test "an output file that can't be read is left alone, and doesn't stop the collector" {
  Fs.files["/dev/stdout"] = "cut short"
  Fs.denied.push("/dev/stdout")
  expect ends_mid_line("/dev/stdout") fails io.Error { reason: :denied, .. }
  end_cut_line()
  expect Stdout.write_unbuffered never called
}
