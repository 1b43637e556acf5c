// A test that says `with answer` gets these standard streams and this disk.
import system { FakeDisk, FakeStdin, FakeStdout }

with Stdout, Console = FakeStdout.new(),
  Stdin = FakeStdin.new([]),
  Fs, Disk, FileInfo, FileControl = FakeDisk.new()
