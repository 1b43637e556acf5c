// Notices that a trace's file has changed since it was opened, by its size and modification time.
import io

// Each Stat is from when the trace was opened.
pub type Watch = file(read io.File, io.Stat) | redirected(io.Stat) | stream

pub fn Watch.of_file(file: io.File) -> Watch {
  stat = file.stat()
  if stat.kind is :file { :file(file, stat) } else { :stream }
}

// A file that's partly read or open for writing comes as a stream, but it can change all the same.
// If the system won't say what standard input is, it can only be taken for a pipe.
pub fn Watch.of_stdin() -> Watch {
  found = io.stat("/dev/stdin") catch _ { none }
  if found is some(stat) and stat.kind is :file { :redirected(stat) } else { :stream }
}

// How many bytes can be read by their offsets.
pub fn Watch.size(self) -> Size {
  if self is :file(_, first) { Size(first.size) } else { 0 }
}

pub fn Watch.check(self) {
  match self {
    :file(file, first) => if differ(first, file.stat()) { fail file.error(:changed) }
    :redirected(first) => if io.stat("/dev/stdin") is some(stat) and differ(first, stat) {
      fail io.Error { path: "standard input", reason: :changed }
    }
    :stream => {}
  }
}

fn differ(first: io.Stat, now: io.Stat) -> Bool {
  now.size != first.size or now.modified != first.modified
}
