// Where a trace comes from, and the three ways of noticing that its file has changed: a read comes
// up short, its size or modification time differs, or a page's checksum does.
import crc
import io

// Each Stat is from when the trace was opened.
pub type Source =
  | file(read io.File, io.Stat)
  | named_stream(read io.File)  // Such as a named pipe or a device.
  | redirected(io.Stat)         // Standard input is a file, but has to be read in order.
  | pipe

pub fn Source.of_file(file: io.File) -> Source {
  stat = file.stat()
  if stat.kind is :file { :file(file, stat) } else { :named_stream(file) }
}

// A file that's partly read or open for writing comes as a stream, but it can change all the same.
// If the system won't say what standard input is, it can only be taken for a pipe.
pub fn Source.of_stdin() -> Source {
  found = io.stat("/dev/stdin") catch _ { none }
  if found is some(stat) and stat.kind is :file { :redirected(stat) } else { :pipe }
}

// How many bytes can be read by their offsets, or none if it has to be read as a stream. That goes
// for a file whose size is 0 too, since the system may make it up as it's read.
pub fn Source.seekable_size(self) -> Size? {
  if self is :file(_, first) and first.size > 0 { Size(first.size) } else { none }
}

pub fn Source.reader(self) -> io.Reader {
  match self {
    :file(file, _) | :named_stream(file) => file.reader()
    :redirected(_) | :pipe => io.stdin()
  }
}

// The bytes have to be within `seekable_size`.
pub fn Source.read_at(self, offset: Size, edit bytes: [u8]) {
  :file(file, _) = self else panic("a stream has no offsets")
  if file.read_at(offset, edit bytes) < bytes.size { fail @changed() }
}

pub fn Source.check_size_and_time(self) {
  has_changed = match self {
    :file(file, first) => differ(first, file.stat())
    :redirected(first) => io.stat("/dev/stdin") is some(now) and differ(first, now)
    :named_stream(_) | :pipe => false
  }

  if has_changed { fail @changed() }
}

fn differ(first: io.Stat, now: io.Stat) -> Bool {
  now.size != first.size or now.modified != first.modified
}

fn Source.changed(self) -> io.Error {
  match self {
    :file(file, _) | :named_stream(file) => file.error(:changed)
    :redirected(_) | :pipe => io.Error { path: "standard input", reason: :changed }
  }
}

// The checksums of the pages that one read took from the file, starting with page number `first`.
pub data Pages { first: Size = 0, checksums: List<u64> = [] }

pub fn Pages.of(first: Size, count: Size, bytes: [u8], page_bytes: Size) -> Pages {
  Pages {
    first,
    checksums: List.filled_by(count, page => crc.crc64(0, bytes.chunk(page, page_bytes))),
  }
}

// The checksum that each page had when it was first read, from the file's start to as far as has
// been read.
pub type Baseline { checksums: List<u64> }

pub fn Baseline.new() -> Baseline { Baseline { checksums: [] } }

pub fn Baseline.pages(self) -> Pages { Pages { first: 0, checksums: @checksums } }

// Adds any of the pages that are new, and checks the others. No page may be skipped.
pub fn Baseline.add(edit self, pages: Pages, source: Source) {
  known = min(@checksums.size - pages.first, pages.checksums.size)
  @checksums.extend(pages.checksums[known..])
  @check_pages(pages, source)
}

// Fails unless each of the pages has been read before, and was the same then.
pub fn Baseline.check_pages(self, pages: Pages, source: Source) {
  if not @checksums[pages.first..].starts_with(pages.checksums) { fail source.changed() }
}
