// A trace's text, which any core can read in blocks of lines, and read again later. That takes much
// less memory than keeping what it said.
import io
import ./lines { Passage, margin_after, margin_before }

// A stream can't be read twice, so its text is kept.
pub type Source = file(read io.File) | kept([u8])

pub type BlockBytes = Int where 64 <= it <= 1 << 19 and it.is_power_of_two()

// Text that's read in place of the source's own.
pub data Patch { offset: Size, text: List<u8> }

// Block k has the lines that begin in the k-th `block_bytes` of the first `size` bytes.
pub data Input {
  source: Source,
  size: Size,
  block_bytes: BlockBytes,
  patches: [Patch] = [],  // In order, and not overlapping.
}

pub fn Input.block_count(self) -> Size { @size.ceil_div(@block_bytes) }

// A file's pages have checksums, to show that a second read found the same text.
fn Input.page_bytes(self) -> Size { min(@block_bytes, 1 << 13) }

pub data Block {
  passage: Passage,
  checksums: List<u64>,
  cut_bytes: Size = 0,  // The size of a last line that has no break. It follows the passage.
}

pub fn Input.block(self, number: Size) -> Block {
  require number < @block_count()

  // The byte before the block says whether a line begins with it.
  first = number * @block_bytes
  (from, to) = (max(first - 1, 0), min(first + @block_bytes, @size))
  var read_to = min(to + 256, @size), bytes = @read(from, read_to)
  shift = margin_before - from
  checksums = @checksums(bytes[first + shift..], to - first)
  @patch(edit bytes, from, read_to)
  start = if first == 0 { 0 } else { from + 1 + bytes[from + shift..to + shift].find_or_end('\n') }
  if start >= to {
    return Block { passage: Passage { bytes, start: margin_before, end: margin_before }, checksums }
  }

  loop {
    if bytes[to - 1 + shift..read_to + shift].find('\n') is some(at) {
      passage = Passage { bytes, start: start + shift, end: to + at + shift }
      return Block { passage, checksums }
    }

    if read_to == @size {
      text = bytes[start + shift..@size + shift]
      cut_bytes = if text.find_last('\n') is some(at) { text.size - at - 1 } else { text.size }
      passage = Passage { bytes, start: start + shift, end: @size - cut_bytes + shift }
      return Block { passage, checksums, cut_bytes }
    }

    read_to = min(2 * read_to - from, @size)
    bytes = @read(from, read_to)
    @patch(edit bytes, from, read_to)
  }
}

// `checksums` has those that the block had at first.
pub fn Input.block_again(self, number: Size, checksums: [u64]) -> Passage {
  block = @block(number)
  @check_unchanged(checksums, block.checksums)
  take block.passage
}

// Passes on each line with its break, if it has one. `checksums` has those of all the blocks, or is
// empty if they haven't all been read before.
pub fn Input.each_line<E>(self, checksums: [u64], handle: fn([u8]) fails E) {
  pages = @block_bytes / @page_bytes()
  for number in 0..@block_count() {
    block = @block(number)
    if not checksums.is_empty() {
      @check_unchanged(checksums[number * pages..].first_items(pages), block.checksums)
    }

    passage = block.passage
    split_lines(passage.bytes[passage.start..passage.end + block.cut_bytes], handle)
  }
}

// The same for a stream. The reader's own `each_line` hides whether the last line had a break.
pub fn each_stream_line<E>(take reader: io.Reader, handle: fn([u8]) fails E) {
  var searched = 0
  while reader.fill(searched + 1) > searched {
    if reader.buffered()[searched..].find_last('\n') is some(at) {
      split_lines(reader.buffered()[..=searched + at], handle)
      reader.skip(searched + at + 1)
    }

    searched = reader.buffered().size
  }

  split_lines(reader.buffered(), handle)
}

fn split_lines<E>(text: [u8], handle: fn([u8]) fails E) {
  var rest = text
  while rest.find('\n') is some(at) {
    handle(rest[..=at])
    rest = rest[at + 1..]
  }

  if not rest.is_empty() { handle(rest) }
}

pub fn Input.check_unchanged(self, checksums: [u64], again: [u64]) {
  if @source is :file(file) and again != checksums { fail file.error(:changed) }
}

// Returns the lines between two offsets. `checksums` has those of all the blocks.
pub fn Input.read_again(self, start: Size, end: Size, checksums: [u64]) -> Passage {
  require start <= end <= @size

  from = start - start % @page_bytes()
  to = min(end.round_up(@page_bytes()), @size)
  var bytes = @read(min(from, to), to)
  if @source is :file(file)
      and not checksums[from / @page_bytes()..].starts_with(
        @checksums(bytes[margin_before..], to - from)
      ) {
    fail file.error(:changed)
  }

  @patch(edit bytes, from, to)
  Passage { bytes, start: margin_before + start - from, end: margin_before + end - from }
}

// Returns these bytes between margins.
fn Input.read(self, from: Size, to: Size) -> List<u8> {
  require from <= to <= @size

  var bytes = List.filled(margin_before + to - from + margin_after, u8(0))
  edit text = bytes[margin_before..margin_before + to - from]
  match @source {
    :file(file) => if file.read_at(from, edit text) < text.size { fail file.error(:changed) }
    :kept(all) => text.copy_from(all[from..to])
  }

  bytes
}

// Changes what `read` returned. The checksums are taken first, so they're always of the source.
fn Input.patch(self, edit bytes: [u8], from: Size, to: Size) {
  for patch in @patches[
    @patches.partition_point(patch => patch.offset + patch.text.size <= from)..
  ] {
    if patch.offset >= to { break }
    (start, end) = (max(patch.offset, from), min(patch.offset + patch.text.size, to))
    bytes[margin_before + start - from..margin_before + end - from].copy_from(
      patch.text[start - patch.offset..end - patch.offset]
    )
  }
}

// The last page may run on into the margin.
fn Input.checksums(self, bytes: [u8], size: Int) -> List<u64> {
  if @source is :kept(_) { return [] }
  List.filled_by(
    max(size, 0).ceil_div(@page_bytes()),
    page => checksum(bytes.chunk(page, @page_bytes())),
  )
}

// Fletcher's checksum, in eight lanes.
simd fn checksum(page: [u8]) -> u64 {
  var sums = [u64(0); 8], sums_of_sums = [u64(0); 8]
  for at in 0..page.size / 64 {
    row = page.chunk(at, 64)
    for k in 0..8 {
      sums[k] = sums[k] +% row.load_le64(8 * k)
      sums_of_sums[k] = sums_of_sums[k] +% sums[k]
    }
  }

  var hash: u64 = 0
  for k in 0..8 { hash = mix(hash ^ mix(mix(sums[k]) ^ sums_of_sums[k])) }
  hash
}

inline fn mix(bits: u64) -> u64 { (bits ^ (bits >> 32)) *% 0x9e37_79b9_7f4a_7c15 }
