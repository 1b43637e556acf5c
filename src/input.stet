// A trace's text, which any core can read in blocks of lines, and read again later. That takes much
// less memory than keeping what it said.
import crc
import io
import ./lines { Passage, margin_after, margin_before }

// A stream can't be read twice, so its text is kept.
pub type Source = file(read io.File) | kept([u8])

pub type BlockBytes = Int where 64 <= it <= 1 << 19 and it.is_power_of_two()

// Text that's read in place of the source's own.
pub data Patch { offset: Size, text: List<u8> }

// Block k has the lines that begin in the k-th `block_bytes` of the first `size` bytes.
pub data Input {
  source: Source,
  size: Size,
  block_bytes: BlockBytes,
  patches: [Patch] = [],  // In order, and not overlapping.
}

pub fn Input.block_count(self) -> Size { @size.ceil_div(@block_bytes) }

// A file is read in whole pages, and each has to have the same checksum whenever it's read. So
// whatever happens to the file, all that's accepted is of one text.
fn Input.page_bytes(self) -> Size { min(@block_bytes / 2, 1 << 12) }

// A block is read from the byte before it, which says whether a line begins with it.
fn Input.first_page(self, block: Size) -> Size { max(block * @block_bytes - 1, 0) / @page_bytes() }

fn Input.page_end(self, offset: Size) -> Size { min(offset.round_up(@page_bytes()), @size) }

pub data Block {
  passage: Passage,
  checksums: List<u64>,  // Of each page that was read, including those of its neighbors.
  cut_bytes: Size = 0,   // The size of a last line that has no break. It follows the passage.
}

pub fn Input.block(self, number: Size) -> Block {
  require number < @block_count()

  first = number * @block_bytes
  (from, to) = (@first_page(number) * @page_bytes(), min(first + @block_bytes, @size))
  shift = margin_before - from
  var read_to = @page_end(to + 1)
  loop {
    var bytes = @read(from, read_to)
    checksums = @checksums(bytes[margin_before..], read_to - from)
    @patch(edit bytes, from, read_to)
    start = if first == 0 {
      0
    } else {
      first + bytes[first - 1 + shift..to + shift].find_or_end('\n')
    }

    if start >= to {
      return Block {
        passage: Passage { bytes, start: margin_before, end: margin_before },
        checksums,
      }
    }

    if bytes[to - 1 + shift..read_to + shift].find('\n') is some(at) {
      passage = Passage { bytes, start: start + shift, end: to + at + shift }
      return Block { passage, checksums }
    }

    if read_to == @size {
      text = bytes[start + shift..@size + shift]
      cut_bytes = if text.find_last('\n') is some(at) { text.size - at - 1 } else { text.size }
      passage = Passage { bytes, start: start + shift, end: @size - cut_bytes + shift }
      return Block { passage, checksums, cut_bytes }
    }

    read_to = min(2 * read_to - from, @size)
  }
}

// Compares a block's checksums with those of the pages so far, and adds any that are new. Each
// earlier block has to have been noted.
pub fn Input.note_block(self, number: Size, checksums: [u64], edit known: List<u64>) {
  if @source is :kept(_) { return }
  earlier = known[@first_page(number)..].first_items(checksums.size)
  count = earlier.size
  @check_unchanged(earlier, checksums[..count])
  known.extend(checksums[count..])
}

// `checksums` has those that the block had at first.
pub fn Input.block_again(self, number: Size, checksums: [u64]) -> Passage {
  block = @block(number)
  @check_unchanged(checksums, block.checksums)
  take block.passage
}

// Passes on each line with its break, if it has one. `checksums` has those of all the pages, or is
// empty if they haven't all been read before.
pub fn Input.each_line<E>(self, take checksums: List<u64>, handle: fn([u8]) fails E) {
  for number in 0..@block_count() {
    block = @block(number)
    @note_block(number, block.checksums, edit checksums)
    passage = block.passage
    split_lines(passage.bytes[passage.start..passage.end + block.cut_bytes], handle)
  }
}

// The same for a stream. The reader's own `each_line` hides whether the last line had a break.
pub fn each_stream_line<E>(take reader: io.Reader, handle: fn([u8]) fails E) {
  var searched = 0
  while reader.fill(searched + 1) > searched {
    if reader.buffered()[searched..].find_last('\n') is some(at) {
      split_lines(reader.buffered()[..=searched + at], handle)
      reader.skip(searched + at + 1)
    }

    searched = reader.buffered().size
  }

  split_lines(reader.buffered(), handle)
}

fn split_lines<E>(text: [u8], handle: fn([u8]) fails E) {
  var rest = text
  while rest.find('\n') is some(at) {
    handle(rest[..=at])
    rest = rest[at + 1..]
  }

  if not rest.is_empty() { handle(rest) }
}

pub fn Input.check_unchanged(self, checksums: [u64], again: [u64]) {
  if @source is :file(file) and again != checksums { fail file.error(:changed) }
}

// Returns the lines between two offsets. `checksums` has those of all the pages.
pub fn Input.read_again(self, start: Size, end: Size, checksums: [u64]) -> Passage {
  require start <= end <= @size

  from = start - start % @page_bytes()
  to = @page_end(end)
  var bytes = @read(min(from, to), to)
  if @source is :file(file)
      and not checksums[from / @page_bytes()..].starts_with(
        @checksums(bytes[margin_before..], to - from)
      ) {
    fail file.error(:changed)
  }

  @patch(edit bytes, from, to)
  Passage { bytes, start: margin_before + start - from, end: margin_before + end - from }
}

// Returns these bytes between margins.
fn Input.read(self, from: Size, to: Size) -> List<u8> {
  require from <= to <= @size

  var bytes = List.filled(margin_before + to - from + margin_after, u8(0))
  edit text = bytes[margin_before..margin_before + to - from]
  match @source {
    :file(file) => if file.read_at(from, edit text) < text.size { fail file.error(:changed) }
    :kept(all) => text.copy_from(all[from..to])
  }

  bytes
}

// Changes what `read` returned. The checksums are taken first, so they're always of the source.
fn Input.patch(self, edit bytes: [u8], from: Size, to: Size) {
  for patch in @patches[
    @patches.partition_point(patch => patch.offset + patch.text.size <= from)..
  ] {
    if patch.offset >= to { break }
    (start, end) = (max(patch.offset, from), min(patch.offset + patch.text.size, to))
    bytes[margin_before + start - from..margin_before + end - from].copy_from(
      patch.text[start - patch.offset..end - patch.offset]
    )
  }
}

// The last page may run on into the margin.
fn Input.checksums(self, bytes: [u8], size: Int) -> List<u64> {
  if @source is :kept(_) { return [] }
  List.filled_by(
    max(size, 0).ceil_div(@page_bytes()),
    page => crc.crc64(0, bytes.chunk(page, @page_bytes())),
  )
}
