// A trace's text, which any core can read in blocks of lines, and read again later. That takes much
// less memory than keeping what it said.
import io
import ./lines { Passage, margin_after, margin_before }
import ./source { Baseline, Pages, Source }

pub type BlockBytes = Int where 64 <= it <= 1 << 19 and it.is_power_of_two()

// Text that's read in place of the source's own.
pub data Patch { offset: Size, text: List<u8> }

// Block k has the lines that begin in the k-th `block_bytes` of the first `size` bytes.
pub data Input {
  source: Source,
  kept: [u8]? = none,  // A stream can't be read twice, so this has its text.
  size: Size,
  block_bytes: BlockBytes,
  patches: [Patch] = [],  // In order, and not overlapping.
}

pub fn Input.of_kept(source: Source, text: [u8], block_bytes: BlockBytes) -> Input {
  Input { source, kept: text, size: text.size, block_bytes }
}

pub fn Input.block_count(self) -> Size { @size.ceil_div(@block_bytes) }

// A file is read in whole pages, and each has to have the same checksum whenever it's read. So
// whatever happens to the file, all that's accepted is of one text.
fn Input.page_bytes(self) -> Size { min(@block_bytes / 2, 1 << 12) }

// A block is read from the byte before it, which says whether a line begins with it.
fn Input.first_page(self, block: Size) -> Size { max(block * @block_bytes - 1, 0) / @page_bytes() }

fn Input.page_end(self, offset: Size) -> Size { min(offset.round_up(@page_bytes()), @size) }

pub data Block {
  passage: Passage,
  pages: Pages,         // All that were read for it, including those of its neighbors.
  cut_bytes: Size = 0,  // The size of a last line that has no break. It follows the passage.
}

pub fn Input.block(self, number: Size) -> Block {
  require number < @block_count()

  first = number * @block_bytes
  (from, to) = (@first_page(number) * @page_bytes(), min(first + @block_bytes, @size))
  shift = margin_before - from
  var read_to = @page_end(to + 1)
  loop {
    (bytes, pages) = @read(from, read_to)
    start = if first == 0 {
      0
    } else {
      first + bytes[first - 1 + shift..to + shift].find_or_end('\n')
    }

    if start >= to {
      return Block { passage: Passage { bytes, start: margin_before, end: margin_before }, pages }
    }

    if bytes[to - 1 + shift..read_to + shift].find('\n') is some(at) {
      passage = Passage { bytes, start: start + shift, end: to + at + shift }
      return Block { passage, pages }
    }

    if read_to == @size {
      text = bytes[start + shift..@size + shift]
      cut_bytes = if text.find_last('\n') is some(at) { text.size - at - 1 } else { text.size }
      passage = Passage { bytes, start: start + shift, end: @size - cut_bytes + shift }
      return Block { passage, pages, cut_bytes }
    }

    read_to = min(2 * read_to - from, @size)
  }
}

pub fn Input.block_again(self, number: Size, baseline: Baseline) -> Passage {
  block = @block(number)
  baseline.check_pages(block.pages, @source)
  take block.passage
}

// Passes on each line with its break, if it has one. Any pages that the baseline has must match it.
pub fn Input.each_line<E>(self, take baseline: Baseline, handle: fn([u8]) fails E) {
  for number in 0..@block_count() {
    block = @block(number)
    baseline.add(block.pages, @source)
    passage = block.passage
    split_lines(passage.bytes[passage.start..passage.end + block.cut_bytes], handle)
  }
}

// The same for a stream. The reader's own `each_line` hides whether the last line had a break.
pub fn each_stream_line<E>(take reader: io.Reader, handle: fn([u8]) fails E) {
  var searched = 0
  while reader.fill(searched + 1) > searched {
    if reader.buffered()[searched..].find_last('\n') is some(at) {
      split_lines(reader.buffered()[..=searched + at], handle)
      reader.skip(searched + at + 1)
    }

    searched = reader.buffered().size
  }

  split_lines(reader.buffered(), handle)
}

fn split_lines<E>(text: [u8], handle: fn([u8]) fails E) {
  var rest = text
  while rest.find('\n') is some(at) {
    handle(rest[..=at])
    rest = rest[at + 1..]
  }

  if not rest.is_empty() { handle(rest) }
}

// Returns the lines between two offsets.
pub fn Input.read_again(self, start: Size, end: Size, baseline: Baseline) -> Passage {
  require start <= end <= @size

  from = start - start % @page_bytes()
  (bytes, pages) = @read(from, @page_end(end))
  baseline.check_pages(pages, @source)
  Passage { bytes, start: margin_before + start - from, end: margin_before + end - from }
}

// Returns whole pages' bytes between margins, with any patches. The checksums are of the file's own
// text, and kept text has none.
fn Input.read(self, from: Size, to: Size) -> (List<u8>, Pages) {
  require from <= to <= @size

  var bytes = List.filled(margin_before + to - from + margin_after, u8(0)), pages = Pages {}
  edit text = bytes[margin_before..margin_before + to - from]
  if @kept is some(all) {
    text.copy_from(all[from..to])
  } else {
    @source.read_at(from, edit text)

    // The file's last page may run on into the margin.
    count = (to - from).ceil_div(@page_bytes())
    pages = Pages.of(from / @page_bytes(), count, bytes[margin_before..], @page_bytes())
  }

  @patch(edit bytes, from, to)
  (bytes, pages)
}

fn Input.patch(self, edit bytes: [u8], from: Size, to: Size) {
  for patch in @patches[
    @patches.partition_point(patch => patch.offset + patch.text.size <= from)..
  ] {
    if patch.offset >= to { break }
    (start, end) = (max(patch.offset, from), min(patch.offset + patch.text.size, to))
    bytes[margin_before + start - from..margin_before + end - from].copy_from(
      patch.text[start - patch.offset..end - patch.offset]
    )
  }
}
