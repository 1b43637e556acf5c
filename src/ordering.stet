// Prints the ordering of a trace that a replay has no doubts about. The text is read again in
// pieces, which are sorted and worded on all cores, and written in turn.
import arrays
import cores
import io
import ./buffers { Row }
import ./input { Input }
import ./lines { Lines, Passage }
import ./model { Model }
import ./names
import ./replay { Mark, Replayed, Unsuited }
import ./sort
import ./trace { Mention }

// Some blocks, which are read from their oldest buffered store until their own have drained.
pub data Piece { first: Mark, after: Mark }

// Each piece is long enough that no other reaches across it, so no line is read more than three
// times.
pub fn plan(marks: [Mark]) -> List<Piece> {
  var pieces = List<Piece>(), first = marks[0]
  for number in 1..marks.size {
    after = marks[number]
    is_apart = after.start.offset >= first.settled and after.oldest.offset >= first.start.offset
    if not is_apart { continue }
    if after.settled - first.oldest.offset > lines.max_passage_bytes { fail Unsuited {} }
    pieces.push(Piece { first, after })
    first = after
  }

  pieces
}

pub fn print(pieces: [Piece], input: Input, replayed: Replayed, model: Model) {
  checksums = replayed.checksums[..]
  _ = cores.fold(
    pieces,
    :in_order,
    0,
    piece => ordering_of(
      piece,
      input.read_again(piece.first.oldest.offset, piece.after.settled, checksums),
      model,
    ),
    (edit _unused, take text) => io.with_stdout(write => write(text)),
  )
}

fn ordering_of(piece: Piece, passage: Passage, model: Model) -> List<u8> {
  lines = Lines.scan_after_blank(passage)

  // After the blank row, a row's number plus this is its line's, counting from 1.
  skipped = piece.first.oldest.line
  (from, to) =
    (Size(piece.first.start.line - skipped + 1), Size(piece.after.start.line - skipped + 1))
  worded(sort.order(lines, from, to, model), lines, passage.bytes, skipped)
}

// The most that a usual line takes, with all that its copies may write beyond it.
const line_room = 96

// Words the rows as report.stet does.
simd fn worded(rows: [Row], lines: Lines, text: [u8], skipped: Size) -> List<u8> {
  var out = List.filled(text.size + 14 * rows.size, u8(0)), at: Size = 0
  var group = Group.around(0)
  for row in rows {
    line = skipped + row
    value_offset = lines.value_offsets[row]
    start = lines.starts[row]
    end = lines.starts[row + 1] - 1
    if at + line_room > out.size { out.grow_by(out.size / 4 + line_room, 0) }
    if value_offset == 0 {
      worded = unusual(text[start..end], line, lines.values[row])
      out.grow_to(at + worded.size, 0)
      out[at..at + worded.size].copy_from(worded)
      at += worded.size
      continue
    }

    if not (group.first <= line < group.end) { group = Group.around(line) }
    edit room = out[at..at + line_room]
    room[..16].copy_from(group.label)
    room.store_le64(group.label_size, endings[line - group.base] >> (8 * group.zeros))
    text_at = group.label_size + 6 - group.zeros

    // The value's digits are copied again, without leading zeros and in lower case.
    for part in 0..3 {
      room[text_at..].chunk(part, 16).copy_from(text[start..].chunk(part, 16))
    }

    value_at = text_at + value_offset
    width = ((lines.values[row] | 1).bit_width() + 3) / 4
    digits = text[end - width..end - width + 16]
    var lower = [u8(0); 16]
    for k in 0..16 { lower[k] = digits[k] | 0x20 }
    room[value_at..value_at + 16].copy_from(lower)
    room[value_at + width] = '\n'
    at += value_at + width + 1
  }

  out.truncate(at)
  out
}

// The last four digits of a line's number, and what follows them.
const endings: List<u64> = List.filled_by(10_000, n => "{n.zero_pad(4)}: ".bytes.load_le64_padded())

// Lines whose numbers are as long as each other, and differ only in their last four digits.
data Group {
  first: Int,
  end: Int,
  base: Int,        // The number whose last four digits are 0.
  label: [u8; 16],  // What comes before those digits.
  label_size: Int where 0 <= it <= 16,
  zeros: Int where 0 <= it <= 3,  // How many of them to leave out.
}

fn Group.around(line: Size) -> Group {
  base = line - line % 10_000
  text = if base == 0 { "line " } else { "line {base / 10_000}" }
  digits = min("{line}".size, 4)
  Group {
    first: if base == 0 { 10.pow(digits - 1) } else { base },
    end: base + 10.pow(digits),
    base,
    label: arrays.filled_by(k => text.get(k) else 0),
    label_size: text.size,
    zeros: 4 - digits,
  }
}

fn unusual(text: [u8], line: Int, value: u64) -> List<u8> {
  var out = concat(["line {line}:"])
  for number, word in text[..text.find_or_end('#')].words().list() {
    out.push(' ')
    if number < 3 {
      out.extend(word)
    } else {
      out.extend(Mention { line: 0, value, is_hex: names.is_hex(word) }.text())
    }
  }

  out.push('\n')
  out
}
