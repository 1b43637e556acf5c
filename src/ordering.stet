// Prints the ordering of a trace that a replay has no doubts about. The text is read again in
// pieces, which are sorted and worded on all cores, and written in turn.
import cores
import io
import ./buffers { Row }
import ./input { Input }
import ./lines { Lines, Passage }
import ./model { Model }
import ./names
import ./replay { Mark, Replayed, Unsuited }
import ./sort
import ./trace { Mention }

// Some blocks, which are read from their oldest buffered store until their own have drained.
pub data Piece { first: Mark, after: Mark }

// Each piece is long enough that no other reaches across it, so no line is read more than three
// times. Several are in memory at once, so if one is much of a large trace, its graph would take
// less.
pub fn plan(marks: [Mark], trace_bytes: Size) -> List<Piece> {
  max_bytes = min(trace_bytes / 16 + (1 << 23), lines.max_passage_bytes)
  var pieces = List<Piece>(), first = marks[0]
  for number in 1..marks.size {
    after = marks[number]
    is_apart = after.start.offset >= first.settled and after.oldest.offset >= first.start.offset
    if not is_apart { continue }
    if after.settled - first.oldest.offset > max_bytes { fail Unsuited {} }
    pieces.push(Piece { first, after })
    first = after
  }

  pieces
}

pub fn print(pieces: [Piece], input: Input, replayed: Replayed, model: Model) {
  baseline = replayed.baseline
  printed_count = cores.fold(
    pieces,
    :in_order,
    0,
    piece => ordering_of(
      piece,
      input.read_again(piece.first.oldest.offset, piece.after.settled, baseline),
      model,
    ),
    (edit total, take printout) => {
      io.with_stdout(write => write(printout.text))
      total += printout.access_count
    },
  )

  // Each piece works out for itself which of its accesses the one before has brought forward.
  if printed_count != replayed.access_count { panic("the pieces have each access once") }
}

data Printout { text: List<u8>, access_count: Size }

fn ordering_of(piece: Piece, passage: Passage, model: Model) -> Printout {
  lines = Lines.scan_after_blank(passage)

  // After the blank row, a row's number plus this is its line's, counting from 1.
  skipped = piece.first.oldest.line
  (from, to) =
    (Size(piece.first.start.line - skipped + 1), Size(piece.after.start.line - skipped + 1))
  rows = sort.order(lines, from, to, model)
  Printout { text: worded(rows, lines, passage.bytes, skipped), access_count: rows.size }
}

// The most that a usual line takes, with all that its copies may write beyond it.
const line_room = 96

// Words the rows as report.stet does.
fn worded(rows: [Row], lines: Lines, text: [u8], skipped: Size) -> List<u8> {
  average = (lines.starts[lines.size()] - lines.starts[0]) / lines.size()
  var out = List.filled(rows.size * (average + 16), u8(0)), done: Size = 0, size: Size = 0
  var group = Group.around(0), words = List<u8>()
  loop {
    (done, size) = add_usual(rows, done, lines, text, skipped, group, edit out, size)
    row = rows.get(done) else break
    line = skipped + row
    if size + line_room > out.size {
      out.grow_by(out.size / 8 + line_room, 0)
    } else if lines.value_offsets[row] != 0 {
      group = Group.around(line)
    } else {
      word_unusual(edit words, text[lines.starts[row]..lines.starts[row + 1]], line, lines, row)
      out.grow_to(size + words.size, 0)
      out[size..size + words.size].copy_from(words)
      (done, size) = (done + 1, size + words.size)
    }
  }

  out.truncate(size)
  out
}

// Adds rows while they're usual lines of one group and there's room, in copies of fixed sizes.
// Returns how many rows are done, and how many bytes they take.
simd fn add_usual(
  rows: [Row],
  from: Size,
  lines: Lines,
  text: [u8],
  skipped: Size,
  group: Group,
  edit out: [u8],
  start_size: Size,
) -> (Size, Size) {
  count = lines.size()
  (offsets, values, starts) =
    (lines.value_offsets[..count], lines.values[..count], lines.starts[..=count])
  group_endings = endings[group.first - group.base..group.end - group.base]
  (label, label_size, zeros) = (group.label, group.label_size, group.zeros)
  text_at = label_size + 6 - zeros
  var size = start_size
  for done in from..rows.size {
    row = Int(rows[done])
    (offset, position) = (offsets[row], skipped + row - group.first)
    if not (1 <= offset <= 35
        and 0 <= position < group_endings.size
        and size <= out.size - line_room) {
      return (done, size)
    }

    edit room = out[size..size + line_room]
    source = text[starts[row]..starts[row] + 64]
    room[..16].copy_from(label)
    room.store_le64(label_size, group_endings[position] >> (8 * zeros))
    for part in 0..3 {
      room[text_at..].chunk(part, 16).copy_from(source.chunk(part, 16))
    }

    // The value's digits are copied again, without leading zeros and in lower case.
    width = ((values[row] | 1).bit_width() + 3) / 4
    digits = text[Int(starts[row + 1]) - 1 - width..][..16]
    var lower = [u8(0); 16]
    for k in 0..16 { lower[k] = digits[k] | 0x20 }
    value_at = text_at + offset
    room[value_at..value_at + 16].copy_from(lower)
    room[value_at + width] = '\n'
    size += value_at + width + 1
  }

  (rows.size, size)
}

// The last four digits of a line's number, and what follows them.
const endings: List<u64> = List.filled_by(10_000, n => "{n.zero_pad(4)}: ".bytes.load_le64_padded())

// Lines whose numbers are as long as each other, and differ only in their last four digits.
data Group {
  first: Int,
  end: Int,
  base: Int,        // The number whose last four digits are 0.
  label: [u8; 16],  // What comes before those digits.
  label_size: Int where 0 <= it <= 16,
  zeros: Int where 0 <= it <= 3,  // How many of them to leave out.
}

fn Group.around(line: Size) -> Group {
  base = line - line % 10_000
  text = if base == 0 { "line " } else { "line {base / 10_000}" }
  var label = [u8(0); 16]
  label[..text.size].copy_from(text)
  digits = min("{line}".size, 4)
  Group {
    first: if base == 0 { 10.pow(digits - 1) } else { base },
    end: base + 10.pow(digits),
    base,
    label,
    label_size: text.size,
    zeros: 4 - digits,
  }
}

fn word_unusual(edit out: List<u8>, text: [u8], line: Int, lines: Lines, row: Row) {
  out.clear()
  out.extend("line ")
  out.extend_number(line, 10)
  out.push(':')
  var count = 0
  for word in trace.without_comment(text).words() {
    out.push(' ')
    count += 1

    // A decimal value with no leading zero is already as it should be.
    if count < 4 or word[0] != '0' {
      out.extend(word)
    } else {
      value = if count == 4 { lines.row(row).returned() } else { lines.values[row] }
      out.extend(Mention { line: 0, value, is_hex: names.is_hex(word) }.text())
    }
  }

  out.push('\n')
}
