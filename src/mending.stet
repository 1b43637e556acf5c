// Confirms that a trace is valid when a replay has doubts about it, but its excerpt has no cycle.
// The lines in doubt are put in an order that the excerpt's graph suggests, and the whole text is
// replayed with them in place. So the verdict is a replay's, and the excerpt isn't trusted.
import ./buffers { Drains, Row, pending }
import ./excerpt { Window }
import ./input { Input, Patch }
import ./judge
import ./lines { Lines }
import ./model { Model, Pairs }
import ./replay { Replay, Replayed }
import ./reshuffle
import ./trace { Mistake, Trace }

// False doesn't mean that it's broken.
pub fn is_valid(excerpt_trace: Trace, input: Input, replayed: Replayed) -> Bool {
  claim if succeeds and result {
    any Replay.finish(_, _) returned again { again.is_valid and again.model == replayed.model }
  }

  // In a replay a load takes effect at its line, so nothing later on its core can pass it.
  keeps = Pairs.of_bits(replayed.model.keeps.bits | Pairs.of([:load_load, :load_store]).bits)
  :valid(order) =
    judge.judge(excerpt_trace.events, Model { ..replayed.model, keeps }) else return false

  windows = excerpt.windows(input, replayed)
  var turns = List.filled(windows.size, List<Row>())
  for id in order {
    line = excerpt_trace.mentions[id].line - 1
    number = windows.partition_point(window => window.to.line <= line)
    turns[number].push(Row(line - windows[number].from.line))
  }

  var patches = List<Patch>()
  for number, window in windows { patches.push(mended(window, turns[number], input, replayed)) }

  // A mistake now means that the file has changed, which the whole graph's read will report.
  again = Replay.new(replayed.model).finish(Input { ..input, patches }) catch Mistake(_) {
    return false
  }

  replayed.baseline.check_pages(again.baseline.pages(), input.source)
  again.is_valid and again.model == replayed.model
}

fn mended(window: Window, turns: [Row], input: Input, replayed: Replayed) -> Patch {
  claim if succeeds { reshuffle.keeps_strands returned true }

  passage = input.read_again(window.from.offset, window.to.offset, replayed.baseline)
  lines = Lines.scan_again(passage)

  // An atomic has to move with its `order` line.
  var first = window.first - window.from.line
  if lines.ops.get(first - 1) == :atomic { first -= 1 }
  rows = in_turn(lines, first, turns)
  if not reshuffle.keeps_strands(rows, lines) { panic("mending would change what the trace says") }

  var text = List<u8>()
  for row in rows {
    text.extend(passage.bytes[lines.starts[row]..lines.starts[row + 1]])
  }

  Patch { offset: window.from.offset, text }
}

// Orders the rows from `first` on so that the accesses that take effect there do so in these turns.
fn in_turn(lines: Lines, first: Size, turns: [Row]) -> List<Row> {
  times = Drains.new(lines).times

  // Each core's rows that have yet to be placed, with the earliest last.
  var waiting = List.filled(lines.core_names.spellings.size + 1, List<Row>())
  for row in reverse first..lines.size() { waiting[lines.cores[row]].push(Row(row)) }

  var rows =
    List.filled_by(first, row => Row(row)) + lines.rows_of(:init).filter(row => row >= first)
  for turn in turns {
    if not (first <= times[turn] < pending) { continue }
    edit own = waiting[lines.cores[turn]]
    while own.last() is some(row) and row <= turn {
      rows.push(row)
      _ = own.pop()
    }

    if lines.ops[turn].stores() { rows.push(times[turn]) }
  }

  var is_placed = List.filled(lines.size(), false)
  for row in rows { is_placed[row] = true }
  for row, placed in is_placed {
    if not placed { rows.push(Row(row)) }
  }

  rows
}
