// Tries the order that a simulator's trace itself suggests, in which each load takes effect at its
// own line and each store at its `order` line. If that explains the run, it's valid, and needs no
// graph. If it fails only here and there, every cycle is near one of those places.
//
// Each block of the text is read and has its store buffers replayed on some core, as if they were
// empty at its start. The blocks are then added in order, which replays their first few lines again
// with the stores that really were buffered, and then replays memory.
import cores
import ./buffers { Drains, Findings, Row }
import ./input { Input }
import ./lines { Line, Lines }
import ./memory { Memory }
import ./model { Model }
import ./names { Names }
import ./style { Style }
import ./trace
import ./writes { Print, Writes }

// The trace may have a fault, or isn't of a shape that a replay can judge.
pub data Unsuited {}

// A longer wait for `order` lines means that they aren't being printed as the stores drain.
const max_outstanding = 1 << 14

// The start of a line. Here lines count from 0.
pub data Place { offset: Size = 0, line: Size = 0 }

// The start of one of the lines that begin here, or the end of the last.
pub fn Place.down(self, lines: Lines, row: Int) -> Place {
  Place { offset: Size(@offset + lines.starts[row] - lines.starts[0]), line: Size(@line + row) }
}

// The start of a block, or the end of the last.
pub data Mark {
  start: Place,
  oldest: Place,  // The oldest store that's buffered there, or else the start.
  settled: Size,  // An offset by which all of those stores have drained.
}

// Lines, including both ends, between which the replay's order may be wrong.
pub data Doubt { first: Size, last: Size }

// A value that was loaded or written.
data Sighting { line: Size, address: u64, value: u64 }

pub type Replay {
  model: Model,
  memory: Memory = Memory.new(),
  cores: Names = Names.new(),
  style: Style = Style.new(),
  access_count: Size = 0,

  // The buffered stores and the fences after them, with the cores' numbers in the whole trace.
  outstanding: Lines = Lines {},
  outstanding_places: List<Place> = [],

  marks: List<Mark> = [Mark { start: Place {}, oldest: Place {}, settled: 0 }],
  settled_marks: Size = 1,
  writes: List<Writes> = [],
  checksums: List<u64> = [],
  doubts: List<Doubt> = [],
  misreads: List<Sighting> = [],  // Loads of neither what memory held nor a buffered store.
}

pub fn Replay.new(model: Model) -> Replay { Replay { model } }

// Carries on until it has replayed `count` blocks.
pub fn Replay.advance(take self, input: Input, count: Size) -> Replay {
  model = @model
  numbers = List.filled_by(count - @writes.size, i => Size(@writes.size + i))
  cores.fold(
    numbers,
    :in_order,
    self,
    number => Block.new(input.block(number), model),
    (edit replay, take block) => replay.add(block),
  )
}

// What a block says by itself.
type Block {
  lines: Lines,
  checksums: List<u64>,
  writes: Writes,
  access_count: Size,
  inherited: List<Row>,  // The rows that drain stores of earlier blocks.
  outstanding: List<Row>,
  findings: Findings,
}

fn Block.new(take text: input.Block, model: Model) -> Block {
  lines = Lines.scan(text.passage) else fail Unsuited {}
  var drains = Drains.new(lines)
  for row in lines.rows_of(:init) {
    drains.fingerprints.push(buffers.fingerprint(lines.addresses[row], lines.values[row]))
  }

  // A store of 0 is a fault unless its address has an `init`, which a block can't know.
  if lines.stores_zero() { fail Unsuited {} }

  Block {
    checksums: take text.checksums,
    writes: Writes.of(drains.fingerprints),
    access_count: lines.count(:store) + lines.count(:load),
    outstanding: drains.outstanding(lines),
    findings: buffers.check(lines, drains.times, lines.core_names.spellings.size, model),
    inherited: take drains.unmatched,
    lines,
  }
}

fn Replay.add(edit self, take block: Block) {
  start = @marks[@marks.size - 1].start
  end = start.down(block.lines, block.lines.size())
  if end.line > trace.max_lines { fail Unsuited {} }

  @follow_buffers(edit block, start)
  for row in block.findings.doubts {
    @doubts.push(Doubt { first: start.line + row, last: start.line + row })
  }

  for forward in block.findings.forwards { block.lines.ops[forward.load] = :blank }
  for row in (@memory.replay(block.lines) else fail Unsuited {}) {
    (address, value) = (block.lines.addresses[row], block.lines.values[row])
    @misreads.push(Sighting { line: start.line + row, address, value })
  }

  // If the doubts are everywhere, the graph of the whole trace will be needed anyway.
  if @doubts.size + @misreads.size > 10_000 + end.line / 100 { fail Unsuited {} }

  @style.add(block.lines.style)
  @access_count += block.access_count
  @checksums.extend(block.checksums)
  @writes.push(take block.writes)
  oldest = @outstanding_places.first() else end
  @marks.push(Mark { start: end, oldest, settled: end.offset })
  @settle(oldest.offset, end.offset)
}

// Notes that the stores before one offset have all drained by another.
fn Replay.settle(edit self, before: Size, by: Size) {
  while @settled_marks < @marks.size and @marks[@settled_marks].start.offset <= before {
    @marks[@settled_marks].settled = by
    @settled_marks += 1
  }
}

// Replays the block's first rows again after the outstanding ones, for as long as any of those is
// buffered. It adds what that shows to the block's findings, and keeps what's outstanding after it.
fn Replay.follow_buffers(edit self, edit block: Block, start: Place) {
  core_numbers = @number_cores(block.lines.core_names)
  var joined = replace(edit @outstanding, Lines {})
  earlier_places = @outstanding_places.take()
  earlier = earlier_places.size
  all_drain = block.inherited.size == joined.count(:store)
  again = if all_drain {
    block.inherited.last().map(row => Int(row) + 1) else 0
  } else {
    block.lines.size()
  }

  for row in 0..again { joined.push(renumbered(block.lines.row(row), core_numbers)) }

  drains = Drains.new(joined)
  if not drains.unmatched.is_empty() { fail Unsuited {} }
  findings = buffers.check(joined, drains.times, @cores.spellings.size, @model)
  for row in findings.doubts { block.findings.doubts.push(Row(row - earlier)) }
  for forward in findings.forwards { block.lines.ops[forward.load - earlier] = :blank }

  if all_drain {
    @settle(start.offset, start.down(block.lines, again).offset)
    for row in block.outstanding {
      @outstanding.push(renumbered(block.lines.row(row), core_numbers))
      @outstanding_places.push(start.down(block.lines, row))
    }
  } else {
    for row in drains.outstanding(joined) {
      @outstanding.push(joined.row(row))
      @outstanding_places.push(earlier_places.get(row) else start.down(block.lines, row - earlier))
    }
  }

  if @outstanding_places.size > max_outstanding { fail Unsuited {} }
}

// Returns the whole trace's number for each of a block's cores.
fn Replay.number_cores(edit self, names: Names) -> List<u16> {
  var numbers: List<u16> = [0]
  for spelling in names.spellings {
    numbers.push(lines.number_core(edit @cores, spelling) else fail Unsuited {})
  }

  numbers
}

fn renumbered(line: Line, core_numbers: [u16]) -> Line {
  Line { ..line, core: core_numbers[line.core] }
}

// A trace with no fault in its text, and no load of a value that nobody wrote.
pub data Replayed {
  access_count: Size,
  doubts: List<Doubt>,  // In the order of their first lines. With none, the run is valid.
  has_one_style: Bool,  // Each address is always spelled as it was at first.
  marks: List<Mark>,
  checksums: List<u64>,
}

// Replays the rest of the trace, and checks that each value is written just once.
pub fn Replay.finish(take self, input: Input) -> Replayed {
  whole = @advance(input, input.block_count())
  if not whole.outstanding_places.is_empty() { fail Unsuited {} }

  wanted = whole.misreads.map(load => writes.print_of(load.address, load.value))
  suspects = writes.suspects(whole.writes, wanted)
  (marks, checksums) = (whole.marks[..], whole.checksums[..])
  found = cores.map(suspects.blocks, number => {
    (start, end) = (marks[number].start, marks[number + 1].start)
    writes_among(input.read_again(start.offset, end.offset, checksums), start, suspects.prints)
  })

  var written_at = Map<(u64, u64), Size>()
  for write in found.flatten() {
    if written_at.has((write.address, write.value)) { fail Unsuited {} }
    written_at[(write.address, write.value)] = write.line
  }

  // A load that's out of turn is in doubt from the write that it returned, or until that.
  var doubts = take whole.doubts
  for load in whole.misreads {
    line = written_at.get((load.address, load.value)) else fail Unsuited {}
    doubts.push(Doubt { first: min(line, load.line), last: max(line, load.line) })
  }

  doubts.sort_by_int(doubt => doubt.first)
  Replayed {
    access_count: whole.access_count,
    doubts,
    has_one_style: whole.style.is_uniform(),
    marks: take whole.marks,
    checksums: take whole.checksums,
  }
}

fn writes_among(passage: lines.Passage, start: Place, prints: Set<Print>) -> List<Sighting> {
  lines = Lines.scan_again(passage)
  (lines.rows_of(:drain) + lines.rows_of(:init))
    .map(row => Sighting {
      line: start.line + row,
      address: lines.addresses[row],
      value: lines.values[row],
    })
    .filter(write => prints.has(writes.print_of(write.address, write.value)))
}
