// Tries the order that a simulator's trace itself suggests, in which each load takes effect at its
// own line and each store at its `order` line. If that explains the run, it's valid, and needs no
// graph. If it fails only here and there, every cycle is near one of those places.
//
// Each block of the text is read and has its store buffers replayed on some core, as if they were
// empty at its start. The blocks are then added in order, which replays their first few lines again
// with the stores that really were buffered, and then replays memory.
//
// The proof that a replay with no doubts is right starts in suggested.stet, with what has to be
// true of that order. buffers.stet and memory.stet prove it of one block, seams.stet and
// joining.stet of a block after the outstanding lines, and stretches.stet of the whole.
import cores
import ./buffers { Drains, Row }
import ./input { Input }
import ./joining { Alone, Joined, Numbers, Outstanding }
import ./lines { Line, Lines }
import ./memory { Memory }
import ./misreads { Matched, Misplaced, Misread }
import ./model { Model }
import ./names { Names }
import ./source { Baseline, Pages }
import ./stretches { Stretch }
import ./style { Style }
import ./suggested
import ./trace
import ./transcript { Version, VersionsByValue, initial }
import ./writes { Print, Writes }

// The trace may have a fault, or isn't of a shape that a replay can judge.
pub data Unsuited {}

// A longer wait for `order` lines means that they aren't being printed as the stores drain.
const max_outstanding = 1 << 14

// The start of a line. Here lines count from 0.
pub data Place { offset: Size = 0, line: Size = 0 }

// The start of one of the lines that begin here, or the end of the last.
pub fn Place.down(self, lines: Lines, row: Int) -> Place {
  Place { offset: Size(@offset + lines.starts[row] - lines.starts[0]), line: Size(@line + row) }
}

pub fn Place.plus(self, further: Place) -> Place {
  Place { offset: @offset + further.offset, line: @line + further.line }
}

// The start of a block, or the end of the last.
pub data Mark {
  start: Place,
  oldest: Place,  // The oldest store that's buffered there, or else the start.
  settled: Size,  // An offset by which all of those stores have drained.
}

pub fn block_of(line: Size, marks: [Mark]) -> Size {
  Size(marks.partition_point(mark => mark.start.line <= line) - 1)
}

// Lines, including both ends, between which the replay's order may be wrong.
pub data Doubt { first: Size, last: Size }

// A load that's out of turn is in doubt from the write that it returned, or until that.
fn Doubt.about(matched: Matched) -> Doubt {
  written = if matched.returned == initial { 0 } else { Size(matched.returned) }
  Doubt { first: min(written, matched.load.line), last: max(written, matched.load.line) }
}

pub type Replay {
  pub readonly model: Model,
  memory: Memory = Memory.new(),
  cores: Names = Names.new(),
  style: Style = Style.new(),
  access_count: Size = 0,
  outstanding: List<Outstanding> = [],
  marks: List<Mark> = [Mark { start: Place {}, oldest: Place {}, settled: 0 }],
  settled_marks: Size = 1,
  writes: List<Writes> = [],
  pub readonly baseline: Baseline = Baseline.new(),
  doubts: List<Doubt> = [],
  misreads: List<Misread> = [],
  initialized: List<u64> = [],  // The addresses that have an `init`.
  is_sound: Bool = true,        // It has had no doubts, and isn't partway through a block.
  // All of the lines so far.
  past: ProofOnly<Stretch> = proof_only(Stretch { lines: [], times: [] }),
  kept: ProofOnly<List<Row>> = proof_only([]),  // The rows of those that are outstanding.
}
  claim if @is_sound {
    suggested.is_sound(@past.lines, @past.times, @model)
      and stretches.is_left_by(@memory, @past)
      and are_held(@outstanding, @kept, @past)
      and @marks.last()?.start.line == @past.lines.size
  }

spec fn are_held(outstanding: [Outstanding], kept: [Row], past: Stretch) -> Bool {
  stretches.are_outstanding(kept, past.lines, past.times)
    and outstanding.size == kept.size
    and every at, held in outstanding {
      held.place.line == kept[at] and held.line == past.lines[kept[at]]
    }
}

pub fn Replay.new(model: Model) -> Replay {
  claim result.model == model

  Replay { model }
}

// Carries on until it has replayed `count` blocks.
pub fn Replay.advance(take self, input: Input, count: Size) -> Replay {
  model = @model
  numbers = List.filled_by(count - @writes.size, i => Size(@writes.size + i))
  cores.fold(
    numbers,
    :in_order,
    self,
    number => Block.new(input.block(number), model),
    (edit replay, take block) => replay.add(block, input),
  )
}

type Block {
  style: Style,
  access_count: Size,
  pages: Pages,
  writes: Writes,
  initialized: List<u64>,
  alone: Alone,
  is_cut: Bool,
}

fn Block.new(take text: input.Block, model: Model) -> Block {
  claim if succeeds {
    any Lines.scan(_) returned scanned {
      scanned is some(lines) and result.alone.traffic.lines == lines.all()
    }
  }

  lines = Lines.scan(text.passage) else fail Unsuited {}

  // A store of 0 is a fault unless its address has an `init`, which a block can't know.
  if lines.stores_zero() { fail Unsuited {} }

  var drains = Drains.new(lines)
  inits = lines.rows_of(:init)
  for row in inits {
    drains.fingerprints.push(buffers.fingerprint(lines.addresses[row], lines.values[row]))
  }

  Block {
    style: lines.style,
    access_count: lines.count(:store) + lines.count(:load) + lines.count(:atomic),
    pages: take text.pages,
    writes: Writes.of(drains.fingerprints),
    initialized: inits.map(row => lines.addresses[row]),
    alone: Alone.new(lines, drains, model),
    is_cut: text.cut_bytes > 0,
  }
}

fn Replay.add(edit self, take block: Block, input: Input) {
  require block.alone.model == @model
  claim @model == old @model

  // What's proved sound is the lines so far, followed by all of this block's.
  claim if succeeds and @is_sound {
    old @is_sound
      and any Replay.join(_, _, _, _) returned joined {
        @past.lines == (old @past).lines + joined.stretch.lines[(old @outstanding).size..]
      }
  }

  spec before = self
  was_sound = replace(edit @is_sound, false)
  @baseline.add(block.pages, input.source)
  start = @marks[@marks.size - 1].start
  joined = @join(take block.alone, start, input)
  end = joined.end
  if end.line > trace.max_lines { fail Unsuited {} }
  if joined.outstanding.size > max_outstanding { fail Unsuited {} }
  for row in joined.doubts {
    @doubts.push(Doubt { first: start.line + row, last: start.line + row })
  }

  forwarded = Set.of(joined.forwards)
  unlike_memory = @memory.replay(joined.traffic) else fail Unsuited {}

  // Only now is each earlier line known to be readable, since memory refuses a repeated `init`.
  if block.is_cut { fail trace.truncated(end.line + 1) }

  out_of_turn = unlike_memory.filter(load => not forwarded.has(load.row))
  for load in out_of_turn {
    @misreads.push(Misread {
      line: start.line + load.row,
      address: load.address,
      value: load.value,
      replaced: if joined.traffic.is_atomic(load.row) { load.held } else { none },
    })
  }

  // If the doubts are everywhere, the graph of the whole trace will be needed anyway.
  if @doubts.size + @misreads.size > 10_000 + end.line / 100 { fail Unsuited {} }

  @style.add(block.style)
  @access_count += block.access_count
  @initialized.extend(block.initialized)
  @writes.push(take block.writes)
  @outstanding = copy joined.outstanding
  oldest = @outstanding.first()?.place else end
  @marks.push(Mark { start: end, oldest, settled: end.offset })
  @settle(oldest.offset, end.offset)
  if not (was_sound and joined.doubts.is_empty() and out_of_turn.is_empty()) { return }

  // Each load was forwarded, or returned what memory held.
  prove every row, line in joined.traffic.lines {
    if line.op.loads() {
      memory.is_skipped(joined.traffic.forwards, row)
        or (any forward in joined.forwards { forward == row })
        or (@memory.knows(line.address)
          and before.memory.comes_to(joined.traffic.lines, row, line.address, line.returned()))
    }
  }

  spec whole = stretches.extended(before.past, before.kept, joined.stretch)
  spec kept = joined.kept.map(row => Row(stretches.place_of(row, before.kept, start.line)))
  proof stretches.extended_continues(before.past, before.kept, joined.stretch)
  proof stretches.stays_sound(
    whole, before.past, before.kept, joined.stretch, joined.traffic.lines, before.memory, @memory,
    @model,
  )
  proof stretches.stay_outstanding(
    whole, before.past, before.kept, joined.stretch, joined.kept, kept,
  )
  (@past, @kept, @is_sound) = (proof_only(whole), proof_only(kept), true)
}

// Notes that the stores before one offset have all drained by another.
fn Replay.settle(edit self, before: Size, by: Size) {
  proved require not @is_sound
  claim identical(self, Replay { ..old self, marks: @marks, settled_marks: @settled_marks })
  claim @marks.size == (old @marks).size
    and every at, mark in @marks { mark.start == (old @marks)[at].start }

  while @settled_marks < @marks.size and @marks[@settled_marks].start.offset <= before {
    @marks[@settled_marks].settled = by
    @settled_marks += 1
  }
}

// Replays the block's lines again after the outstanding ones, for as long as any of those is
// buffered.
fn Replay.join(edit self, take alone: Alone, start: Place, input: Input) -> Joined {
  proved require not @is_sound and alone.model == @model
  claim identical(self, Replay {
    ..old self,
    cores: @cores,
    marks: @marks,
    settled_marks: @settled_marks,
  })

  claim if succeeds {
    any numbers: Numbers { result.follows(@outstanding, start, numbers, @model) }
  }

  claim if succeeds {
    result.traffic.lines == (old alone).traffic.lines
      or any Lines.scan(_) returned again {
        again is some(lines) and result.traffic.lines == lines.all()
      }
  }

  if alone.inherited == @outstanding.count(held => held.line.op.stores()) {
    numbers = Numbers.new(alone.opening.core_names, edit @cores)
    @settle(start.offset, start.down(alone.opening, alone.opening.size()).offset)
    return alone.join(@outstanding, start, numbers, @cores.spellings.size)
  }

  // It's rare for a store to outlast a block, so the block's other lines weren't kept.
  lines = Lines.scan(input.block_again(@writes.size, @baseline)) else fail Unsuited {}
  numbers = Numbers.new(lines.core_names, edit @cores)
  joining.join_whole(@outstanding, lines, start, numbers, @cores.spellings.size, @model)
}

// A trace with no fault in its text, and no load of a value that nobody wrote.
pub type Replayed {
  pub readonly access_count: Size,
  // The order that the trace suggests explains it. If not, there are doubts.
  pub readonly is_valid: Bool,
  pub readonly doubts: List<Doubt>,           // In the order of their first lines.
  pub readonly misplaced: Misplaced? = none,  // The atomic that the cycle has to be about.
  pub readonly has_one_style: Bool,           // Each address is always spelled as it was at first.
  pub readonly marks: List<Mark>,
  pub readonly baseline: Baseline,
  pub readonly writes: List<Writes>,  // For each block. They're dropped if there are no doubts.
  pub readonly model: Model,
  pub readonly lines: ProofOnly<List<Line>>,
}
  // A replay only calls a trace valid if some ordering of all of its lines keeps the promise.
  claim if @is_valid {
    transcript.is_valid(@lines, @model) and @marks.last()?.start.line == @lines.size
  }

// Replays the rest of the trace, and then deals with what only the whole of it can show.
pub fn Replay.finish(take self, input: Input) -> Replayed {
  var whole = @advance(input, input.block_count())
  if whole.marks[whole.marks.size - 1].start.offset != input.size {
    panic("the blocks have each line once")
  }

  if not whole.outstanding.is_empty() { fail Unsuited {} }
  if whole.is_sound {
    proof suggested.sound_is_valid(whole.past.lines, whole.past.times, whole.model)
  }

  is_valid = replace(edit whole.is_sound, false)
  whole.memory = Memory.new()
  var replayed = Replayed {
    access_count: whole.access_count,
    is_valid,
    doubts: take whole.doubts,
    has_one_style: whole.style.is_uniform(),
    marks: take whole.marks,
    baseline: take whole.baseline,
    writes: take whole.writes,
    model: whole.model,
    lines: proof_only(whole.past.lines),
  }

  written = replayed.unique_versions(whole.misreads, input)
  matched = misreads.match_writes(whole.misreads, written, whole.initialized) else fail Unsuited {}
  replayed.misplaced = misreads.first_misplaced(matched)
  replayed.doubts.extend(matched.map(load => Doubt.about(load)))
  replayed.doubts.sort_by_int(doubt => doubt.first)
  if replayed.doubts.is_empty() { replayed.writes = [] }
  replayed
}

// Checks that each of the trace's values is written just once. The same pass finds the versions of
// those that these loads returned, if a line gives them.
fn Replayed.unique_versions(self, loads: [Misread], input: Input) -> VersionsByValue {
  suspects = writes.suspects(@writes, loads.map(load => writes.print_of(load.address, load.value)))
  var versions = VersionsByValue()
  for write in @writes_among(suspects.blocks, suspects.prints, input) {
    if versions.has((write.address, write.value)) { fail Unsuited {} }
    versions[(write.address, write.value)] = write.version
  }

  versions
}

pub fn Replayed.scan_block(self, number: Size, input: Input) -> Lines {
  (start, end) = (@marks[number].start, @marks[number + 1].start)
  Lines.scan_again(input.read_again(start.offset, end.offset, @baseline))
}

// What an `order` line says, or else an `init`.
pub data Write { address: u64, value: u64, version: Version }

// Reads some blocks again for their writes that have any of these prints.
pub fn Replayed.writes_among(
  self,
  blocks: [Size],
  prints: Set<Print>,
  input: Input,
) -> List<Write> {
  found = cores.map(blocks, number => {
    lines = @scan_block(number, input)
    (lines.rows_of(:drain) + lines.rows_of(:init))
      .filter(row => prints.has(writes.print_of(lines.addresses[row], lines.values[row])))
      .map(row => Write {
        address: lines.addresses[row],
        value: lines.values[row],
        version: if lines.ops[row] is :drain { @marks[number].start.line + row } else { initial },
      })
  })

  found.flatten()
}

// The value has to have been stored.
pub fn Replayed.version_of(self, address: u64, value: u64, input: Input) -> Version {
  prints = Set.of([writes.print_of(address, value)])
  @writes_among(writes.blocks_with(@writes, prints), prints, input)
      .first_where(write => write.address == address and write.value == value)?.version
    else panic("a stored value has an order line")
}
