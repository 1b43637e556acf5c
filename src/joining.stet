// Joins a block to the lines before it. A block's store buffers are replayed on some core, as if
// they were empty at its start. Later its first few lines are replayed again, with the stores that
// really were buffered.
import ./buffers { Drains, Forward, Row, pending }
import ./lines { Line, Lines }
import ./memory { Traffic }
import ./model { Model }
import ./names { Names }
import ./replay { Place, Unsuited }
import ./seams
import ./stretches { Stretch, are_outstanding }
import ./suggested { are_prompt, drains_have_stores, is_forwarded, is_orderly, is_paired }

// A store that's buffered, or a later fence of its core.
pub data Outstanding { line: Line, place: Place }

// What a block says by itself. Its places count from its start.
pub type Alone {
  pub readonly traffic: Traffic,
  pub readonly end: Place,
  pub readonly inherited: Size,  // How many stores of earlier blocks it drains.
  pub readonly opening: Lines,   // Its lines as far as the last of those drains.
  opening_times: List<Row>,
  doubts: List<Row>,
  outstanding: List<Outstanding>,
  pub readonly model: Model,
  times: ProofOnly<List<Row>>,
  kept: ProofOnly<List<Row>>,
}
  claim is_paired(@traffic.lines, @times) and @end.line == @traffic.lines.size
  claim are_prompt(@traffic.lines, @times)
  claim if @doubts.is_empty() { is_orderly(@traffic.lines, @times, @model) }
  claim buffers.are_forwarded(@traffic.forwards, @traffic.lines, @times)
  claim every line in @traffic.lines { line.core <= @opening.core_names.spellings.size }
  claim @opening.all().is_prefix_of(@traffic.lines)
    and @opening_times == @times[..@opening.ops.size]
  claim every row, line in @traffic.lines {
    if line.op is :drain and row >= @opening.ops.size { @times[row] != row }
  }
  claim are_outstanding(@kept, @traffic.lines, @times) and @outstanding.size == @kept.size
  claim every at, held in @outstanding {
    held.place.line == @kept[at] and held.line == @traffic.lines[@kept[at]]
  }

pub fn Alone.new(lines: Lines, drains: Drains, model: Model) -> Alone {
  proved require drains.are_of(lines.all())
  claim if succeeds {
    result.traffic.lines == lines.all() and result.model == model
  }

  if not lines.has_named_cores() { panic("each core has a name") }
  if not drains.are_prompt(lines) { fail Unsuited {} }
  findings = buffers.check(lines, drains.times, lines.core_names.spellings.size, model)
  opening_size = drains.unmatched.max().map(row => Size(row) + 1) else 0
  kept = drains.outstanding(lines)
  Alone {
    traffic: Traffic.of(lines, findings.forwards) else fail Unsuited {},
    end: Place {}.down(lines, lines.size()),
    inherited: drains.unmatched.size,
    opening: lines.first_rows(opening_size),
    opening_times: copy drains.times[..opening_size],
    doubts: findings.doubts,
    outstanding: kept.map(row => Outstanding {
      line: lines.row(row),
      place: Place {}.down(lines, row),
    }),
    model,
    times: proof_only(drains.times),
    kept: proof_only(kept),
  }
}

// The whole trace's number for each of a block's cores.
pub type Numbers { by_core: List<u16> }
  claim every b in 0..@by_core.size {
    every a in 0..b { @by_core[a] != @by_core[b] }
  }

pub fn Numbers.new(names: Names, edit cores: Names) -> Numbers {
  claim if succeeds { result.count() == names.spellings.size }

  var by_core: List<u16> = [0], used = Set<u16>.of([0])
  for at, spelling in names.spellings {
    invariant by_core.size == at + 1 and every number in by_core { used.has(number) }

    number = lines.number_core(edit cores, spelling) else fail Unsuited {}
    if used.has(number) { panic("a block has one number for each core") }
    used.add(number)
    by_core.push(number)
  }

  Numbers { by_core }
}

pub spec fn Numbers.count(self) -> Int { @by_core.size - 1 }

fn Numbers.renumber(self, line: Line) -> Line { Line { ..line, core: @by_core[line.core] } }

// Whether some lines end with a block's, in the whole trace's numbers.
pub spec fn Numbers.append(self, lines: [Line], start: Int, block: [Line]) -> Bool {
  start >= 0 and lines.size == start + block.size and every row in start..lines.size {
    block[row - start].core < @by_core.size
      and lines[row] == Line { ..block[row - start], core: @by_core[block[row - start].core] }
  }
}

// What a block says after the outstanding lines. Its rows leave those out, but its proof's have
// them.
pub data Joined {
  traffic: Traffic,
  doubts: List<Row>,
  forwards: List<Row>,  // Loads that were forwarded, though they may be in the traffic.
  outstanding: List<Outstanding>,
  end: Place,
  stretch: ProofOnly<Stretch>,
  kept: ProofOnly<List<Row>>,
}

pub spec fn Joined.follows(
  self,
  earlier: [Outstanding],
  start: Place,
  numbers: Numbers,
  model: Model,
) -> Bool {
  (lines, times) = (@stretch.lines, @stretch.times)
  numbers.append(lines, earlier.size, @traffic.lines)
    and (every row, held in earlier { lines[row] == held.line })
    and @end.line == start.line + @traffic.lines.size
    and is_paired(lines, times)
    and drains_have_stores(lines, times)
    and are_prompt(lines, times)
    and (not @doubts.is_empty() or is_orderly(lines, times, model))
    and (every row in @forwards { is_forwarded(lines, times, earlier.size + row) })
    and (every forward in @traffic.forwards {
      is_forwarded(lines, times, earlier.size + forward.load)
    })
    and are_outstanding(@kept, lines, times)
    and @outstanding.size == @kept.size
    and every at, held in @outstanding {
      row = @kept[at]
      held.line == lines[row]
        and held.place.line
          == if row < earlier.size {
            earlier[row].place.line
          } else {
            start.line + row - earlier.size
          }
    }
}

fn join(earlier: [Outstanding], lines: Lines, numbers: Numbers) -> Lines {
  claim numbers.append(result.all(), earlier.size, lines.all())
  claim every row, held in earlier { result.all()[row] == held.line }

  var joined = Lines {}
  joined.reserve(earlier.size + lines.size())
  for at, held in earlier {
    invariant joined.is_even() and joined.ops.size == at
    invariant every row in 0..at { joined.all()[row] == earlier[row].line }

    joined.push(held.line)
  }

  for at in 0..lines.size() {
    invariant joined.is_even() and numbers.append(joined.all(), earlier.size, lines.all()[..at])

    joined.push(numbers.renumber(lines.row(at)))
  }

  joined
}

// Replays all of a block's lines after the outstanding ones.
pub fn join_whole(
  earlier: [Outstanding],
  lines: Lines,
  start: Place,
  numbers: Numbers,
  core_count: Size,
  model: Model,
) -> Joined {
  claim if succeeds {
    result.follows(earlier, start, numbers, model) and result.traffic.lines == lines.all()
  }

  joined = join(earlier, lines, numbers)
  drains = Drains.new(joined)
  if not drains.unmatched.is_empty() or not drains.are_prompt(joined) { fail Unsuited {} }
  findings = buffers.check(joined, drains.times, core_count, model)
  forwards =
    findings.forwards.map(forward => Forward { ..forward, load: Row(forward.load - earlier.size) })
  kept = drains.outstanding(joined)
  Joined {
    traffic: Traffic.of(lines, forwards) else fail Unsuited {},
    doubts: findings.doubts.map(row => Row(row - earlier.size)),
    forwards: [],
    outstanding: kept.map(row => Outstanding {
      line: joined.row(row),
      place: earlier.get(row)?.place else start.down(lines, row - earlier.size),
    }),
    end: start.down(lines, lines.size()),
    stretch: proof_only(Stretch { lines: joined.all(), times: drains.times }),
    kept: proof_only(kept),
  }
}

// Replays just a block's opening after the outstanding lines. All of their stores have to drain
// there.
pub fn Alone.join(
  take self,
  earlier: [Outstanding],
  start: Place,
  numbers: Numbers,
  core_count: Size,
) -> Joined {
  require earlier.size + @end.line < pending
  proved require numbers.count() == @opening.core_names.spellings.size
  claim if succeeds {
    result.follows(earlier, start, numbers, (old self).model)
      and result.traffic.lines == (old self).traffic.lines
  }

  joined = join(earlier, @opening, numbers)
  drains = Drains.new(joined)
  if not drains.unmatched.is_empty()
      or not drains.are_prompt(joined)
      or not seams.agree(joined, drains.times, @opening_times) {
    fail Unsuited {}
  }

  findings = buffers.check(joined, drains.times, core_count, @model)

  spec opening = Stretch { lines: joined.all(), times: drains.times }
  spec block = Stretch { lines: @traffic.lines, times: @times }
  spec lines = earlier.map(held => held.line)
    + @traffic.lines.map(line => Line { ..line, core: numbers.by_core.get(line.core) else 0 })
  spec whole = Stretch { lines, times: seams.times_across(opening, block, earlier.size) }
  proof seams.stays_paired(whole, opening, block, earlier.size)
  proof seams.stays_orderly(whole, opening, block, earlier.size, @model)
  prove every forward in findings.forwards { is_forwarded(lines, whole.times, forward.load) } by {
    seams.opening_stands(whole, opening, block, earlier.size, @model, forward.load)
  }

  prove every forward in @traffic.forwards {
    is_forwarded(lines, whole.times, earlier.size + forward.load)
  } by {
    seams.block_stands(whole, opening, block, earlier.size, @model, earlier.size + forward.load)
  }

  spec kept = @kept.map(row => seams.moved(row, earlier.size))
  proof seams.stay_outstanding(whole, opening, block, earlier.size, @kept, kept)

  Alone { traffic, end, doubts, outstanding, .. } = take self
  Joined {
    traffic,
    doubts: doubts + findings.doubts.map(row => Row(row - earlier.size)),
    forwards: findings.forwards.map(forward => Row(forward.load - earlier.size)),
    outstanding: outstanding.map(held => Outstanding {
      line: numbers.renumber(held.line),
      place: start.plus(held.place),
    }),
    end: start.plus(end),
    stretch: proof_only(whole),
    kept: proof_only(kept),
  }
}
