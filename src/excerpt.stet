// Cuts out the parts of a trace that a replay has doubts about, for the graph to judge.
//
// Nearly all of the graph's edges go forward in the replay's order. One that goes back begins no
// earlier than a doubt does, and ends by the time that the stores from before the doubt's last line
// have drained. A cycle has to go back as far as it goes forward, so it lies within such spans that
// overlap. The excerpt has all of the accesses in them, so it has the same tangles as the whole.
//
// A misplaced atomic's cycle needs no such span, however old the value that it returned.
//
// That's only tested, so no verdict rests on it. quoting.stet checks an excerpt's cycle, and
// mending.stet confirms that a trace is valid if its excerpt has none.
import cores
import ./buffers { Drains }
import ./input { Input }
import ./lines { Lines, Passage }
import ./misreads { Misplaced }
import ./replay { Place, Replayed, Unsuited, block_of }
import ./trace { Trace }
import ./transcript { Version }

// Lines that have all of the accesses that take effect from the line `first` until `to`.
pub data Window { from: Place, first: Size, to: Place }

// Beyond half of a trace of any size, it's better to graph the whole.
const always_worthwhile = 1 << 20

// Returns a trace whose events have their versions, and their lines in the whole.
pub fn around_doubts(input: Input, replayed: Replayed) -> Trace {
  if replayed.misplaced is some(update) { return around_misplaced(update, input, replayed) }

  all = windows(input, replayed)
  size = all.sum(window => window.to.offset - window.from.offset)
  if size > min(input.size / 2 + always_worthwhile, lines.max_passage_bytes) { fail Unsuited {} }

  var excerpt = Excerpt {}
  for window in all {
    excerpt.add(input.read_again(window.from.offset, window.to.offset, replayed.baseline), window)
  }

  excerpt.trace
}

// Returns just the accesses that `search.misplaced_cycle` would find in the whole.
fn around_misplaced(update: Misplaced, input: Input, replayed: Replayed) -> Trace {
  versions = versions_in_cycle(update, input, replayed)
  stores = versions.map(version => store_of(Size(version), input, replayed))
  var excerpt = Trace {}
  for store in stores.sorted_by(store => store.line) {
    version = renumbered(store.drain, versions)

    // If the other access is an atomic too, the cycle isn't about what that returned.
    old_version = if store.drain == update.stored {
      renumbered(update.returned, versions)
    } else {
      version - 1
    }

    excerpt.add_line_at(trace.LineNumber(store.line + 1), store.text, version, old_version)
  }

  excerpt
}

// The versions that the accesses in a misplaced atomic's cycle store.
fn versions_in_cycle(update: Misplaced, input: Input, replayed: Replayed) -> List<Version> {
  if update.returned == update.stored { return [update.stored] }
  if update.returned > update.stored { return [update.stored, update.returned] }
  [replayed.version_of(update.address, update.replaced, input), update.stored]
}

// A version of the whole trace, as an excerpt that stores only these would number it.
fn renumbered(version: Version, stored: [Version]) -> u32 {
  u32(stored.count(other => other <= version))
}

data Store { line: Size, drain: Size, text: List<u8> }

// Reads the store or the atomic that an `order` line drains.
fn store_of(drain: Size, input: Input, replayed: Replayed) -> Store {
  block = block_of(drain, replayed.marks)
  (from, to) = (replayed.marks[block].oldest, replayed.marks[block + 1].start)
  if to.offset - from.offset > lines.max_passage_bytes { fail Unsuited {} }
  passage = input.read_again(from.offset, to.offset, replayed.baseline)
  rows = Lines.scan_again(passage)
  row = Drains.new(rows).times[drain - from.line]
  Store {
    line: from.line + row,
    drain,
    text: copy passage.bytes[rows.starts[row]..rows.starts[row + 1]],
  }
}

// They're in order, and don't overlap.
pub fn windows(input: Input, replayed: Replayed) -> List<Window> {
  merged(find_windows(input, replayed))
}

// Where the oldest store is that's buffered at a line, and where all of those up to it have
// drained.
data Reach { line: Size, back: Place, on: Place }

// Returns a window for each doubt. Each block that has an end of one is read again, along with the
// stores and drains that its own are paired with.
fn find_windows(input: Input, replayed: Replayed) -> List<Window> {
  var ends = replayed.doubts.flat_map(doubt => [doubt.first, doubt.last])
  ends.sort()
  ends.dedup()
  marks = replayed.marks[..]
  regions = ends.chunks_by(line => block_of(line, marks)).map(group => {
    block = block_of(group[0], marks)
    Region { from: marks[block].oldest, to: marks[block + 1].settled, lines: copy group }
  })

  // A store that stays buffered for most of the trace would have that read over and over.
  sizes = regions.map(region => region.to - region.from.offset)
  if sizes.sum() > 8 * input.size + always_worthwhile
      or sizes.any(size => size > lines.max_passage_bytes) {
    fail Unsuited {}
  }

  found = cores.map(regions, region => {
    reaches(region, input.read_again(region.from.offset, region.to, replayed.baseline))
  })

  by_line = Map.of(found.flatten(), reach => (reach.line, reach))
  replayed.doubts.map(doubt => Window {
    from: by_line[doubt.first].back,
    first: doubt.first,
    to: by_line[doubt.last].on,
  })
}

data Region { from: Place, to: Size, lines: List<Size> }

fn reaches(region: Region, passage: Passage) -> List<Reach> {
  lines = Lines.scan_again(passage)
  (stores, times) = (lines.store_rows(), Drains.new(lines).times)

  // For each store, when it and all of those before it have drained.
  var cleared = stores.map(store => times[store])
  for number in 1..cleared.size { cleared[number] = max(cleared[number], cleared[number - 1]) }

  region.lines.map(line => {
    row = line - region.from.line
    earlier = stores.partition_point(store => store <= row)
    oldest = cleared[..earlier].partition_point(time => time < row)
    (back, on) = if oldest < earlier {
      (Int(stores[oldest]), Int(cleared[earlier - 1]))
    } else {
      (row, row)
    }

    Reach { line, back: region.from.down(lines, back), on: region.from.down(lines, on + 1) }
  })
}

// The windows are in the order of their first lines.
fn merged(spans: [Window]) -> List<Window> {
  var apart = List<Window>()
  for window in spans {
    if edit apart.last() is some(last) and window.from.line < last.to.line {
      if window.to.line > last.to.line { last.to = window.to }
    } else {
      apart.push(window)
    }
  }

  apart
}

// The versions count only the excerpt's own stores, but are in the same order as in the whole.
type Excerpt { trace: Trace = Trace {}, newest: Map<u64, u32> = Map() }

fn Excerpt.add(edit self, passage: Passage, window: Window) {
  lines = Lines.scan_again(passage)
  (stores, times) = (lines.store_rows(), Drains.new(lines).times)
  first = window.first - window.from.line

  // Stores that outlast the window can't be in a cycle, and are left in the order of their lines.
  // `at_first` has what an address held as the doubt began, if the window changes that.
  var versions = Map<(u64, u64), u32>(), at_first = Map<u64, u32>()
  for store in stores.sorted_by(store => times[store]) {
    address = lines.addresses[store]
    edit newest = @newest.get_or_insert(address, 0)
    if times[store] >= first { _ = at_first.get_or_insert(address, newest) }
    newest += 1
    versions[(address, lines.values[store])] = newest
  }

  for row, op in lines.ops {
    if op is :drain | :init | :blank or (op is :load and row < first) { continue }
    number = trace.LineNumber(window.from.line + row + 1)
    text = passage.bytes[lines.starts[row]..lines.starts[row + 1]]
    if op is :fence {
      @trace.add_line_at(number, text)
      continue
    }

    address = lines.addresses[row]
    version = versions.get((address, lines.values[row]))
      else at_first.get(address)
      else @newest.get(address)
      else 0

    // The replay found that each atomic returned the value just before its own.
    @trace.add_line_at(number, text, version, if op is :atomic { version - 1 } else { 0 })
  }
}
