// Replays the cores' store buffers over some lines. Each load takes effect at its own line and each
// store at its `order` line, and this finds where that would break a core's promise.
import hint
import ./lines { Lines, Op }
import ./model { Model, Pairs }

pub type Row = u32

// The time of a store that no later line drains.
pub const pending: Row = u32.max_value()

// Links are to a row plus 1, so that a new table is all zeros.
const no_link: u32 = 0

// A hash of a value and the address that it was written to.
pub inline fn fingerprint(address: u64, value: u64) -> u64 {
  mixed = value ^ (address *% 0xd6e8_feb8_6659_fd93)
  (mixed *% 0xa076_1d64_78bd_642f) ^ mixed.mul_high(0xa076_1d64_78bd_642f)
}

pub data Drains {
  times: List<Row>,  // For a store, the row that drains it. For any other row, itself.
  stores: List<Row>,
  rows: List<Row>,
  unmatched: List<Row>,  // Those of the rows that drain no store among the lines before them.
}

pub fn Drains.new(lines: Lines) -> Drains {
  (stores, rows) = (lines.rows_of(:store), lines.rows_of(:drain))
  var times = List.filled_by(lines.heads.size, row => Row.wrap(row)), unmatched = List<Row>()

  // A hash table of the stores' numbers, with a chain for each slot.
  bits = (4 * stores.size).bit_width() + 1
  var firsts = List.filled(1 << bits, no_link), nexts = List.filled(stores.size, no_link)
  for number, store in reverse stores {
    slot = fingerprint(lines.addresses[store], lines.values[store]) >> (64 - bits)
    nexts[number] = firsts[slot]
    firsts[slot] = u32(number + 1)
    times[store] = pending
  }

  for row in rows {
    (address, value) = (lines.addresses[row], lines.values[row])
    var link = firsts[fingerprint(address, value) >> (64 - bits)]
    while link != no_link
        and (lines.values[stores[link - 1]] != value
          or lines.addresses[stores[link - 1]] != address) {
      link = nexts[link - 1]
    }

    if link != no_link and stores[link - 1] < row and times[stores[link - 1]] == pending {
      times[stores[link - 1]] = row
    } else {
      unmatched.push(row)
    }
  }

  Drains { times, stores, rows, unmatched }
}

// The rows that still matter after the last: each store that's pending, and its core's later
// fences.
pub fn Drains.outstanding(self, lines: Lines) -> List<Row> {
  var left = @stores.size - (@rows.size - @unmatched.size), number = @stores.size
  if left == 0 { return [] }
  while left > 0 {
    number -= 1
    left -= Int(@times[@stores[number]] == pending)
  }

  var rows = List<Row>(), has_store = Set<u16>()
  for row in @stores[number]..lines.heads.size {
    head = lines.heads[row]
    if @times[row] == pending {
      has_store.add(head.core)
      rows.push(Row(row))
    } else if head.op is :fence and has_store.has(head.core) {
      rows.push(Row(row))
    }
  }

  rows
}

// A load that returned the newest store to its address in its own core's buffer.
pub data Forward { load: Row, store: Row }

pub data Findings {
  forwards: List<Forward> = [],
  // The times at which an access overtook a buffered store that it should have waited for or read.
  // That doesn't show that the run is broken, since another order may explain it.
  doubts: List<Row> = [],
}

// A core's clocks are the latest times among its accesses so far, and among those that a fence
// keeps before its next load and its next store. The last is always 0.
type Clocks = [Row; 4]

const latest = 0
const before_load = 1
const before_store = 2
const never_waits = 3

// For a hash of a core and an address, the newest store, and the latest time among the stores.
data Bin { newest: u32 = no_link, until: Row = 0 }

const bin_bits = 12

inline fn bin_of(core: u16, address: u64) -> Size {
  Size(((address ^ (u64(core) << 40)) *% 0x9e37_79b9_7f4a_7c15) >> (64 - bin_bits))
}

// Only a store can be overtaken, since a load takes effect before all the lines after it.
pub simd fn check(lines: Lines, times: [Row], core_count: Size, model: Model) -> Findings {
  var waits_for = [never_waits; 8]
  waits_for[Int(Op.load)] = if model.keeps.has(:store, :load) { latest } else { before_load }
  waits_for[Int(Op.store)] = if model.keeps.has(:store, :store) { latest } else { before_store }

  size = times.size
  (heads, addresses) = (lines.heads[..size], lines.addresses[..size])
  var findings = Findings {}, clocks = List<Clocks>.filled(core_count + 1, [0; 4])
  var bins = [Bin {}; 2 << bin_bits], older = List.filled(size, Bin {})
  for row in 0..size {
    (head, time) = (heads[row], times[row])
    edit clock = clocks[head.core]
    slot = bin_of(head.core, addresses[row])
    bin = bins[slot]
    if (max(clock[waits_for[Int(head.op)] & 3], bin.until) > time) | (head.op is :fence) {
      hint.cold_path()
      if head.op is :fence {
        pairs = Pairs.of_bits(u8(lines.values[row]))
        if pairs.has(:store, :load) { clock[before_load] = clock[latest] }
        if pairs.has(:store, :store) { clock[before_store] = clock[latest] }
      } else if head.op is :load | :store {
        if clock[waits_for[Int(head.op)]] > time { findings.doubts.push(time) }
        findings.check_address(lines, times, older, Row(row), bin, model.forwards)
      }
    }

    clock[latest] = max(clock[latest], time)
    older[row] = bin

    // What isn't a store writes to a spare bin, which takes no branch.
    bins[if head.op is :store { slot } else { 1 << bin_bits }] = Bin {
      newest: u32.wrap(row + 1),
      until: max(bin.until, time),
    }
  }

  findings
}

// Compares an access with its core's newest earlier store to the same address. An older one can
// only be buffered still if the newest overtook it, and that's a doubt already.
fn Findings.check_address(
  edit self,
  lines: Lines,
  times: [Row],
  older: [Bin],
  row: Row,
  newest: Bin,
  can_forward: Bool,
) {
  var bin = newest
  while bin.until > times[row] {
    store = bin.newest - 1
    if lines.addresses[store] == lines.addresses[row]
        and lines.heads[store].core == lines.heads[row].core {
      if times[store] <= times[row] { return }
      if can_forward and lines.heads[row].op is :load and lines.values[store] == lines.values[row] {
        @forwards.push(Forward { load: row, store })
      } else {
        @doubts.push(times[row])
      }

      return
    }

    bin = older[store]
  }
}
