// Replays the cores' store buffers over some lines. Each load takes effect at its own line and each
// store at its `order` line, and this finds where that would break a core's promise.
import masks
import cpu/simd
import cpu/simd512
import ./lines { Line, Lines, rows_in }
import ./model { Model, Pairs }
import ./suggested { is_paired, is_paired_at }

pub type Row = u32

// The time of a store that no later line drains.
pub const pending: Row = u32.max_value()

// Links are to a row plus 1, so that a new table is all zeros.
const no_link: u32 = 0

// A hash of a value and the address that it was written to.
pub inline fn fingerprint(address: u64, value: u64) -> u64 {
  mixed = value ^ (address *% 0xd6e8_feb8_6659_fd93)
  (mixed *% 0xa076_1d64_78bd_642f) ^ mixed.mul_high(0xa076_1d64_78bd_642f)
}

pub data Drains {
  // When each row takes effect, which for a store is the row that drains it. That drain has the
  // store's row instead.
  times: List<Row>,
  fingerprints: List<u64>,  // One for each drain.
  unmatched: List<Row>,     // The drains that have no store among the lines before them.
  pending_count: Size,
}

const slot_bits = 12

// Whether the stores before one row have their times, and the drains before another.
spec fn is_paired_before(
  lines: [Line],
  times: [Row],
  stores_end: Int,
  drains_end: Int,
  has_all_stores: Bool,
) -> Bool {
  times.size == lines.size and every row, line in lines {
    if (line.op is :store and row >= stores_end) or (line.op is :drain and row >= drains_end) {
      times[row] == row
    } else {
      is_paired_at(lines, times, row)
        and not (has_all_stores and line.op is :drain and times[row] == row)
    }
  }
}

pub simd fn Drains.new(lines: Lines) -> Drains {
  require lines.size() < pending
  claim is_paired(lines.all(), result.times)
  claim if result.unmatched.is_empty() { suggested.drains_have_stores(lines.all(), result.times) }

  size = lines.size()
  (addresses, values) = (lines.addresses[..size], lines.values[..size])
  var times = List.filled_by(size, row => Row(row)), unmatched = List<Row>()
  var fingerprints = List.filled(lines.count(:drain), u64(0)), drain_count: Size = 0

  // A hash table of the stores so far, with a chain for each slot. The newest comes first, and a
  // drain's store is usually a recent one, so the table can be small.
  var newest = [no_link; 1 << slot_bits], older = List.filled(size, no_link)
  spec all = lines.all()
  for first in 0..size by 64 {
    invariant is_paired_before(all, times, first, first, unmatched.is_empty())

    for row in rows_in(lines.mask(first, :store), first) {
      invariant _rest.first == first
      invariant every r in first..first + 64 {
        _rest.has_left(r) == (r >= _rest.position() and lines.ops.get(r) == :store)
      }

      invariant is_paired_before(all, times, _rest.position(), first, unmatched.is_empty())

      edit link = newest[fingerprint(addresses[row], values[row]) >> (64 - slot_bits)]
      (older[row], link, times[row]) = (link, Row(row + 1), pending)
    }

    for row in rows_in(lines.mask(first, :drain), first) {
      invariant _rest.first == first
      invariant every r in first..first + 64 {
        _rest.has_left(r) == (r >= _rest.position() and lines.ops.get(r) == :drain)
      }

      invariant is_paired_before(all, times, first + 64, _rest.position(), unmatched.is_empty())

      (address, value) = (addresses[row], values[row])
      hash = fingerprint(address, value)
      fingerprints[drain_count] = hash
      drain_count += 1
      var store = Int(newest[hash >> (64 - slot_bits)]) - 1
      while store >= 0 and (values[store] != value or addresses[store] != address) {
        store = Int(older[store]) - 1
      }

      if 0 <= store < row and times[store] == pending {
        (times[store], times[row]) = (Row(row), Row(store))
      } else {
        unmatched.push(Row(row))
      }
    }
  }

  pending_count = Size(lines.count(:store) - (drain_count - unmatched.size))
  Drains { times, fingerprints, unmatched, pending_count }
}

// The rows that still matter after the last: each store that's pending, and its core's later
// fences.
pub fn Drains.outstanding(self, lines: Lines) -> List<Row> {
  var oldest = lines.size(), left = @pending_count
  while left > 0 {
    oldest -= 1
    left -= Int(@times[oldest] == pending)
  }

  var rows = List<Row>(), has_store = Set<u16>()
  for row in oldest..lines.size() {
    if @times[row] == pending {
      has_store.add(lines.cores[row])
      rows.push(Row(row))
    } else if lines.ops[row] is :fence and has_store.has(lines.cores[row]) {
      rows.push(Row(row))
    }
  }

  rows
}

// A load that returned the newest store to its address in its own core's buffer.
pub data Forward { load: Row, store: Row }

pub data Findings {
  forwards: List<Forward> = [],
  // The times at which an access overtook a buffered store that it should have waited for or read.
  // That doesn't show that the run is broken, since another order may explain it.
  doubts: List<Row> = [],
}

data Core {
  drained: Row = 0,     // When all of its stores so far have drained.
  next_store: Row = 0,  // A fence keeps its next store from draining until then.
  searched: Row = 0,    // Its loads before this row have been checked against a wait.
}

const bin_bits = 12

inline fn bin_of(core: u16, address: u64) -> Size {
  Size(((address ^ (u64(core) << 40)) *% 0x9e37_79b9_7f4a_7c15) >> (64 - bin_bits))
}

// The stores so far, in a hash table by core and address, with a chain for each bin. The newest
// comes first. An `until` is when a store and all after it in its chain have drained, so one look
// shows that most accesses have no store of their own to mind.
type Bins {
  newest: [Row; 1 << bin_bits] = [0; 1 << bin_bits],
  until: [Row; 1 << bin_bits] = [0; 1 << bin_bits],
}

// What a bin held before a store was added.
data Older { store: Row = 0, until: Row = 0 }

// Only a store can be overtaken, since a load takes effect before all the lines after it.
pub simd fn check(lines: Lines, times: [Row], core_count: Size, model: Model) -> Findings {
  require times.size < pending

  simd512.enable()
  simd.enable_gathers()
  size = times.size
  (cores, addresses) = (lines.cores[..size], lines.addresses[..size])
  var findings = Findings {}, states = List.filled(core_count + 1, Core {})
  var bins = Bins {}, older = List.filled(size, Older {})
  (keeps_stores, keeps_loads) = (model.keeps.has(:store, :store), model.keeps.has(:store, :load))
  for first in 0..size by 64 {
    for row in rows_in(lines.mask(first, :store) | lines.mask(first, :fence), first) {
      (core, time) = (cores[row], times[row])
      edit state = states[core]

      // Only a fence has its own row for a time.
      if time == row {
        pairs = Pairs.of_bits(u8(lines.values[row]))
        if pairs.has(:store, :store) { state.next_store = state.drained }
        if pairs.has(:store, :load) { findings.check_wait(lines, row, edit state) }
        continue
      }

      bin = bin_of(core, addresses[row])
      older[row] = Older { store: bins.newest[bin], until: bins.until[bin] }
      not_before = if keeps_stores { state.drained } else { state.next_store }

      // The first test alone clears nearly every store.
      if max(not_before, bins.until[bin]) > time
          and (not_before > time or own_store(lines, times, older, row, older[row]) is not none) {
        findings.doubts.push(time)
      }

      (bins.newest[bin], bins.until[bin]) = (Row(row), max(bins.until[bin], time))
      state.drained = max(state.drained, time)
      if keeps_loads { findings.check_wait(lines, row, edit state) }
    }

    // These stores are in the bins now, so the loads that may have one can be found all at once.
    var near = u64.max_value()
    if first + 64 <= size {
      (some_cores, some_addresses) = (cores[first..first + 64], addresses[first..first + 64])
      var until = [Row(0); 64]
      for k in 0..64 {
        until[k] = bins.until[bin_of(some_cores[k], some_addresses[k])]
      }

      start = Row(first)
      near = masks.bitmask_x64(k => until[k] > start)
    }

    for row in rows_in(near & lines.mask(first, :load), first) {
      bin = bin_of(cores[row], addresses[row])
      newest = Older { store: bins.newest[bin], until: bins.until[bin] }
      store = own_store(lines, times, older, row, newest) else continue
      if model.forwards and lines.values[store] == lines.values[row] {
        findings.forwards.push(Forward { load: Row(row), store })
      } else {
        findings.doubts.push(Row(row))
      }
    }
  }

  findings
}

// The core's loads after this row have to wait for all of its stores so far.
fn Findings.check_wait(edit self, lines: Lines, row: Size, edit state: Core) {
  end = min(Int(state.drained), lines.size())
  var at = max(row + 1, state.searched)
  while at < end {
    at += lines.cores[at..end].find_unit_or_end(lines.cores[row])
    if at < end and lines.ops[at] is :load { @doubts.push(Row(at)) }
    at += 1
  }

  state.searched = Row(end)
}

// Returns the newest earlier store of an access's core and address that's still buffered when the
// access takes effect.
fn own_store(lines: Lines, times: [Row], older: [Older], row: Size, newest: Older) -> Row? {
  var link = newest
  while link.until > times[row] {
    store = link.store
    if store < row
        and times[store] > times[row]
        and lines.addresses[store] == lines.addresses[row]
        and lines.cores[store] == lines.cores[row] {
      return store
    }

    link = older[store]
  }

  none
}
