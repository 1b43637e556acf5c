// Replays the cores' store buffers over some lines. Each load takes effect at its own line and each
// store at its `order` line, and this finds where that would break a core's promise.
import masks
import cpu/simd512
import ./bins { Bins }
import ./lines { Line, Lines, rows_in }
import ./model { Model, Pairs, Role }
import ./stretches
import ./suggested { is_orderly_at, is_paired, is_paired_at, overtakes_own }

pub type Row = u32

// The time of a store that no later line drains.
pub const pending: Row = u32.max_value()

// Links are to a row plus 1, so that a new table is all zeros.
const no_link: u32 = 0

// A hash of a value and the address that it was written to.
pub inline fn fingerprint(address: u64, value: u64) -> u64 {
  mixed = value ^ (address *% 0xd6e8_feb8_6659_fd93)
  (mixed *% 0xa076_1d64_78bd_642f) ^ mixed.mul_high(0xa076_1d64_78bd_642f)
}

pub data Drains {
  // When each row takes effect, which for a store is the row that drains it. That drain has the
  // store's row instead.
  times: List<Row>,
  fingerprints: List<u64>,  // One for each drain.
  unmatched: List<Row>,     // The drains that have no store among the lines before them.
}

pub spec fn Drains.are_of(self, lines: [Line]) -> Bool {
  is_paired(lines, @times) and every row, line in lines {
    if line.op is :drain and @times[row] == row {
      any other in @unmatched { other == row }
    }
  }
}

const slot_bits = 12

// Whether the stores before one row have their times, and the drains before another.
spec fn is_paired_before(
  lines: [Line],
  times: [Row],
  stores_end: Int,
  drains_end: Int,
  unmatched: [Row],
) -> Bool {
  times.size == lines.size and every row, line in lines {
    if (line.op.stores() and row >= stores_end) or (line.op is :drain and row >= drains_end) {
      times[row] == row
    } else {
      is_paired_at(lines, times, row)
        and (line.op is not :drain or times[row] != row or any other in unmatched { other == row })
    }
  }
}

pub simd fn Drains.new(lines: Lines) -> Drains {
  require lines.size() < pending
  claim result.are_of(lines.all())

  size = lines.size()
  (addresses, values) = (lines.addresses[..size], lines.values[..size])
  var times = List.filled_by(size, row => Row(row)), unmatched = List<Row>()
  var fingerprints = List.filled(lines.count(:drain), u64(0)), drain_count: Size = 0

  // A hash table of the stores so far, with a chain for each slot. The newest comes first, and a
  // drain's store is usually a recent one, so the table can be small.
  var newest = [no_link; 1 << slot_bits], older = List.filled(size, no_link)
  spec all = lines.all()
  for first in 0..size by 64 {
    invariant is_paired_before(all, times, first, first, unmatched)

    for row in rows_in(lines.store_mask(first), first) {
      invariant every r in first..first + 64 {
        _rest.has_left(r) == (r >= _rest.position() and lines.ops.get(r) is some(:store | :atomic))
      }

      invariant is_paired_before(all, times, _rest.position(), first, unmatched)

      edit link = newest[fingerprint(addresses[row], values[row]) >> (64 - slot_bits)]
      (older[row], link, times[row]) = (link, Row(row + 1), pending)
    }

    for row in rows_in(lines.mask(first, :drain), first) {
      invariant every r in first..first + 64 {
        _rest.has_left(r) == (r >= _rest.position() and lines.ops.get(r) == :drain)
      }

      invariant is_paired_before(all, times, first + 64, _rest.position(), unmatched)

      (address, value) = (addresses[row], values[row])
      hash = fingerprint(address, value)
      fingerprints[drain_count] = hash
      drain_count += 1
      var store = Int(newest[hash >> (64 - slot_bits)]) - 1
      while store >= 0 and (values[store] != value or addresses[store] != address) {
        store = Int(older[store]) - 1
      }

      if 0 <= store < row and times[store] == pending {
        (times[store], times[row]) = (Row(row), Row(store))
      } else {
        unmatched.push(Row(row))
      }
    }
  }

  Drains { times, fingerprints, unmatched }
}

// Whether each atomic's `order` line is straight after it. A replay can't judge one whose isn't.
pub fn Drains.are_prompt(self, lines: Lines) -> Bool {
  require @times.size == lines.size()
  claim if result { suggested.are_prompt(lines.all(), @times) }

  lines.rows_of(:atomic).all(row => row + 1 == @times.size or @times[row] == row + 1)
}

// The rows that still matter after the last: each store that's pending, and its core's later
// fences.
pub fn Drains.outstanding(self, lines: Lines) -> List<Row> {
  proved require is_paired(lines.all(), @times)
  claim stretches.are_outstanding(result, lines.all(), @times)

  var rows = List<Row>(), has_store = Set<u16>()
  for row in first_pending(@times)..lines.size() {
    invariant stretches.are_outstanding(rows, lines.all()[..row], @times[..row])
    invariant every store in 0..row {
      if @times[store] == pending { has_store.has(lines.all()[store].core) }
    }

    if @times[row] == pending {
      has_store.add(lines.cores[row])
      rows.push(Row(row))
    } else if lines.ops[row] is :fence and has_store.has(lines.cores[row]) {
      rows.push(Row(row))
    }
  }

  rows
}

// Returns a row that no pending store is before, and that's close to the first.
simd fn first_pending(times: [Row]) -> Size {
  claim result <= times.size and every row in 0..result { times[row] != pending }

  var first: Size = 0
  while first + 64 <= times.size {
    some_times = times[first..first + 64]
    if masks.bitmask_x64(k => some_times[k] == pending) != 0 { break }
    first += 64
  }

  first
}

// A load that returned the newest store to its address in its own core's buffer.
pub data Forward { load: Row, store: Row }

pub data Findings {
  forwards: List<Forward> = [],
  // The times at which an access overtook a buffered store that it should have waited for or read.
  // That doesn't show that the run is broken, since another order may explain it.
  doubts: List<Row> = [],
}

data Core {
  drained: Row = 0,     // When all of its stores so far have drained.
  next_store: Row = 0,  // A fence keeps its next store from draining until then.
  next_load: Row = 0,   // A fence keeps its next load waiting until then, and so its next atomic.
  searched: Row = 0,    // Its loads before this row have been checked against a wait.
}

const bin_bits = 12

// The stores so far, with a chain for each bin of cores and addresses. The newest comes first. An
// `until` is when a store and all after it in its chain have drained, so one look shows that most
// accesses have no store of their own to mind.
type Chains { newest: List<Row>, until: List<Row> }

// What a bin held before a store was added.
data Older { store: Row = 0, until: Row = 0 }

// Whether a link leads to the newest store of a bin before a row, and has a time for all of them.
spec fn heads(link: Older, bin: Int, end: Int, lines: [Line], times: [Row], bins: Bins) -> Bool {
  require times.size == lines.size

  (link.until == 0 or (link.store < end and is_in_bin(lines, link.store, bin, bins)))
    and every store in 0..end {
      if is_in_bin(lines, store, bin, bins) { store <= link.store and times[store] <= link.until }
    }
}

spec fn is_in_bin(lines: [Line], row: Int, bin: Int, bins: Bins) -> Bool {
  0 <= row < lines.size
    and row < bins.of_row.size
    and lines[row].op.stores()
    and bins.of_row[row] == bin
}

spec fn are_chained(older: [Older], end: Int, lines: [Line], times: [Row], bins: Bins) -> Bool {
  older.size == lines.size == times.size == bins.of_row.size and every row, line in lines {
    if row < end and line.op.stores() {
      heads(older[row], bins.of_row[row], row, lines, times, bins)
    }
  }
}

spec fn Chains.have(self, end: Int, lines: [Line], times: [Row], bins: Bins) -> Bool {
  times.size == lines.size
    and @newest.size == @until.size == bins.count
    and every bin in 0..bins.count {
      heads(Older { store: @newest[bin], until: @until[bin] }, bin, end, lines, times, bins)
    }
}

// Whether the cores' states have the times of the stores and fences before a row.
spec fn are_up_to(states: [Core], end: Int, lines: [Line], times: [Row]) -> Bool {
  times.size == lines.size
    and (every store, line in lines {
      if store < end and line.op.stores() {
        line.core < states.size and times[store] <= states[line.core].drained
      }
    })
    and every fence, line in lines {
      every store in 0..fence {
        if fence < end
            and line.op is :fence
            and lines[store].op.stores()
            and lines[store].core == line.core {
          line.core < states.size
            and (not line.keeps(:store, :store) or times[store] <= states[line.core].next_store)
            and (not line.keeps(:store, :load) or times[store] <= states[line.core].next_load)
        }
      }
    }
}

// Whether each load that a row before `end` holds back has waited for the stores up to that row.
spec fn loads_wait(states: [Core], end: Int, lines: [Line], times: [Row], model: Model) -> Bool {
  times.size == lines.size
    and (every load, line in lines {
      if load >= end and line.op is :load and line.core < states.size {
        load >= states[line.core].searched
      }
    })
    and every load, line in lines {
      every store in 0..load {
        if store < end and line.op is :load and suggested.overtakes(lines, times, load, store) {
          not model.keeps.has(:store, :load) and every fence in store + 1..min(load, end) {
            lines[fence].core != line.core or not lines[fence].keeps(:store, :load)
          }
        }
      }
    }
}

// Here an atomic counts only as a store.
spec fn are_orderly(role: Role, end: Int, lines: [Line], times: [Row], model: Model) -> Bool {
  every row, line in lines {
    if row < end and line.op.stores() == (role is :store) {
      is_orderly_at(lines, times, model, row)
    }
  }
}

pub spec fn are_forwarded(forwards: [Forward], lines: [Line], times: [Row]) -> Bool {
  every forward in forwards {
    suggested.is_forwarded_from(lines, times, forward.load, forward.store)
  }
}

// Only a store can be overtaken, since a load takes effect before all the lines after it. An
// atomic is checked as a store that also has to wait for whatever a load would.
pub simd fn check(lines: Lines, times: [Row], core_count: Size, model: Model) -> Findings {
  require times.size < pending
  proved require is_paired(lines.all(), times)
  claim if result.doubts.is_empty() { suggested.is_orderly(lines.all(), times, model) }
  claim are_forwarded(result.forwards, lines.all(), times)

  simd512.enable()
  size = times.size
  bins = Bins.new(lines, times, :core_and_address, bin_bits)
  (cores, row_bins) = (lines.cores[..size], bins.of_row[..size])
  var findings = Findings {}, states = List.filled(core_count + 1, Core {})
  var chains = Chains { newest: List.filled(bins.count, 0), until: List.filled(bins.count, 0) }
  var older = List.filled(size, Older {})
  (keeps_stores, keeps_loads) = (model.keeps.has(:store, :store), model.keeps.has(:store, :load))
  spec all = lines.all()
  for first in 0..size by 64 {
    invariant chains.have(first, all, times, bins) and are_chained(older, first, all, times, bins)
    invariant are_up_to(states, first, all, times)
    invariant if findings.doubts.is_empty() { loads_wait(states, first, all, times, model) }

    // Unless there's a doubt, no access so far has overtaken a store that it shouldn't have.
    invariant if findings.doubts.is_empty() { are_orderly(:store, first, all, times, model) }
    invariant if findings.doubts.is_empty() { are_orderly(:load, first, all, times, model) }

    for row in rows_in(lines.store_mask(first) | lines.mask(first, :fence), first) {
      invariant every r in first..first + 64 {
        _rest.has_left(r)
          == (r >= _rest.position() and lines.ops.get(r) is some(:store | :atomic | :fence))
      }

      invariant chains.have(_rest.position(), all, times, bins)
      invariant are_chained(older, _rest.position(), all, times, bins)
      invariant are_up_to(states, _rest.position(), all, times)
      invariant if findings.doubts.is_empty() {
        loads_wait(states, _rest.position(), all, times, model)
      }

      invariant if findings.doubts.is_empty() {
        are_orderly(:store, _rest.position(), all, times, model)
      }

      invariant if findings.doubts.is_empty() { are_orderly(:load, first, all, times, model) }

      (core, time) = (cores[row], times[row])
      edit state = states[core]

      // Only a fence has its own row for a time.
      if time == row {
        pairs = Pairs.of_bits(u8(lines.values[row]))
        if pairs.has(:store, :store) { state.next_store = state.drained }
        if pairs.has(:store, :load) {
          state.next_load = state.drained
          findings.check_wait(lines, row, edit state)
        }

        continue
      }

      bin = row_bins[row]
      older[row] = Older { store: chains.newest[bin], until: chains.until[bin] }
      var not_before = if keeps_stores { state.drained } else { state.next_store }
      if lines.ops[row] is :atomic {
        not_before = max(not_before, if keeps_loads { state.drained } else { state.next_load })
      }

      // The first test alone clears nearly every store.
      if max(not_before, chains.until[bin]) > time
          and (not_before > time
            or own_store(lines, times, bins, older, row, older[row]) is not none) {
        findings.doubts.push(time)
      }

      (chains.newest[bin], chains.until[bin]) = (Row(row), max(chains.until[bin], time))
      state.drained = max(state.drained, time)
      if keeps_loads { findings.check_wait(lines, row, edit state) }
    }

    // These stores are in the chains now, so the loads that may have one can be found all at once.
    var near = u64.max_value()
    if first + 64 <= size {
      (some_bins, start) = (row_bins[first..first + 64], Row(first))
      near = masks.bitmask_x64(k => chains.until[some_bins[k]] > start)
    }

    prove every k in 0..64 {
      if first + k < size and not has_bit(near, k) { chains.until[row_bins[first + k]] <= first }
    }

    for row in rows_in(near & lines.mask(first, :load), first) {
      invariant every r in first..first + 64 {
        _rest.has_left(r)
          == (r >= _rest.position() and lines.ops.get(r) == :load and has_bit(near, r - first))
      }

      invariant are_forwarded(findings.forwards, all, times)
      invariant if findings.doubts.is_empty() { loads_wait(states, first + 64, all, times, model) }
      invariant if findings.doubts.is_empty() {
        are_orderly(:load, _rest.position(), all, times, model)
      }

      bin = row_bins[row]
      newest = Older { store: chains.newest[bin], until: chains.until[bin] }
      store = own_store(lines, times, bins, older, row, newest) else continue
      if model.forwards and lines.values[store] == lines.values[row] {
        findings.forwards.push(Forward { load: Row(row), store })
      } else {
        findings.doubts.push(Row(row))
      }
    }
  }

  findings
}

// The core's loads after this row have to wait for all of its stores so far.
fn Findings.check_wait(edit self, lines: Lines, row: Size, edit state: Core) {
  proved require row < lines.size()
  claim identical(@forwards, old @forwards)
  claim state == Core { ..old state, searched: state.searched } and state.searched <= state.drained
  claim if @doubts.is_empty() {
    (old @doubts).is_empty() and every load, line in lines.all() {
      if row < load < state.drained and line.op is :load and line.core == lines.all()[row].core {
        load < (old state).searched
      }
    }
  }

  end = min(Int(state.drained), lines.size())
  var at = max(row + 1, state.searched)
  while at < end {
    at += lines.cores[at..end].find_unit_or_end(lines.cores[row])
    if at < end and lines.ops[at] is :load { @doubts.push(Row(at)) }
    at += 1
  }

  state.searched = Row(end)
}

// Returns the newest earlier store of an access's core and address that's still buffered when the
// access takes effect.
fn own_store(
  lines: Lines,
  times: [Row],
  bins: Bins,
  older: [Older],
  row: Size,
  newest: Older,
) -> Row? {
  proved require times.size == lines.size() and lines.ops.get(row) is some(:load | :store | :atomic)
  proved require bins.are_of(lines.all(), :core_and_address)
  proved require any end: Int {
    end >= row
      and are_chained(older, end, lines.all(), times, bins)
      and heads(newest, bins.of_row[row], end, lines.all(), times, bins)
  }

  claim if result is some(store) { overtakes_own(lines.all(), times, row, store) }
  claim every store in 0..row {
    if overtakes_own(lines.all(), times, row, store) { result is some(found) and store <= found }
  }

  var link = newest
  while link.until > times[row] {
    invariant any end: Int {
      are_chained(older, end, lines.all(), times, bins)
        and (link.until == 0
          or (link.store < end and is_in_bin(lines.all(), link.store, bins.of_row[row], bins)))
    }

    invariant every store in 0..row {
      if overtakes_own(lines.all(), times, row, store) {
        store <= link.store and times[store] <= link.until
      }
    }

    store = link.store
    if store < row
        and times[store] > times[row]
        and lines.addresses[store] == lines.addresses[row]
        and lines.cores[store] == lines.cores[row] {
      return store
    }

    link = older[store]
  }

  none
}
