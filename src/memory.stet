// Replays what memory holds, as drained stores change it. Only one core can do that at a time, so
// all that can be worked out beforehand is in a block's `Traffic`.
import ./buffers { Forward, Row }
import ./cells { Cell, Table, has_key, is_table, value_of }
import ./lines { Line, Lines, rows_in }
import ./suggested { last_drain }
import ./transcript { initial }

const to_key: u64 = 0x9e37_79b9_7f4a_7c15
const from_key: u64 = 0xf1de_83e1_9937_733d

inline fn key_of(address: u64) -> u64 { (address ^ keyless) *% to_key }

fn address_of(key: u64) -> u64 { (key *% from_key) ^ keyless }

// This address's key would be 0, which marks a vacant cell.
const keyless: u64 = 0xa5c3_0000_0000_0000

// How far ahead a cell is prefetched.
const lookahead = 48

// The two factors' product is 1 more than a multiple of 2^64.
proof fn product_is_undone(n: u64) {
  claim (n *% to_key) *% from_key == n

  word = 1 << 64
  carried = n * to_key / word
  wraps_to(n *% to_key, n, n * (to_key * from_key / word) - carried * from_key)
}

proof fn wraps_to(key: u64, n: u64, words: Int) {
  require key * from_key == n + words * (1 << 64)
  claim key *% from_key == n
}

proof fn keys_differ(a: u64, b: u64) {
  claim (key_of(a) == key_of(b)) == (a == b)

  product_is_undone(a ^ keyless)
  product_is_undone(b ^ keyless)
}

// An atomic is here as a load, and its `order` line as a drain.
pub type Traffic {
  initial: List<Cell>,
  accesses: List<Cell>,  // The drains and the loads that weren't forwarded, and `lookahead` more.
  loads: List<u32>,      // For each of those, a load's row plus 1, or 0 for a drain.
  atomics: List<Row>,
  rows: ProofOnly<List<Size>>,  // The row of each.
  pub readonly lines: ProofOnly<List<Line>>,
  pub readonly forwards: ProofOnly<List<Forward>>,
}
  claim @rows.size == @loads.size <= @accesses.size
  claim are_listed(@rows, @accesses, @loads, @lines, @forwards, @lines.size)
  claim every cell in @initial {
    any line in @lines { line.op is :init and is_cell_of(cell, line) }
  }
  claim every line in @lines {
    if line.op is :init {
      any cell in @initial { is_cell_of(cell, line) }
    }
  }

spec fn is_cell_of(cell: Cell, line: Line) -> Bool {
  cell.key != 0 and cell.key == key_of(line.address) and cell.value == line.returned()
}

pub spec fn is_skipped(forwards: [Forward], row: Int) -> Bool {
  any forward in forwards { forward.load == row }
}

// Whether these are the drains and loads before a row, apart from forwarded loads, in order.
spec fn are_listed(
  rows: [Size],
  accesses: [Cell],
  loads: [u32],
  lines: [Line],
  forwards: [Forward],
  end: Int,
) -> Bool {
  rows.size <= accesses.size
    and rows.size <= loads.size
    and (every at, row in rows {
      row < min(end, lines.size)
        and is_cell_of(accesses[at], lines[row])
        and if lines[row].op.loads() {
          loads[at] == row + 1
        } else {
          lines[row].op is :drain and loads[at] == 0
        }
    })
    and (every b in 0..rows.size {
      every a in 0..b { rows[a] < rows[b] }
    })
    and every row, line in lines {
      if row < end and line.op is :load | :atomic | :drain {
        (line.op is :load and is_skipped(forwards, row)) or any listed in rows { listed == row }
      }
    }
}

// Returns none if there's an address that has no key. The forwarded loads have to be in order.
pub simd fn Traffic.of(lines: Lines, forwards: [Forward]) -> Traffic? {
  require lines.size() < buffers.pending
  proved require every forward in forwards { lines.ops.get(forward.load) == :load }
  claim if result is some(traffic) {
    traffic.lines == lines.all() and traffic.forwards == forwards
  }

  if lines.addresses.count(address => address == keyless) > 0 { return none }

  size = lines.size()
  (ops, addresses, values) = (lines.ops[..], lines.addresses[..size], lines.values[..size])
  atomics = lines.rows_of(:atomic)
  count = lines.count(:load) + atomics.size + lines.count(:drain) - forwards.size
  var accesses = List.filled(count + lookahead, Cell {}), loads = List.filled(count, u32(0))
  var at: Size = 0, forwarded: Size = 0
  spec all = lines.all()
  spec var rows = List<Size>()
  prove every line in all { key_of(line.address) != 0 } by { keys_differ(line.address, keyless) }

  for first in 0..size by 64 {
    invariant rows.size == at and are_listed(rows, accesses, loads, all, forwards, first)

    var skipped: u64 = 0
    while forwards.get(forwarded) is some(forward) and forward.load < first + 64 {
      invariant every k in 0..64 {
        if has_bit(skipped, k) { is_skipped(forwards, first + k) }
      }

      skipped |= u64(1) << (forward.load - first)
      forwarded += 1
    }

    wanted =
      (lines.mask(first, :load) | lines.mask(first, :atomic) | lines.mask(first, :drain)) & ~skipped
    for row in rows_in(wanted, first) {
      invariant every r in first..first + 64 {
        _rest.has_left(r)
          == (r >= _rest.position()
            and lines.ops.get(r) is some(:load | :atomic | :drain)
            and not has_bit(skipped, r - first))
      }

      invariant rows.size == at
        and are_listed(rows, accesses, loads, all, forwards, _rest.position())

      value = if ops[row] is :atomic { lines.old_value(row) } else { values[row] }
      accesses[at] = Cell { key: key_of(addresses[row]), value }
      loads[at] = if ops[row] is :drain { 0 } else { u32(row + 1) }
      at += 1
      spec rows += [row]
    }
  }

  if at != count { panic("each forward is for a different load") }
  Traffic {
    initial: lines.rows_of(:init)
      .map(row => Cell { key: key_of(addresses[row]), value: values[row] }),
    accesses,
    loads,
    atomics,
    rows: proof_only(rows),
    lines: proof_only(all),
    forwards: proof_only(forwards),
  }
}

pub fn Traffic.is_atomic(self, row: Row) -> Bool {
  @atomics.get(@atomics.partition_point(other => other < row)) == row
}

pub type Memory { table: Table = Table {} }
  claim is_table(@table.cells)

pub data Misread { row: Row, address: u64, value: u64, held: u64 }

pub spec fn Memory.knows(self, address: u64) -> Bool { has_key(@table.cells, key_of(address)) }

pub spec fn Memory.value(self, address: u64) -> u64 {
  claim @knows(address) or result == 0

  value_of(@table.cells, key_of(address))
}

pub fn Memory.new() -> Memory {
  claim every address: u64 { not result.knows(address) }

  Memory {}
}

// Whether an address has a value just before a row of some lines that follow this state.
pub spec fn Memory.comes_to(self, lines: [Line], row: Int, address: u64, value: u64) -> Bool {
  require 0 <= row <= lines.size

  drain = last_drain(lines, row, address)
  if drain != initial { return lines[drain].value == value }
  (every line in lines {
    if line.op is :init and line.address == address { line.value == value }
  })
    and (value == @value(address)
      or any line in lines { line.op is :init and line.address == address })
}

// The row of an access, or after the last of them, the end of the lines.
spec fn Traffic.row_at(self, at: Int) -> Int { @rows.get(at) else @lines.size }

// Whether a table has what memory holds just before an access, and every address so far.
spec fn Traffic.has_left(self, table: [Cell], before: Memory, at: Int) -> Bool {
  is_table(table)
    and 0 <= at <= @loads.size
    and (every address: u64 {
      before.comes_to(@lines, @row_at(at), address, value_of(table, key_of(address)))
    })
    and (every address: u64 {
      if before.knows(address) { has_key(table, key_of(address)) }
    })
    and (every cell in @initial { has_key(table, cell.key) })
    and every i in 0..at { has_key(table, @accesses[i].key) }
}

// Whether an access is a drain, or a load of what memory held.
spec fn Traffic.is_in_turn(self, before: Memory, at: Int) -> Bool {
  require 0 <= at < @rows.size

  row = @rows[at]
  @loads[at] == 0 or before.comes_to(@lines, row, @lines[row].address, @lines[row].returned())
}

proof fn access_is_replayed(
  traffic: Traffic,
  at: Int,
  table: [Cell],
  after: [Cell],
  before: Memory,
) {
  require traffic.has_left(table, before, at), at < traffic.loads.size
  require cells.is_set(
    after,
    table,
    traffic.accesses[at].key,
    if traffic.loads[at] == 0 {
      traffic.accesses[at].value
    } else {
      value_of(table, traffic.accesses[at].key)
    },
  )
  claim traffic.has_left(after, before, at + 1)
  claim if value_of(table, traffic.accesses[at].key) == traffic.accesses[at].value {
    traffic.is_in_turn(before, at)
  }

  (lines, row, next) = (traffic.lines, traffic.row_at(at), traffic.row_at(at + 1))
  prove every address: u64 {
    before.comes_to(lines, next, address, value_of(after, key_of(address)))
  } by {
    keys_differ(address, lines[row].address)
    prove last_drain(lines, next, address)
      == if lines[row].op is :drain and lines[row].address == address {
        row
      } else {
        last_drain(lines, row, address)
      }
  }
}

// Returns the loads that didn't return what memory held. Returns none if an address gets its
// initial contents twice or after an earlier block has used it, or if the table is crowded.
pub fn Memory.replay(edit self, traffic: Traffic) -> List<Misread>? {
  claim if result is not none { (old self).leads_to(self, traffic.lines) }
  claim if result is some(misreads) {
    every row, line in traffic.lines {
      if line.op is :atomic or (line.op is :load and not is_skipped(traffic.forwards, row)) {
        @knows(line.address)
          and ((old self).comes_to(traffic.lines, row, line.address, line.returned())
            or any load in misreads { load.row == row })
      }
    }
  }

  spec before = self
  for done, cell in traffic.initial {
    invariant every i in 0..done {
      has_key(@table.cells, traffic.initial[i].key)
        and not has_key(before.table.cells, traffic.initial[i].key)
        and value_of(@table.cells, traffic.initial[i].key) == traffic.initial[i].value
    }

    invariant every key: u64 {
      if has_key(before.table.cells, key) { has_key(@table.cells, key) }
    }

    invariant every key: u64 {
      value_of(@table.cells, key) == value_of(before.table.cells, key)
        or any i in 0..done { traffic.initial[i].key == key }
    }

    known = @table.count
    slot = try @table.slot_of(cell.key)
    if @table.count == known { return none }
    cells.set_value(edit @table.cells, slot, cell.value)
  }

  prove every address: u64 {
    before.comes_to(
      traffic.lines,
      traffic.row_at(0),
      address,
      value_of(@table.cells, key_of(address)),
    )
  } by {
    prove every line in traffic.lines {
      key_of(line.address) != key_of(address) or line.address == address
    } by {
      keys_differ(line.address, address)
    }
  }

  var misread = List<Misread>()
  var at = replay_known(edit @table.cells, traffic, 0, proof_only(before))
  while at < traffic.loads.size {
    invariant traffic.has_left(@table.cells, before, at)
    invariant every i in 0..at {
      traffic.is_in_turn(before, i) or any load in misread { load.row == traffic.rows[i] }
    }

    spec table = @table.cells
    (access, load) = (traffic.accesses[at], traffic.loads[at])
    slot = try @table.slot_of(access.key)
    if load == 0 {
      cells.set_value(edit @table.cells, slot, access.value)
    } else if @table.cells[slot].value != access.value {
      misread.push(Misread {
        row: load - 1,
        address: address_of(access.key),
        value: access.value,
        held: @table.cells[slot].value,
      })
    }

    proof access_is_replayed(traffic, at, table, @table.cells, before)
    at = replay_known(edit @table.cells, traffic, at + 1, proof_only(before))
  }

  misread
}

// Whether some lines take memory from this state to another.
pub spec fn Memory.leads_to(self, after: Memory, lines: [Line]) -> Bool {
  (every address: u64 { @comes_to(lines, lines.size, address, after.value(address)) })
    and (every address: u64 {
      if @knows(address) { after.knows(address) }
    })
    and (every line in lines {
      if line.op is :init { not @knows(line.address) and after.knows(line.address) }
    })
    and every line in lines {
      if line.op is :drain { after.knows(line.address) }
    }
}

proof fn same_bits(a: u64, b: u64) { claim (a ^ b == 0) == (a == b) }

// Stops at a new address or a load of another value, and returns that access's position.
simd fn replay_known(
  edit table: [Cell],
  traffic: Traffic,
  from: Size,
  before: ProofOnly<Memory>,
) -> Size {
  proved require traffic.has_left(table, before, from)
  claim traffic.has_left(table, before, result)
  claim every at in from..result { traffic.is_in_turn(before, at) }

  loads = traffic.loads[..]
  accesses = traffic.accesses[..loads.size + lookahead]
  shift = cells.shift_for(table.size)
  for at in from..loads.size {
    // The table has what memory holds here.
    invariant traffic.has_left(table, before, at)

    // Each load so far returned what it held then.
    invariant every i in from..at { traffic.is_in_turn(before, i) }

    // The lists come from another core. A key that's out of place is most often in the next cell.
    accesses.prefetch(at + 4 * lookahead)
    loads.prefetch(at + 4 * lookahead)
    upcoming = Int(accesses[at + lookahead].key >> shift)
    table.prefetch(upcoming)
    table.prefetch(upcoming + 1)

    access = accesses[at]
    var slot = Int(access.key >> shift)
    while table[slot].key != access.key {
      if table[slot].key == 0 { return at }
      slot = (slot + 1) & (table.size - 1)
    }

    // This is the one branch on what kind of access it is, and it's seldom taken.
    if min(table[slot].value ^ access.value, loads[at]) != 0 { return at }
    spec was = table
    proof cells.keys_have_one_cell(table)
    proof same_bits(table[slot].value, access.value)
    cells.set_value(edit table, slot, access.value)
    proof access_is_replayed(traffic, at, was, table, before)
  }

  loads.size
}
