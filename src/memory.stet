// Replays what memory holds, as drained stores change it. Only one core can do that at a time, so
// all that can be worked out beforehand is in a block's `Traffic`.
import ./buffers { Forward, Row }
import ./lines { Lines, rows_in }

// An address and a value. The key's top bits are its hash.
data Cell { key: u64 = 0, value: u64 = 0 }

inline fn key_of(address: u64) -> u64 { (address ^ keyless) *% 0x9e37_79b9_7f4a_7c15 }

fn address_of(key: u64) -> u64 { (key *% 0xf1de_83e1_9937_733d) ^ keyless }

// This address's key would be 0, which marks a vacant cell.
const keyless: u64 = 0xa5c3_0000_0000_0000

// How far ahead a cell is prefetched.
const lookahead = 48

pub type Traffic {
  initial: List<Cell>,
  accesses: List<Cell>,  // The drains and the loads that weren't forwarded, and `lookahead` more.
  loads: List<u32>,      // For each of those, a load's row plus 1, or 0 for a drain.
}

// Returns none if there's an address that has no key. The forwarded loads have to be in order.
pub simd fn Traffic.of(lines: Lines, forwards: [Forward]) -> Traffic? {
  require lines.size() < buffers.pending

  if lines.addresses.count(address => address == keyless) > 0 { return none }

  size = lines.size()
  (ops, addresses, values) = (lines.ops[..], lines.addresses[..size], lines.values[..size])
  count = lines.count(:load) + lines.count(:drain) - forwards.size
  var accesses = List.filled(count + lookahead, Cell {}), loads = List.filled(count, u32(0))
  var at: Size = 0, forwarded: Size = 0
  for first in 0..size by 64 {
    var wanted = lines.mask(first, :load) | lines.mask(first, :drain)
    while forwards.get(forwarded) is some(forward) and forward.load < first + 64 {
      wanted ^= u64(1) << (forward.load - first)
      forwarded += 1
    }

    for row in rows_in(wanted, first) {
      accesses[at] = Cell { key: key_of(addresses[row]), value: values[row] }
      loads[at] = if ops[row] is :load { u32(row + 1) } else { 0 }
      at += 1
    }
  }

  initial =
    lines.rows_of(:init).map(row => Cell { key: key_of(addresses[row]), value: values[row] })
  Traffic { initial, accesses, loads }
}

// A hash table with linear probing. Nearly every access misses the cache, so it's kept small: it
// may be over half full if few keys are out of place, as with addresses that are evenly spaced.
pub type Memory {
  cells: List<Cell>,
  count: Size = 0,
  displacement: Size = 0,  // How far the keys are from their own slots, in all.
}

// Some regular spacings of addresses would crowd the table, and make it take quadratic time.
const max_probes = 200

pub data Misread { row: Row, address: u64, value: u64 }

pub fn Memory.new() -> Memory { Memory { cells: List.filled(16, Cell {}) } }

// Returns the loads that didn't return what memory held. Returns none if an address gets its
// initial contents twice or after an earlier block has used it, or if the table is crowded.
pub fn Memory.replay(edit self, traffic: Traffic) -> List<Misread>? {
  for cell in traffic.initial {
    known = @count
    slot = try @slot_of(cell.key)
    if @count == known { return none }
    @cells[slot].value = cell.value
  }

  var misread = List<Misread>(), at = replay_known(edit @cells, traffic, 0)
  while at < traffic.loads.size {
    (access, load) = (traffic.accesses[at], traffic.loads[at])
    slot = try @slot_of(access.key)
    if load == 0 {
      @cells[slot].value = access.value
    } else if @cells[slot].value != access.value {
      misread.push(Misread { row: load - 1, address: address_of(access.key), value: access.value })
    }

    at = replay_known(edit @cells, traffic, at + 1)
  }

  misread
}

// Stops at a new address or a load of another value, and returns that access's position.
simd fn replay_known(edit cells: [Cell], traffic: Traffic, from: Size) -> Size {
  loads = traffic.loads[..]
  accesses = traffic.accesses[..loads.size + lookahead]
  shift = shift_for(cells)
  for at in from..loads.size {
    // The lists come from another core. A key that's out of place is most often in the next cell.
    accesses.prefetch(at + 4 * lookahead)
    loads.prefetch(at + 4 * lookahead)
    upcoming = Int(accesses[at + lookahead].key >> shift)
    cells.prefetch(upcoming)
    cells.prefetch(upcoming + 1)

    access = accesses[at]
    var slot = Int(access.key >> shift)
    while cells[slot].key != access.key {
      if cells[slot].key == 0 { return at }
      slot = (slot + 1) & (cells.size - 1)
    }

    // This is the one branch on what kind of access it is, and it's seldom taken.
    if min(cells[slot].value ^ access.value, loads[at]) != 0 { return at }
    cells[slot].value = access.value
  }

  loads.size
}

// Takes a key to its own slot.
type Shift = Int where 8 <= it <= 60

inline fn shift_for(cells: [Cell]) -> Shift { Shift(64 - cells.size.trailing_zeros()) }

// Finds a key, and adds it if it's new.
fn Memory.slot_of(edit self, key: u64) -> Size? {
  is_roomy =
    2 * @count < @cells.size or (8 * @count < 7 * @cells.size and 2 * @displacement < @count)
  if not is_roomy { @grow() }
  home = Int(key >> shift_for(@cells))
  for probe in 0..max_probes {
    slot = (home + probe) & (@cells.size - 1)
    if @cells[slot].key == 0 {
      @cells[slot].key = key
      @count += 1
      @displacement += probe
    }

    if @cells[slot].key == key { return slot }
  }

  if 2 * @count < @cells.size { return none }
  @grow()
  @slot_of(key)
}

fn Memory.grow(edit self) {
  var cells = List.filled(2 * @cells.size, Cell {})
  @displacement = 0
  for cell in @cells {
    if cell.key == 0 { continue }
    var slot = Int(cell.key >> shift_for(cells))
    while cells[slot].key != 0 {
      slot = (slot + 1) & (cells.size - 1)
      @displacement += 1
    }

    cells[slot] = cell
  }

  @cells = cells
}
