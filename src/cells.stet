// A hash table with linear probing, from a key to a value. Nearly every access misses the cache, so
// it's kept small: it may be over half full if few keys are out of place, as with addresses that
// are evenly spaced.

// The key's top bits are its hash. A vacant cell has the key 0.
pub data Cell { key: u64 = 0, value: u64 = 0 }

// Takes a key to its own slot.
pub type Shift = Int where 8 <= it <= 60

pub inline fn shift_for(size: Size) -> Shift { Shift(64 - size.trailing_zeros()) }

fn home_of(key: u64, size: Size) -> Int {
  require 4 <= size.trailing_zeros() <= 56
  claim never panics

  Int(key >> shift_for(size))
}

fn slot_after(slot: Int, size: Size) -> Int {
  if slot + 1 == size { 0 } else { slot + 1 }
}

// Whether a search from one slot meets another before it gets to a third.
spec fn is_between(from: Int, slot: Int, to: Int) -> Bool {
  if from <= to { from <= slot < to } else { slot >= from or slot < to }
}

// Whether a search from its own slot passes only other keys on a key's way to a slot.
spec fn leads_to(cells: [Cell], key: u64, to: Int) -> Bool {
  cells.size <= 1 << 56
    and cells.size.trailing_zeros() is 4..=56
    and 0 <= home_of(key, cells.size) < cells.size
    and every slot, cell in cells {
      if is_between(home_of(key, cells.size), slot, to) { cell.key != 0 and cell.key != key }
    }
}

pub spec fn is_table(cells: [Cell]) -> Bool {
  every slot, cell in cells {
    if cell.key == 0 { cell.value == 0 } else { leads_to(cells, cell.key, slot) }
  }
}

pub spec fn has_key(cells: [Cell], key: u64) -> Bool {
  key != 0 and any cell in cells { cell.key == key }
}

// A key that isn't there has the value 0.
pub spec fn value_of(cells: [Cell], key: u64) -> u64 {
  opaque

  claim if has_key(cells, key) {
    any cell in cells { cell.key == key and cell.value == result }
  } else {
    result == 0
  }

  if key == 0 { 0 } else { cells.first_where(cell => cell.key == key)?.value else 0 }
}

// Whether one key has a value now, and nothing else has changed.
pub spec fn is_set(after: [Cell], before: [Cell], key: u64, value: u64) -> Bool {
  is_table(after) and every other: u64 {
    has_key(after, other) == (has_key(before, other) or other == key)
      and value_of(after, other) == if other == key { value } else { value_of(before, other) }
  }
}

pub proof fn keys_have_one_cell(cells: [Cell]) {
  require is_table(cells)
  claim every b in 0..cells.size {
    every a in 0..b { cells[a].key == 0 or cells[a].key != cells[b].key }
  }

  claim every cell in cells { value_of(cells, cell.key) == cell.value }
}

proof fn writing_sets(cells: [Cell], slot: Int, cell: Cell) {
  require is_table(cells), 0 <= slot < cells.size, cell.key != 0, leads_to(cells, cell.key, slot)
  require cells[slot].key == 0 or cells[slot].key == cell.key
  claim is_set(cells.with_item_at(slot, cell), cells, cell.key, cell.value)
  claim cells[slot].key != 0 or not has_key(cells, cell.key)
}

pub inline fn set_value(edit cells: [Cell], slot: Int, value: u64) {
  proved require is_table(cells) and 0 <= slot < cells.size and cells[slot].key != 0
  claim is_set(cells, old cells, (old cells)[slot].key, value)
  claim cells == (old cells).with_item_at(slot, Cell { key: (old cells)[slot].key, value })

  cells[slot].value = value
}

pub data Table {
  cells: List<Cell> = List.filled(16, Cell {}),
  count: Size = 0,
  displacement: Size = 0,  // How far the keys are from their own slots, in all.
}

// Some regular spacings of addresses would crowd the table, and make it take quadratic time.
const max_probes = 200

// Finds a key, and adds it if it's new. Returns none if the table is crowded.
pub fn Table.slot_of(edit self, key: u64) -> Size? {
  proved require is_table(@cells) and key != 0
  claim is_table(@cells)
  claim if result is some(slot) {
    is_set(@cells, old @cells, key, value_of(old @cells, key))
      and slot < @cells.size
      and @cells[slot] == Cell { key, value: value_of(old @cells, key) }
      and (@count == old @count) == has_key(old @cells, key)
  }

  is_roomy =
    2 * @count < @cells.size or (8 * @count < 7 * @cells.size and 2 * @displacement < @count)
  if not is_roomy { @grow() }
  proof keys_have_one_cell(@cells)
  var slot = home_of(key, @cells.size)
  for probe in 0..max_probes {
    invariant slot >= @cells.size or leads_to(@cells, key, slot)

    if @cells[slot].key == key { return slot }
    if @cells[slot].key == 0 {
      proof writing_sets(@cells, slot, Cell { key })
      @cells[slot] = Cell { key }
      @count += 1
      @displacement += probe
      return slot
    }

    slot = slot_after(slot, @cells.size)
  }

  if 2 * @count < @cells.size { return none }
  @grow()
  @slot_of(key)
}

fn Table.grow(edit self) {
  proved require is_table(@cells)
  claim is_table(@cells) and @count == old @count
  claim every key: u64 {
    has_key(@cells, key) == has_key(old @cells, key)
      and value_of(@cells, key) == value_of(old @cells, key)
  }

  proof keys_have_one_cell(@cells)
  var cells = List.filled(2 * @cells.size, Cell {}), displacement: Size = 0
  for at, cell in @cells {
    invariant every key: u64 { has_key(cells, key) == has_key(@cells[..at], key) }
    invariant every key: u64 {
      if has_key(cells, key) { value_of(cells, key) == value_of(@cells, key) }
    }

    if cell.key == 0 { continue }
    var slot = home_of(cell.key, cells.size)
    while cells[slot].key != 0 {
      invariant slot >= cells.size or leads_to(cells, cell.key, slot)

      slot = slot_after(slot, cells.size)
      displacement += 1
    }

    proof writing_sets(cells, slot, cell)
    cells[slot] = cell
  }

  (@cells, @displacement) = (cells, displacement)
}
