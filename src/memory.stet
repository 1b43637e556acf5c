// Replays what memory holds, as `init` lines and drained stores change it.
import ./buffers { Row }
import ./lines { Lines }

// A hash table with linear probing, at most half full. A cell whose key is 0 is vacant.
pub type Memory { cells: List<Cell>, count: Size = 0 }

data Cell { key: u64 = 0, value: u64 = 0 }

// Each step can be undone, so no two addresses share a key. The top bits are the hash.
inline fn key_of(address: u64) -> u64 { (address ^ keyless) *% 0x9e37_79b9_7f4a_7c15 }

const keyless: u64 = 0xa5c3_0000_0000_0000

// Some regular spacings of addresses would crowd the table, and make it take quadratic time.
const max_probes = 200

const rows_ahead = 24

pub fn Memory.new() -> Memory { Memory { cells: List.filled(16, Cell {}) } }

// Returns the loads that didn't return what memory held. Returns none if an `init` isn't its
// address's first mention, or the table can't take an address.
pub fn Memory.replay(edit self, lines: Lines) -> List<Row>? {
  var misread = List<Row>(), row = replay_known(edit @cells, lines, 0)
  while row < lines.size() {
    (op, value) = (lines.ops[row], lines.values[row])
    if op is not :blank {
      if 2 * @count >= @cells.size { @grow() }
      key = key_of(lines.addresses[row])
      edit cell = @cells[try find(@cells, key)]
      if key == 0 or (op is :init and cell.key == key) { return none }
      @count += Int(cell.key == 0)
      cell.key = key
      if op is :init | :drain { cell.value = value }
      if op is :load and value != cell.value { misread.push(Row(row)) }
    }

    row = replay_known(edit @cells, lines, row + 1)
  }

  misread
}

// Stops at a new address, an `init` or a load of another value, and returns that row.
simd fn replay_known(edit cells: [Cell], lines: Lines, from: Size) -> Size {
  size = lines.size()
  (ops, addresses, values) = (lines.ops[..], lines.addresses[..size], lines.values[..size])
  shift = 64 - cells.size.trailing_zeros()
  for row in from..size {
    cells.prefetch(Int.wrap(key_of(addresses[min(row + rows_ahead, size - 1)]) >> (shift & 63)))
    key = key_of(addresses[row])
    var slot = Int.wrap(key >> (shift & 63))
    while cells[slot].key != key {
      if cells[slot].key == 0 { return row }
      slot = (slot + 1) & (cells.size - 1)
    }

    (op, held, value) = (ops[row], cells[slot].value, values[row])
    if ((op is :load) & (held != value)) | (op is :init) | (key == 0) { return row }
    cells[slot].value = if op is :drain { value } else { held }
  }

  size
}

// Returns the slot that has this key, or the vacant one where it belongs.
fn find(cells: [Cell], key: u64) -> Size? {
  home = Int(key >> (64 - cells.size.trailing_zeros()))
  for slot in home..home + max_probes {
    found = cells[slot & (cells.size - 1)].key
    if found == key or found == 0 { return slot & (cells.size - 1) }
  }

  none
}

fn Memory.grow(edit self) {
  var cells = List.filled(2 * @cells.size, Cell {})
  shift = 64 - cells.size.trailing_zeros()
  for cell in @cells {
    if cell.key == 0 { continue }
    var slot = Int(cell.key >> shift)
    while cells[slot].key != 0 { slot = (slot + 1) & (cells.size - 1) }
    cells[slot] = cell
  }

  @cells = cells
}
