// Decodes many hex numbers at once, with vectors. Each is first copied to a cell of 16 bytes, which
// has its digits at the end and zeros before them.
import cpu/simd512

pub const cell_bytes = 16

pub type Width = Int where 0 <= it <= cell_bytes

// The 16 bytes from position n keep the last n of a cell.
const sieve: List<u8> = List.filled(cell_bytes, u8(0)) + List.filled(cell_bytes, u8(255))

// Fills a cell from text that ends with `width` hex digits.
pub inline fn fill_cell(edit cell: [u8], text: [u8], width: Width) {
  require cell.size == cell_bytes, text.size == cell_bytes

  var digits = [u8(0); cell_bytes]
  keep = sieve[width..width + cell_bytes]
  for k in 0..cell_bytes { digits[k] = text[k] & keep[k] }
  cell.copy_from(digits)
}

// Sets the bits of each cell's value in its number, so an empty cell leaves that as it is.
pub simd fn decode(cells: [u8], edit numbers: [u64]) {
  require cells.size == cell_bytes * numbers.size

  simd512.enable()
  for i in 0..numbers.size {
    high = value_of(cells.load_le64(cell_bytes * i))
    low = value_of(cells.load_le64(cell_bytes * i + 8))
    numbers[i] |= (high <<% 32) | low
  }
}

const each_byte: u64 = 0x0101_0101_0101_0101

// The value of eight digits, with the first in the lowest byte. A zero byte counts as 0.
inline fn value_of(digits: u64) -> u64 {
  letters = (digits >> 6) & each_byte
  nibbles = (digits +% letters +% (letters <<% 3)) & (0x0f * each_byte)
  pairs = (nibbles <<% 4) | (nibbles >> 8)
  ((pairs & 0xff) << 24) | (pairs & 0xff_0000) | ((pairs >> 24) & 0xff00) | ((pairs >> 48) & 0xff)
}

test "a number's digits decode to it" (numbers: List<u64>, width: Width, is_upper: Bool) {
  var cells = List.filled(cell_bytes * numbers.size, u8(0))
  for i, number in numbers {
    digits = if is_upper { number.hex(width).upper_ascii() } else { number.hex(width) }
    text = digits.pad_start(cell_bytes, 'f')
    fill_cell(edit cells.chunk(i, cell_bytes), text, Width(digits.size))
  }

  var decoded = List.filled(numbers.size, u64(0))
  decode(cells, edit decoded)
  expect decoded == numbers
}
