// Sums up how a trace's addresses are spelled. An address is printed as it was first spelled, and
// if they all have one style, any line that mentions it will do for that.
import cpu/simd512
import ./hex
import ./names

pub type Style {
  prefixes: u8 = 0,  // A bit for each that was used.
  has_lower: Bool = false,
  has_upper: Bool = false,
  fewest_digits: Int = Int.max_value(),
  most_padded: Int = 0,  // The most digits in an address that has a leading zero.
}

const no_prefix: u8 = 1
const lower_prefix: u8 = 2
const upper_prefix: u8 = 4

pub fn Style.new() -> Style { Style {} }

// If so, no address had two spellings.
pub fn Style.is_uniform(self) -> Bool {
  @prefixes.count_ones() <= 1 and not (@has_lower and @has_upper) and @most_padded <= @fewest_digits
}

pub fn Style.add(edit self, other: Style) {
  @prefixes |= other.prefixes
  @has_lower |= other.has_lower
  @has_upper |= other.has_upper
  @fewest_digits = min(@fewest_digits, other.fewest_digits)
  @most_padded = max(@most_padded, other.most_padded)
}

pub fn Style.of_number(word: [u8]) -> Style {
  is_hex = names.is_hex(word)
  digits = if is_hex { word[2..] } else { word }
  Style {
    prefixes: if not is_hex {
      no_prefix
    } else if word[1] == 'x' {
      lower_prefix
    } else {
      upper_prefix
    },
    has_lower: digits.any(digit => digit is 'a'..='f'),
    has_upper: digits.any(digit => digit is 'A'..='F'),
    fewest_digits: digits.size,
    most_padded: if digits.size > 1 and digits[0] == '0' { digits.size } else { 0 },
  }
}

// The style of addresses that were written with 0x, from their cells (hex.stet), their counts of
// digits and their values. Those with no digits are left out.
pub simd fn Style.of_cells(cells: [u8], widths: [u8], addresses: [u64]) -> Style {
  require widths.size == addresses.size

  simd512.enable()
  var highest: u8 = 0, highest_flipped: u8 = 0
  for digit in cells {
    highest = max(highest, digit)
    highest_flipped = max(highest_flipped, digit ^ 0x20)
  }

  // Taking 1 from each width puts those of 0 last.
  var fewest_less_1: u8 = 255
  for width in widths { fewest_less_1 = min(fewest_less_1, width -% 1) }

  var most_padded: u64 = 0
  for i, address in addresses {
    width = u64(widths[i])

    // With no digits the shift wraps around, which doesn't matter to a width of 0.
    first_digit = address >> ((4 *% width -% 4) & 63)
    most_padded = max(most_padded, if first_digit == 0 { width } else { 0 })
  }

  if fewest_less_1 >= hex.cell_bytes { return Style {} }
  Style {
    prefixes: lower_prefix,
    has_lower: highest >= 'a',
    has_upper: highest_flipped >= 'a',
    fewest_digits: Int(fewest_less_1) + 1,
    most_padded: if most_padded > 1 { Int(most_padded) } else { 0 },
  }
}

fn is_one_style(words: Str) -> Bool {
  var style = Style.new()
  for word in words.words() { style.add(Style.of_number(word)) }
  style.is_uniform()
}

test is_one_style {
  "0x0 0x8 0xabc"         => true
  "0x00A0 0x0000 0xFFFF0" => true
  "0 16 200"              => true
  "16 0x20"               => false
  "0x1 0X2"               => false
  "0xa 0xB"               => false
  "0x001 0x20"            => false
  "0x001 0x0002"          => false
}
