// Numbers the cores or the addresses of a trace from 0, in the order of their first mentions.

pub type Names {
  pub readonly spellings: List<Text> = [],  // As each was first written.
  by_number: Map<u64, u32> = Map(),
  by_word: Map<List<u8>, u32> = Map(),
}

const word_bytes = ascii_set_where(c => c is '!'..='~')

pub fn Names.new() -> Names { Names {} }

pub fn is_hex(word: [u8]) -> Bool { word.size >= 2 and word[0] == '0' and word[1] is 'x' | 'X' }

// Reads an unsigned 64-bit number, in decimal or as 0x and hex digits.
pub fn parse_number(word: [u8]) -> u64? {
  if is_hex(word) { word[2..].parse_digits_u64(16) } else { word.to_u64() }
}

// Returns none unless the word is a number, or is printable ASCII that begins with a letter or `_`.
// Numbers are compared by value, so 16 and 0x10 are the same address.
pub fn Names.intern(edit self, word: [u8]) -> u32? {
  next = u32(@spellings.size)
  first = try word.first()
  if first.is_digit() {
    id = @by_number.get_or_insert(try parse_number(word), next)
    if id != next { return id }
  } else {
    if @by_word.get(word) is some(id) { return id }
    if not (first.is_letter() or first == '_') or word.skip(0, word_bytes) < word.size {
      return none
    }

    @by_word[copy word] = next
  }

  @spellings.push(word.utf8_lossy())
  next
}

test parse_number {
  "0"                    => 0
  "010"                  => 10
  "0xfF"                 => 255
  "18446744073709551615" => u64.max_value()
  "0XFFFFFFFFFFFFFFFF"   => u64.max_value()
  "18446744073709551616" => none
  "0x10000000000000000"  => none
  "0x"                   => none
  "-1"                   => none
  "1f"                   => none
}

test "a number is one name however it's spelled, and a word's case matters" {
  var names = Names.new()
  expect ["0x10", "x", "16", "X", "x", "_a[1]"].map(word => names.intern(word))
    == [0, 1, 0, 2, 1, 3]
  expect names.intern(each("", "1f", "-x", "é", "xé")) is none
  expect names.spellings == ["0x10", "x", "X", "_a[1]"]
}
