// Reads a passage of a trace into columns, with a row for each line.
//
// It takes only what a simulator prints as it runs: addresses that are numbers, and one value on
// each `order` line. For anything else, right or wrong, it returns none, and leaves the trace to
// trace.stet.
import masks
import cpu/simd512
import ./hex { cell_bytes }
import ./model { Kind, Pairs }
import ./names { Names }
import ./style { Style }
import ./trace

// The text is read in strides, which are short enough to stay in the nearest cache.
const stride_bytes = 1 << 14
const stride_lines = 384

// Bytes that may be read on either side of a passage's lines, so that loads can be a fixed size.
pub const margin_before = 64
pub const margin_after = stride_bytes + 64

// Whole lines, each with its line break, in `bytes[start..end]`.
pub data Passage { bytes: List<u8>, start: Size, end: Size }
  where margin_before <= start <= end <= bytes.size - margin_after

// Places in a passage have 32 bits.
pub const max_passage_bytes = 1 << 31

// A `drain` is an `order` line.
pub type Op = load | store | atomic | drain | fence | init | blank

pub fn Op.loads(self) -> Bool { self is :load | :atomic }

pub fn Op.stores(self) -> Bool { self is :store | :atomic }

pub fn Op.kind(self) -> Kind? {
  match self {
    :load => :load
    :store => :store
    :atomic => :atomic
    :drain | :fence | :init | :blank => none
  }
}

// Cores are numbered from 1, and 0 is for the lines that have none.
const max_cores = 4095

// Returns none for a core that has had another spelling.
pub fn number_core(edit cores: Names, word: [u8]) -> u16? {
  core = try cores.intern(word)
  if core < max_cores and cores.spellings[core].bytes == word { u16(core + 1) } else { none }
}

pub data Lines {
  ops: List<Op> = [],
  cores: List<u16> = [],
  addresses: List<u64> = [],
  values: List<u64> = [],  // For an atomic, what it stored. For a fence, the bits of its pairs.
  old_values: List<u64> = [],  // What each atomic returned. It ends where the rest would be 0.
  starts: List<u32> = [],  // Where each line begins in the passage, and then where the last ends.
  value_offsets: List<u8> = [],  // Where a usual line's value has its digits, and 0 for any other.
  core_names: Names = Names.new(),
  style: Style = Style.new(),
}

pub data Line { op: Op, core: u16 = 0, address: u64 = 0, value: u64 = 0, old_value: u64 = 0 }

pub fn Line.kind(self) -> Kind? { @op.kind() }

// The value that a load or an atomic returned.
pub fn Line.returned(self) -> u64 {
  if @op is :atomic { @old_value } else { @value }
}

pub spec fn Line.as_load(self) -> Line {
  Line { op: :load, core: @core, address: @address, value: @returned() }
}

// Whether it's a fence for any pair that two such accesses make.
pub fn Line.keeps(self, earlier: Kind, later: Kind) -> Bool {
  @op is :fence and @value < 16 and Pairs.of_bits(u8(@value)).orders(earlier, later)
}

pub fn Lines.size(self) -> Size { @ops.size }

// Whether each column has all of the rows.
pub spec fn Lines.is_even(self) -> Bool {
  @cores.size == @ops.size
    and @addresses.size == @ops.size
    and @values.size == @ops.size
    and @old_values.size <= @ops.size
}

pub fn Lines.push(edit self, line: Line) {
  claim if (old self).is_even() { @is_even() and @all() == (old self).all() + [line] }

  @add_old_value(@size(), line.old_value)
  @ops.push(line.op)
  @cores.push(line.core)
  @addresses.push(line.address)
  @values.push(line.value)
  @value_offsets.push(0)
}

// No later row has one yet.
fn Lines.add_old_value(edit self, row: Size, value: u64) {
  if value == 0 { return }
  @old_values.grow_to(row, 0)
  @old_values.push(value)
}

pub fn Lines.old_value(self, row: Size) -> u64 { @old_values.get(row) else 0 }

pub fn Lines.row(self, row: Size) -> Line {
  Line {
    op: @ops[row],
    core: @cores[row],
    address: @addresses[row],
    value: @values[row],
    old_value: @old_value(row),
  }
}

// Its rows, for claims.
pub spec fn Lines.all(self) -> [Line] {
  claim result.size == @ops.size
  claim every row, line in result {
    line.op == @ops[row]
      and line.core == (@cores.get(row) else 0)
      and line.address == (@addresses.get(row) else 0)
      and line.value == (@values.get(row) else 0)
      and line.old_value == (@old_values.get(row) else 0)
  }

  range_list(0, @ops.size).map(row => Line {
    op: @ops[row],
    core: @cores.get(row) else 0,
    address: @addresses.get(row) else 0,
    value: @values.get(row) else 0,
    old_value: @old_values.get(row) else 0,
  })
}

// It has the names of all of the cores.
pub fn Lines.first_rows(self, count: Size) -> Lines {
  Lines {
    ops: copy @ops[..count],
    cores: copy @cores[..count],
    addresses: copy @addresses[..count],
    values: copy @values[..count],
    old_values: copy @old_values.first_items(count),
    starts: copy @starts[..=count],
    value_offsets: copy @value_offsets[..count],
    core_names: @core_names,
  }
}

pub simd fn Lines.count(self, op: Op) -> Size {
  var count: Size = 0
  for first in 0..@size() by 64 { count += @mask(first, op).count_ones() }
  count
}

// Has a bit for each of the 64 rows from `first` that has this op. Going through a mask's bits
// takes one branch that's hard to predict, where testing each row would take dozens.
pub inline fn Lines.mask(self, first: Size, op: Op) -> u64 {
  claim every k in 0..64 { has_bit(result, k) == (@ops.get(first + k) == op) }

  if first + 64 > @size() { return last_mask(@ops[first..], op) }
  ops = @ops[first..first + 64]
  masks.bitmask_x64(k => ops[k] == op)
}

// The same for the stores and the atomics.
pub inline fn Lines.store_mask(self, first: Size) -> u64 {
  claim every k in 0..64 {
    has_bit(result, k) == (@ops.get(first + k) is some(:store | :atomic))
  }

  if first + 64 > @size() {
    return last_mask(@ops[first..], :store) | last_mask(@ops[first..], :atomic)
  }

  ops = @ops[first..first + 64]
  masks.bitmask_x64(k => ops[k].stores())
}

fn last_mask(ops: [Op], op: Op) -> u64 { masks.bitmask_x64(k => ops.get(k) == op) }

// The rows that have bits in a mask, in order.
pub data Rows { first: Size, left: u64 }

pub spec fn Rows.has_left(self, row: Int) -> Bool {
  @first <= row < @first + 64 and has_bit(@left, row - @first)
}

// The next row, or else the end of the 64.
pub spec fn Rows.position(self) -> Int {
  claim @first <= result <= @first + 64
  claim result == @first + 64 or @has_left(result)
  claim every row in @first..result { not @has_left(row) }

  @first + masks.first_set_bit(@left)
}

pub Rows is Iterator {
  inline fn next(edit self) -> Size? {
    claim @first == old @first
    claim if result is some(row) {
      row == (old self).position() < @position()
    } else {
      self == old self and @position() == @first + 64
    }

    claim every row in @first..@first + 64 {
      @has_left(row) == ((old self).has_left(row) and result != row)
    }

    if @left == 0 { return none }
    row = @first + masks.first_set_bit(@left)
    @left = masks.clear_first_set_bit(@left)
    row
  }
}

pub inline fn rows_in(mask: u64, first: Size) -> Rows { Rows { first, left: mask } }

pub simd fn Lines.rows_of(self, op: Op) -> List<u32> {
  claim every row in result { @ops.get(row) == op }
  claim every row, other in @ops {
    if other == op {
      any found in result { found == row }
    }
  }

  var rows = List<u32>()
  for first in 0..@size() by 64 {
    for row in rows_in(@mask(first, op), first) {
      invariant every r in first..first + 64 {
        _rest.has_left(r) == (r >= _rest.position() and @ops.get(r) == op)
      }

      invariant every r in rows { @ops.get(r) == op }
      invariant every r, other in @ops {
        if r < _rest.position() and other == op {
          any found in rows { found == r }
        }
      }

      rows.push(u32(row))
    }
  }

  rows
}

// The rows of the stores and the atomics.
pub fn Lines.store_rows(self) -> List<u32> { (@rows_of(:store) + @rows_of(:atomic)).sorted() }

pub simd fn Lines.has_named_cores(self) -> Bool {
  claim if result {
    every line in @all() { line.core <= @core_names.spellings.size }
  }

  last = u16(@core_names.spellings.size)
  @cores.count(core => core > last) == 0
}

pub simd fn Lines.stores_zero(self) -> Bool {
  simd512.enable()
  values = @values[..@size()]
  var found: u8 = 0
  for row, op in @ops { found |= u8(Int(op.stores() & (values[row] == 0))) }
  found != 0
}

pub fn Lines.scan(passage: Passage) -> Lines? { scan_onto(Lines {}, passage) }

pub fn Lines.scan_again(passage: Passage) -> Lines {
  Lines.scan(passage) else panic("these lines have been scanned before")
}

// The same, with an extra blank row before the passage's own.
pub fn Lines.scan_after_blank(passage: Passage) -> Lines {
  var blank = Lines { starts: [u32(passage.start)] }
  blank.push(Line { op: :blank })
  scan_onto(blank, passage) else panic("these lines have been scanned before")
}

fn scan_onto(take lines: Lines, passage: Passage) -> Lines? {
  if passage.end - passage.start > max_passage_bytes { return none }

  var scanner = Scanner {}, at = passage.start
  lines.reserve((passage.end - passage.start) / 24)
  lines.starts.push(u32(at))
  while at < passage.end {
    window = passage.bytes[at - margin_before..at + margin_after]
    count = scanner.survey(window, min(passage.end - at, stride_bytes))
    if count == 0 {
      long_line = passage.bytes[at..at + passage.bytes[at..].find_or_end('\n')]
      lines.push(try lines.parse(long_line))
      at += long_line.size + 1
      lines.starts.push(u32(at))
    } else {
      if not scanner.add_stride(window, count, u32(at - margin_before), edit lines) { return none }
      at += scanner.starts[count] - margin_before
    }
  }

  lines
}

pub fn Lines.reserve(edit self, count: Size) {
  @ops.reserve(count)
  @cores.reserve(count)
  @value_offsets.reserve(count)
  @addresses.reserve(count)
  @values.reserve(count)
  @starts.reserve(count)
}

// Reads any one line, a word at a time.
fn Lines.parse(edit self, line: [u8]) -> Line? {
  var words = (try trace.without_checked_comment(line)).words()
  first = words.next() else return Line { op: :blank }
  var op = Op.drain, core: u16 = 0
  if first == "init" {
    op = :init
  } else if first != "order" {
    core = try number_core(edit @core_names, first)
    verb = try words.next()
    if verb == "fence" {
      pairs = if words.next() is some(list) { try Pairs.parse(list) } else { model.all_pairs }
      if words.next() is not none { return none }
      return Line { op: :fence, core, value: pairs.bits }
    }

    op = if verb == "load" {
      :load
    } else if verb == "store" {
      :store
    } else if verb == "atomic" {
      :atomic
    } else {
      return none
    }
  }

  spelling = try words.next()
  address = try names.parse_number(spelling)
  old_value = if op is :atomic { try names.parse_number(try words.next()) } else { 0 }
  value = try names.parse_number(try words.next())
  if words.next() is not none { return none }
  @style.add(Style.of_number(spelling))
  Line { op, core, address, value, old_value }
}

// A usual line has a form, such as "c3 load 0x" or "order 0x", and then just the address's digits,
// " 0x" and the value's digits. A form is learned from the first line that has it. It's 8 to 16
// bytes long, so its first eight and its last eight cover it. A short line that's a full fence is a
// form too, with its line break.
data Form { first: u64 = 0, last: u64 = 0, size: u32 = 0, core: u16 = 0, op: Op = :blank }

const form_bits = 9
const before_value = " 0x".bytes.load_le64_padded()

type Slot = Int where 0 <= it < 1 << form_bits

// The hash leaves out the last bytes, so that it needn't wait until they've been found.
inline fn home_slot(first: u64) -> Slot {
  Slot((first *% 0x9e37_79b9_7f4a_7c15) >> (64 - form_bits))
}

inline fn Form.matches(self, first: u64, last: u64, size: Int) -> Bool {
  @first == first and @last == last and @size == size
}

// A stride's window begins with the margin before its first line.
const window_bytes = margin_before + margin_after
const max_rows = stride_lines + 64

type Offset = u16 where margin_before <= it <= margin_before + stride_bytes
type Row = Int where 0 <= it <= max_rows

type Scanner {
  forms: [Form; 1 << form_bits] = [Form {}; 1 << form_bits],  // A hash table, at most half full.
  form_count: Int = 0,

  // The rest is for one stride.
  starts: [Offset; max_rows + 1] = [margin_before; max_rows + 1],
  stops: [u8; window_bytes / 8] = [0; window_bytes / 8],  // A bit for each byte but a hex digit.
  ops: [Op; max_rows] = [:blank; max_rows],
  cores: [u16; max_rows] = [0; max_rows],
  value_offsets: [u8; max_rows] = [0; max_rows],
  address_widths: [u8; max_rows] = [0; max_rows],
  address_cells: [u8; cell_bytes * max_rows] = [0; cell_bytes * max_rows],
  value_cells: [u8; cell_bytes * max_rows] = [0; cell_bytes * max_rows],
}

inline fn is_hex_digit(byte: u8) -> Bool { (byte -% '0' < 10) | ((byte | 0x20) -% 'a' < 6) }

// Finds the line breaks and the hex digits in up to `size` bytes, and returns the number of whole
// lines.
simd fn Scanner.survey(edit self, window: [u8], size: Size) -> Row {
  require window.size == window_bytes, size <= stride_bytes

  simd512.enable()
  var count: Row = 0
  for at in margin_before..margin_before + size by 64 {
    if count >= stride_lines { break }
    bytes = window[at..at + 64]
    @stops.store_le64(at / 8, masks.bitmask_x64(k => not is_hex_digit(bytes[k])))
    var breaks = masks.bitmask_x64(k => bytes[k] == '\n')
    found = breaks.count_ones()

    // Always writing three saves a branch that would be hard to predict.
    for k in 0..3 { @starts[count + 1 + k] = take_break(edit breaks, at) }
    for k in 3..found { @starts[count + 1 + k] = take_break(edit breaks, at) }
    count += found
  }

  while count > 0 and @starts[count] > margin_before + size { count -= 1 }
  count
}

// Removes the first break among the 64 bytes from `at`, and returns the place after it. If there's
// none, that's the place after them all.
inline fn take_break(edit breaks: u64, at: Int) -> Offset {
  require margin_before <= at <= margin_before + stride_bytes - 64

  after = at + 1 + (breaks | (1 << 63)).trailing_zeros()
  breaks = masks.clear_first_set_bit(breaks)
  Offset(after)
}

// Adds the lines that were surveyed, or returns false if there's one that it doesn't take.
fn Scanner.add_stride(edit self, window: [u8], count: Row, shift: u32, edit lines: Lines) -> Bool {
  require window.size == window_bytes

  first = lines.size()
  lines.addresses.grow_by(count, 0)
  lines.values.grow_by(count, 0)
  var row = @take_usual(window, 0, count)
  while row < count {
    text = window[@starts[row]..@starts[row + 1]]
    line = @known_fence(text) else {
      parsed = lines.parse(text) else return false
      @learn(text, parsed)
      parsed
    }

    (lines.addresses[first + row], lines.values[first + row]) = (line.address, line.value)
    lines.add_old_value(first + row, line.old_value)
    (@ops[row], @cores[row]) = (line.op, line.core)
    (@value_offsets[row], @address_widths[row]) = (0, 0)
    @address_cells.chunk(row, cell_bytes).fill(0)
    @value_cells.chunk(row, cell_bytes).fill(0)
    row = @take_usual(window, row + 1, count)
  }

  address_cells = @address_cells[..cell_bytes * count]
  hex.decode(address_cells, edit lines.addresses[first..])
  hex.decode(@value_cells[..cell_bytes * count], edit lines.values[first..])
  lines.style.add(Style.of_cells(address_cells, @address_widths[..count], lines.addresses[first..]))
  lines.ops.extend(@ops[..count])
  lines.cores.extend(@cores[..count])
  lines.value_offsets.extend(@value_offsets[..count])
  lines.starts.grow_by(count, 0)
  edit starts = lines.starts.last_items(count)
  for at in 0..count { starts[at] = shift + @starts[at + 1] }
  true
}

// Takes usual lines, and returns the first row that isn't one or has a new form. It reads each line
// from its end, where the bitmap gives both widths at once.
simd fn Scanner.take_usual(edit self, window: [u8], from: Row, count: Row) -> Row {
  require window.size == window_bytes

  for row in from..count {
    start = Int(@starts[row])
    end = Int(@starts[row + 1]) - 1

    // The top bit is for the line's last byte.
    stops = @stops.load_le64((end + 7) / 8 - 8) <<% (-end & 7)
    value_width = stops.leading_zeros()
    if not (1 <= value_width <= cell_bytes) { return row }
    address_width = (stops <<% (value_width + 3)).leading_zeros()
    if not (1 <= address_width <= cell_bytes) { return row }
    address_end = end - value_width - 3
    if window.load_le32(address_end) & 0xff_ffff != before_value { return row }

    form_end = address_end - address_width
    (first, last) = (window.load_le64(start), window.load_le64(form_end - 8))
    var slot = home_slot(first)
    if not @forms[slot].matches(first, last, form_end - start) {
      slot = @slot_of(first, last, form_end - start)
      if @forms[slot].size == 0 { return row }
    }

    form = @forms[slot]
    (@ops[row], @cores[row]) = (form.op, form.core)
    @value_offsets[row] = u8(address_end + 3 - start)
    @address_widths[row] = u8(address_width)
    address_text = window[address_end - cell_bytes..address_end]
    hex.fill_cell(edit @address_cells.chunk(row, cell_bytes), address_text, address_width)
    hex.fill_cell(
      edit @value_cells.chunk(row, cell_bytes),
      window[end - cell_bytes..end],
      value_width,
    )
  }

  count
}

// Returns the slot that has a form, or else the vacant one where it belongs.
inline fn Scanner.slot_of(self, first: u64, last: u64, size: Int) -> Slot {
  var slot = home_slot(first)
  while @forms[slot].size != 0 and not @forms[slot].matches(first, last, size) {
    slot = (slot + 1) % @forms.size
  }

  slot
}

fn Scanner.known_fence(self, line: [u8]) -> Line? {
  if line.size < 8 { return none }
  form = @forms[@slot_of(line.load_le64(0), line.load_le64(line.size - 8), line.size)]
  if form.op is :fence {
    Line { op: :fence, core: form.core, value: model.all_pairs.bits }
  } else {
    none
  }
}

// Learns the form of a line that has been parsed, if it has one.
fn Scanner.learn(edit self, line: [u8], parsed: Line) {
  if 2 * @form_count >= @forms.size { return }
  (name, some(rest)) = line.first_items(16).cut(' ') else return
  ending = match parsed.op {
    :load => "load 0x"
    :store => "store 0x"
    :drain => "0x"
    :fence => "fence\n"
    :atomic | :init | :blank => return
  }

  if name.is_empty() or name.any(byte => byte.is_space()) or not rest.starts_with(ending) { return }
  size = name.size + 1 + ending.size
  (first, last) = (line.load_le64(0), line.load_le64(size - 8))
  edit form = @forms[@slot_of(first, last, size)]
  if form.size != 0 { return }
  form = Form { first, last, size: u32(size), core: parsed.core, op: parsed.op }
  @form_count += 1
}
