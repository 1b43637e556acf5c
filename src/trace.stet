// Reads a trace's text, a line at a time. README.md describes the format.
import ./model { Event, Id, Kind, Pairs }
import ./names { Names }

// Events and the graph's nodes are numbered in 32 bits, and there are three nodes to an event.
pub const max_lines = 1_000_000_000

pub type LineNumber = u32 where it <= max_lines

// A value as it stands in the text. For a fence, only the line means anything.
pub data Mention { line: LineNumber, value: u64 = 0, is_hex: Bool = false }

Mention is Shown {
  fn text(self) -> Text {
    if @is_hex { "0x{@value.hex(1)}" } else { "{@value}" }
  }
}

// What the `init` and `order` lines say about one address.
pub data History { initial: Mention? = none, order: List<Mention> = [] }

pub data Trace {
  events: List<Event> = [],        // Their versions are 0 until versions.stet has worked them out.
  mentions: List<Mention> = [],    // One for each event. An atomic's is the value that it stored.
  olds: Map<Id, Mention> = Map(),  // For each atomic, the value that it returned.
  histories: List<History> = [],   // One for each address.
  cores: Names = Names.new(),
  addresses: Names = Names.new(),
  line_count: LineNumber = 0,
}

// The value that a load or an atomic returned.
pub fn Trace.returned(self, id: Id) -> Mention {
  if @events[id].action is :access(:atomic) { @olds[id] } else { @mentions[id] }
}

// How many events are on lines 1 to `until`, or on any line if that's none.
pub fn Trace.count_up_to(self, until: LineNumber?) -> Size {
  claim result <= @mentions.size
  claim if until is some(line) {
    (every mention in @mentions[..result] { mention.line <= line })
      and (result == @mentions.size or @mentions[result].line > line)
  } else {
    result == @mentions.size
  }

  last = until else return @mentions.size
  @mentions.find_where(mention => mention.line > last) else @mentions.size
}

// A fault in the trace's text, which says nothing about the simulated cores.
pub data Mistake { line: Int, message: Text }

pub fn truncated(line: Int) -> Mistake {
  Mistake { line, message: "this line has no line break, so the trace may have been truncated" }
}

// The trace has no load and no store, so there's nothing to judge.
pub data NoAccesses {}

const blank = ascii_set(" \t\r")

pub inline fn without_comment(line: [u8]) -> [u8] { line[..line.find_or_end('#')] }

// A terminal shows what follows a CR as if it began a line. So this returns none unless each such
// part of the comment is blank, or is a comment too.
pub inline fn without_checked_comment(line: [u8]) -> [u8]? {
  text = without_comment(line)
  if text.size == line.size { return line }
  var at = text.size
  while line[at..].find('\r') is some(distance) {
    at = line.skip(at + distance + 1, blank)
    if at < line.size and line[at] is not '#' | '\n' { return none }
  }

  text
}

pub fn Trace.add_line(edit self, line: [u8]) {
  number = LineNumber.of(Int(@line_count) + 1) else fail Mistake {
    line: Int(@line_count) + 1,
    message: "a trace can have at most a billion lines",
  }

  @add_line_at(number, line)
}

// An excerpt skips lines, and already knows the versions that an access's event should have.
pub fn Trace.add_line_at(
  edit self,
  number: LineNumber,
  line: [u8],
  version: u32 = 0,
  old_version: u32 = 0,
) {
  @line_count = number
  text = without_checked_comment(line) else fail Mistake {
    line: @line_count,
    message: "a carriage return in a comment is followed by text that isn't a comment",
  }

  var words = text.words()
  first = words.next() else return
  if first == "init" {
    address = @read_address(words.next())
    @set_initial(address, @read_value(words.next()))
  } else if first == "order" {
    address = @read_address(words.next())
    var word = words.next()
    loop {
      value = @read_value(word)
      @histories[address].order.push(value)
      word = words.next()
      if word is none { break }
    }
  } else {
    core = @cores.intern(first) else fail @expected("a core, init or order", first)
    verb = words.next()
    if verb is some(word) and word == "fence" {
      @add_fence(core, words.next())
    } else {
      kind = parse_kind(verb) else fail @expected("load, store, atomic or fence", verb)
      address = @read_address(words.next())
      if kind is :atomic { @olds[Id(@events.size)] = @read_value(words.next()) }
      @mentions.push(@read_value(words.next()))
      @events.push(Event { action: :access(kind), core, address, version, old_version })
    }
  }

  if words.next() is some(extra) { fail @expected("the end of the line", extra) }
}

fn parse_kind(word: [u8]?) -> Kind? {
  verb = try word
  if verb == "load" { return :load }
  if verb == "store" { :store } else if verb == "atomic" { :atomic } else { none }
}

fn Trace.add_fence(edit self, core: u32, word: [u8]?) {
  pairs = match word {
    none => model.all_pairs
    some(list) => Pairs.parse(list) else fail @expected("pairs such as load-load,store-load", word)
  }

  @mentions.push(Mention { line: @line_count })
  @events.push(Event { action: :fence(pairs), core })
}

fn Trace.set_initial(edit self, address: u32, value: Mention) {
  if @histories[address].initial is some(earlier) {
    name = @addresses.spellings[address]
    fail Mistake {
      line: value.line,
      message: "line {earlier.line} already gave the initial contents of {name}",
    }
  }

  @histories[address].initial = value
}

fn Trace.read_address(edit self, word: [u8]?) -> u32 {
  some(name) = word else fail @expected("an address", word)
  address = @addresses.intern(name) else fail @expected("an address", word)
  if address == @histories.size { @histories.push(History {}) }
  address
}

fn Trace.read_value(self, word: [u8]?) -> Mention {
  some(digits) = word else fail @expected("a value", word)
  value = names.parse_number(digits) else fail @expected("an unsigned 64-bit value", word)
  Mention { line: @line_count, value, is_hex: names.is_hex(digits) }
}

fn Trace.expected(self, wanted: Str, found: [u8]?) -> Mistake {
  shown = match found {
    none => "the line ends"
    some(word) =>
      "found \"{word.first_items(40).utf8_lossy()}{if word.size > 40 { "..." } else { "" }}\""
  }

  Mistake { line: @line_count, message: "expected {wanted}, but {shown}" }
}
