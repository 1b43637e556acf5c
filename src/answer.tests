// These compare all that's printed with what the graph of the whole trace gives.
import random
import ./samples { input_of, model_of, text_of }
import ./simulator

with answer

pub fn take_output() -> Text { Stdout.out.take().utf8_lossy() }

pub fn printed(is_valid: Bool) -> Text { "{is_valid}\n{take_output()}" }

fn graphed(text: Str, question: Question) -> Text {
  printed(print_report(Report.new(samples.read(text), question.model), :stream, question)) catch e {
    "{e}"
  }
}

// Returns what's printed, or else the failure, which have to be the same for a file and a stream.
// Nothing may be printed before a failure.
pub fn answered(text: [u8], question: Question) -> Text {
  io.save("trace", text)
  Stdin.input = copy text
  paths: List<Path?> = ["trace", none]
  outcomes = paths.map(path => printed(answer(path, question)) catch e {
    expect Stdout.out.is_empty()
    "{e}"
  })

  expect outcomes[0] == outcomes[1]
  outcomes[0]
}

// Returns none if the trace doesn't suit a replay.
fn replayed(text: Str, question: Question) -> Text? {
  input = input_of(text, question.block_bytes)
  printed(by_replay(Replay.new(question.model), input, :stream, question)) catch e {
    match e {
      Unsuited(_) => none
      NoAccesses(nothing) => "{nothing}"
      else => fail e
    }
  }
}

pub fn any_question(edit rng: random.Rng) -> Question {
  Question {
    model: samples.any_model(edit rng),
    is_quiet: rng.chance(0.2),
    block_bytes: BlockBytes(64 << rng.below(7)),
  }
}

pub fn any_lines(edit rng: random.Rng, slip_chance: F64) -> List<Text> {
  design = simulator.any_design(edit rng, slip_chance)
  simulator.simulate_cores(design, rng.between(0, 120), rng.below(1 << 30))
}

test "a replay gives the graph's verdict, and the very same cycle" (seed: u32) {
  var rng = random.new(seed), cycles = 0
  for _ in 0..1000 {
    text = text_of(any_lines(edit rng, rng.choice([0.005, 0.03, 0.2]) else 0.0))
    question = any_question(edit rng)
    found = replayed(text, question) else continue
    expect found == graphed(text, question)
    cycles += Int(found.contains("before line"))
    if cycles == 8 { break }
  }

  expect cycles == 8
}

test "a replay gives the graph's cycle for a misplaced atomic, however far off its values are" {
  gap = "z load 7 0;".repeat(each(0, 30))
  (start, initial) = each(("", 0), ("init 8 0", 0), ("init 8 5", 5))
  first =
    each("a store 8 1;{gap}order 8 1", "a atomic 8 {initial} 1;order 8 1", "b store 8 1;order 8 1")
  last = each("b store 8 3;{gap}order 8 3", "a atomic 8 1 3;order 8 3", "a atomic 8 3 3;order 8 3")
  question = Question { model: model_of(each("loose", "strict")), is_quiet: false, block_bytes: 64 }
  for old_value in [initial, 2, 3] {
    text = "{start};{first};{gap}b atomic 8 {old_value} 2;order 8 2;{gap}{last};".replace(";", "\n")
    expect replayed(text, question) == graphed(text, question)
  }
}

test "a replay gives the graph's ordering, in any model that permits the cores' design" (
  seed: u32,
) {
  var rng = random.new(seed)
  for _ in 0..10 {
    design = simulator.any_design(edit rng, 0.0)
    text = text_of(simulator.simulate_cores(design, 250, rng.below(1 << 30)))
    pairs = [model.Pair.load_load, :load_store, :store_store].filter(
      pair => rng.chance(0.6) and (design.is_one_queue or pair is not :store_store)
    )
    model = model.Model { keeps: model.Pairs.of(pairs), forwards: true }
    question = Question { ..any_question(edit rng), model, is_quiet: false }
    expect replayed(text, question) == graphed(text, question)
  }
}

test "a replay gives the graph's ordering if stores wait too long for hashed bins" (seed: u32) {
  var rng = random.new(seed)
  var lines = simulator.simulate_cores(simulator.any_design(edit rng, 0.0), 250, seed)
  at = rng.below(lines.size)
  lines.insert(at, "\n".repeat(5000))
  text = text_of(lines)
  question = Question {
    model: model_of(each("banked", "loose")),
    is_quiet: false,
    block_bytes: 4096,
  }

  // An atomic that's parted from its `order` line is left to the graph.
  if lines.get(at - 1) is some(line) and line.contains(" atomic ") {
    expect replayed(text, question) is none
    expect answered(text, question) == graphed(text, question)
  } else {
    expect replayed(text, question) == graphed(text, question)
  }
}

pub fn damaged_lines(edit rng: random.Rng) -> List<Text> {
  var lines = any_lines(edit rng, 0.0) + ["# The end."]
  (at, other) = (rng.below(lines.size), rng.below(lines.size))
  match rng.below(8) {
    0 => lines.remove(at)
    1 => lines.insert(at, copy lines[other])
    2 | 3 => lines.swap(at, other)
    4 => lines[at] = lines[at].replace(" 0x", " 0x0")
    5 => lines[at] = rng.choice(["c0 load x 0", "c0 lod 0 0", "init 0 3", "c0 load 0 1"]) else ""
    else => {}
  }

  lines
}

test "a file or a stream gets the graph's answer, whatever has happened to its lines" (seed: u32) {
  var rng = random.new(seed)
  for _ in 0..6 {
    lines = damaged_lines(edit rng)
    text = text_of(lines, if rng.chance(0.8) { "\n" } else { "\r\n" })
    question = any_question(edit rng)
    expect answered(text, question) == graphed(text, question)
  }
}

fn truncation(line: Int) -> Text {
  message = "this line has no line break, so the trace may have been truncated"
  "{trace.Mistake { line, message }}"
}

test "a trace that stops within a line never gets a verdict, wherever that is" (seed: u32) {
  var rng = random.new(seed)
  lines = any_lines(edit rng, rng.choice([0.0, 0.03]) else 0.0) + ["  # The end."]
  mark = if rng.chance(0.1) { "\u{feff}" } else { "" }
  whole = concat([mark, text_of(lines, if rng.chance(0.8) { "\n" } else { "\r\n" })])
  for _ in 0..10 {
    text = whole[..rng.between(1, whole.size)]
    if text.last() == '\n' { continue }
    expect answered(text, any_question(edit rng))
      == truncation(text.count(byte => byte == '\n') + 1)
  }
}

test "a last line with no break is refused whatever it holds, wherever the blocks end" {
  last = each("a load 0x8 0x0", "a lod", "init 8 0", "order 8 1", "#", " ", "\r", "\0".repeat(700))
  for gap in 0..=64 {
    text = concat(["init 8 0\n", "a load 0x8 0x0\n".repeat(8), "\n".repeat(gap), last])
    question = Question { model: model_of("queued"), is_quiet: gap % 2 == 0, block_bytes: 64 }
    expect answered(text, question) == truncation(10 + gap)
  }
}

test "a trace that stops within or just after its byte-order mark is refused" {
  question = Question { model: model_of("queued"), is_quiet: false }
  expect answered("\u{feff}".bytes[..each(1, 2, 3)], question) == truncation(1)
}

test "only an earlier line that can't be read is reported before a missing line break" {
  question = Question { model: model_of("queued"), is_quiet: false, block_bytes: 64 }
  gap = "a fence\n".repeat(each(0, 20))
  for unreadable in ["a fence\na lod 8 0\n", "init 8 1\ninit 8 2\n", "init 8 1\ninit 8 1\n"] {
    expect answered("{unreadable}{gap}a fence", question) == graphed(unreadable, question)
  }

  for lines in [
    "a store 8 1\na store 8 2\n",
    "a fence\norder 8 1\n",
    "a store 8 0\norder 8 0\n",
    "a store 8 1\nb load 8 2\n",
  ] {
    expect answered("{lines}{gap}a fence", question) == truncation(3 + gap.count("\n"))
  }
}

test "only a load or a store gets a trace judged, among any number of other lines" (seed: u32) {
  var rng = random.new(seed)
  var lines = List.filled_by(rng.choice([0, 1, 5, 200]) else 0, at => match rng.below(5) {
    0 => ""
    1 => "# a load 8 0"
    2 => "c{at % 3} fence"
    3 => "a fence store-load"
    else => "init {100 + at} 1"
  })

  question = any_question(edit rng)
  expect answered(text_of(lines), question) == "{NoAccesses {}}"

  access = each("a load 8 0", "a store 8 1", "a store 8 1\norder 8 1", "a atomic 8 0 1\norder 8 1")
  lines.insert(rng.between(0, lines.size), access)
  expect answered(text_of(lines), question).starts_with("true\nvalid: an ordering of 1 access ")
}

test "any other fault is reported before a lack of loads and stores" {
  question = Question { model: model_of("queued"), is_quiet: each(false, true), block_bytes: 64 }
  fences = "a fence\n".repeat(each(0, 20))
  expect answered("{fences}a fence", question) == truncation(fences.count("\n") + 1)
  for fault in ["a lod 8 0\n", "init 8 1\ninit 8 1\n", "order 8 1\n", "order 8 0\n"] {
    expected = graphed("{fences}{fault}", question)
    expect expected.starts_with("Mistake")
    expect answered("{fences}{fault}", question) == expected
  }
}

test "a mistake in a stream is reported without waiting for its end" {
  Stdin.input = concat(["c0 load 0x8 0x0\n".repeat(20), "c0 lod\n", "c0 fence\n".repeat(100)])
  Stdin.stays_open = true
  untils: List<Line?> = [none, 5]
  question = Question {
    model: model_of("queued"),
    is_quiet: true,
    until: each(untils),
    block_bytes: 64,
  }

  expect answer(none, question) fails trace.Mistake { line: 21, .. }
}

test "an address is printed as it was first spelled, however far back that was" {
  text = "a load 0x08 0x0\n{"a load 0x10 0x0\n".repeat(20)}a load 0x8 0x0\n"
  question = Question { model: model_of("queued"), is_quiet: false, block_bytes: 64 }
  expect answered(text, question).ends_with("line 22: a load 0x08 0x0\n")
}

test "a byte-order mark is dropped from the start of a file or a stream, and nowhere else" {
  question = Question { model: model_of("queued"), is_quiet: false, block_bytes: 64 }
  text = "a load 0x8 0x00\n".repeat(4)
  expect answered("\u{feff}{text}", question) == graphed(text, question)
  expect answered("{text}\u{feff}{text}", question).starts_with("Mistake \{ line: 5,")
}

// Whether a terminal would show some of this comment at the start of a line, with no # before it.
fn shows_bare_text(comment: Str) -> Bool {
  var is_at_start = false
  for byte in comment.bytes {
    if is_at_start and byte is not ' ' | '\t' | '\r' | '#' { return true }
    if byte is '\r' | '#' { is_at_start = byte == '\r' }
  }

  false
}

test "a comment is refused if a terminal would show bare text in it, and is otherwise ignored" (
  seed: u32,
) {
  var rng = random.new(seed)
  pieces: List<Text> = [
    "\r",
    "\r",
    "\r#",
    "#",
    " ",
    "\t",
    "\u{b}",
    "\u{c}",
    "\0",
    "c1 load 0x8 0x7",
    " ".repeat(20_000),
  ]
  for _ in 0..10 {
    var lines = simulator.simulate_cores(simulator.any_design(edit rng, 0.03), 20, seed) + [""]
    question = Question { ..any_question(edit rng), until: if rng.chance(0.2) { 5 } else { none } }
    expected = answered(text_of(lines), question)
    comment = List.filled_by(rng.below(6), _ => pieces[rng.below(pieces.size)]).join("")
    at = rng.below(lines.size)
    lines[at].add("#{comment}")
    if shows_bare_text(comment) {
      found = answered(text_of(lines) + (rng.choice(["", "", "c0 lod\n", "c0"]) else ""), question)
      expect found.starts_with("Mistake \{ line: {at + 1},") and found.contains("carriage return")
    } else {
      expect answered(text_of(lines), question) == expected
    }

    expect answered(lines[..=at].join("\n"), question) == truncation(at + 1)
  }
}
