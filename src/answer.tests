// These compare all that's printed with what the graph of the whole trace gives. The helpers also
// serve until.tests, refusals.tests and changes.tests.
import random
import ./samples { input_of, model_of, text_of }
import ./simulator

with answer

pub fn take_output() -> Text { Stdout.out.take().utf8_lossy() }

pub fn printed(is_valid: Bool) -> Text { "{is_valid}\n{take_output()}" }

pub fn graphed(text: Str, question: Question) -> Text {
  printed(print_report(Report.new(samples.read(text), question.model), :pipe, question)) catch e {
    "{e}"
  }
}

// Returns what's printed, or else the failure, which have to be the same for a file and a stream.
// Nothing may be printed before a failure.
pub fn answered(text: [u8], question: Question) -> Text {
  io.save("trace", text)
  Stdin.input = copy text
  paths: List<Path?> = ["trace", none]
  outcomes = paths.map(path => printed(answer(path, question)) catch e {
    expect Stdout.out.is_empty()
    "{e}"
  })

  expect outcomes[0] == outcomes[1]
  outcomes[0]
}

// Returns none if the trace doesn't suit a replay.
fn replayed(text: Str, question: Question) -> Text? {
  input = input_of(text, question.block_bytes)
  {
    concluded = finish_replay(Replay.new(question.model), input, question)
    printed(print_conclusion(concluded, input, question))
  } catch e {
    match e {
      Unsuited(_) => none
      trace.NoAccesses(nothing) => "{nothing}"
      else => fail e
    }
  }
}

pub fn any_question(edit rng: random.Rng) -> Question {
  Question {
    model: samples.any_model(edit rng),
    is_quiet: rng.chance(0.2),
    block_bytes: BlockBytes(64 << rng.below(7)),
  }
}

pub fn any_lines(edit rng: random.Rng, slip_chance: F64) -> List<Text> {
  design = simulator.any_design(edit rng, slip_chance)
  simulator.simulate_cores(design, rng.between(0, 120), rng.below(1 << 30))
}

pub fn damaged_lines(edit rng: random.Rng) -> List<Text> {
  var lines = any_lines(edit rng, 0.0) + ["# The end."]
  (at, other) = (rng.below(lines.size), rng.below(lines.size))
  match rng.below(8) {
    0 => lines.remove(at)
    1 => lines.insert(at, copy lines[other])
    2 | 3 => lines.swap(at, other)
    4 => lines[at] = lines[at].replace(" 0x", " 0x0")
    5 => lines[at] = rng.choice(["c0 load x 0", "c0 lod 0 0", "init 0 3", "c0 load 0 1"]) else ""
    else => {}
  }

  lines
}

test "a replay gives the graph's verdict, and the very same cycle" (seed: u32) {
  var rng = random.new(seed), cycles = 0
  for _ in 0..1000 {
    text = text_of(any_lines(edit rng, rng.choice([0.005, 0.03, 0.2]) else 0.0))
    question = any_question(edit rng)
    found = replayed(text, question) else continue
    expect found == graphed(text, question)
    cycles += Int(found.contains("before line"))
    if cycles == 8 { break }
  }

  expect cycles == 8
}

test "a replay gives the graph's cycle for a misplaced atomic, however far off its values are" {
  gap = "z load 7 0;".repeat(each(0, 30))
  (start, initial) = each(("", 0), ("init 8 0", 0), ("init 8 5", 5))
  first =
    each("a store 8 1;{gap}order 8 1", "a atomic 8 {initial} 1;order 8 1", "b store 8 1;order 8 1")
  last = each("b store 8 3;{gap}order 8 3", "a atomic 8 1 3;order 8 3", "a atomic 8 3 3;order 8 3")
  question = Question { model: model_of(each("loose", "strict")), is_quiet: false, block_bytes: 64 }
  for old_value in [initial, 2, 3] {
    text = "{start};{first};{gap}b atomic 8 {old_value} 2;order 8 2;{gap}{last};".replace(";", "\n")
    expect replayed(text, question) == graphed(text, question)
  }
}

test "a replay gives the graph's ordering, in any model that permits the cores' design" (
  seed: u32,
) {
  var rng = random.new(seed)
  for _ in 0..10 {
    design = simulator.any_design(edit rng, 0.0)
    text = text_of(simulator.simulate_cores(design, 250, rng.below(1 << 30)))
    pairs = [model.Pair.load_load, :load_store, :store_store].filter(
      pair => rng.chance(0.6) and (design.is_one_queue or pair is not :store_store)
    )
    model = model.Model { keeps: model.Pairs.of(pairs), forwards: true }
    question = Question { ..any_question(edit rng), model, is_quiet: false }
    expect replayed(text, question) == graphed(text, question)
  }
}

test "a replay gives the graph's ordering if stores wait too long for hashed bins" (seed: u32) {
  var rng = random.new(seed)
  var lines = simulator.simulate_cores(simulator.any_design(edit rng, 0.0), 250, seed)
  at = rng.below(lines.size)
  lines.insert(at, "\n".repeat(5000))
  text = text_of(lines)
  question = Question {
    model: model_of(each("banked", "loose")),
    is_quiet: false,
    block_bytes: 4096,
  }

  // An atomic that's parted from its `order` line is left to the graph.
  if lines.get(at - 1) is some(line) and line.contains(" atomic ") {
    expect replayed(text, question) is none
    expect answered(text, question) == graphed(text, question)
  } else {
    expect replayed(text, question) == graphed(text, question)
  }
}

test "a file or a stream gets the graph's answer, whatever has happened to its lines" (seed: u32) {
  var rng = random.new(seed)
  for _ in 0..6 {
    lines = damaged_lines(edit rng)
    text = text_of(lines, if rng.chance(0.8) { "\n" } else { "\r\n" })
    question = any_question(edit rng)
    expect answered(text, question) == graphed(text, question)
  }
}

test "an address is printed as it was first spelled, however far back that was" {
  text = "a load 0x08 0x0\n{"a load 0x10 0x0\n".repeat(20)}a load 0x8 0x0\n"
  question = Question { model: model_of("queued"), is_quiet: false, block_bytes: 64 }
  expect answered(text, question).ends_with("line 22: a load 0x08 0x0\n")
}

test "a byte-order mark is dropped from the start of a file or a stream, and nowhere else" {
  question = Question { model: model_of("queued"), is_quiet: false, block_bytes: 64 }
  text = "a load 0x8 0x00\n".repeat(4)
  expect answered("\u{feff}{text}", question) == graphed(text, question)
  expect answered("{text}\u{feff}{text}", question).starts_with("Mistake \{ line: 5,")
}
