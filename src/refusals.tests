// The traces that get no verdict, and which fault is reported if there are several.
import random
import server/scenarios { CommandResult, run_command, write_file }
import ./answer { Question, answered, any_lines, any_question, graphed }
import ./main { printed, refused, with_tool }
import ./samples { model_of, text_of }
import ./simulator
import ./trace { LineNumber, NoAccesses }

// A trace that stops within a line.

fn truncated(line: Int) -> CommandResult {
  refused("line {line}: this line has no line break, so the trace may have been truncated")
}

test "a trace that stops within a line is refused" with scenarios {
  with_tool(() => {
    cut = "c0 store x 1\nc0 store x 12\norder x 1 12\nc0 load x 1"
    expect run_command("--model queued", input: cut) == truncated(4)
    whole = "c0 store x 1\r\nc0 store x 12\r\norder x 1 12\r\nc0 load x 12\r\n"
    expect run_command("--model queued", input: whole) == printed(0, """
      valid: an ordering of 3 accesses keeps the promise
      line 1: c0 store x 1
      line 2: c0 store x 12
      line 4: c0 load x 12
      """)

    write_file("run.trace", "c0 store x 1\nc0 store x 2\n# drai")
    expect run_command("--model queued --quiet run.trace") == truncated(3)
    expect run_command("--model queued", input: "# run 7\rc0 store x 1\rc1 load x 7\r")
      == truncated(1)
    expect run_command("--model queued", input: "c0 jump x 1\nc0 load x 0")
      == refused(`line 1: expected load, store, atomic or fence, but found "jump"`)
  })
}

fn truncation(line: Int) -> Text {
  message = "this line has no line break, so the trace may have been truncated"
  "{trace.Mistake { line, message }}"
}

test "a trace that stops within a line never gets a verdict, wherever that is" (seed: u32)
    with answer {
  var rng = random.new(seed)
  lines = any_lines(edit rng, rng.choice([0.0, 0.03]) else 0.0) + ["  # The end."]
  mark = if rng.chance(0.1) { "\u{feff}" } else { "" }
  whole = concat([mark, text_of(lines, if rng.chance(0.8) { "\n" } else { "\r\n" })])
  for _ in 0..10 {
    text = whole[..rng.between(1, whole.size)]
    if text.last() == '\n' { continue }
    expect answered(text, any_question(edit rng))
      == truncation(text.count(byte => byte == '\n') + 1)
  }
}

test "a last line with no break is refused whatever it holds, wherever the blocks end" with answer {
  last = each("a load 0x8 0x0", "a lod", "init 8 0", "order 8 1", "#", " ", "\r", "\0".repeat(700))
  for gap in 0..=64 {
    text = concat(["init 8 0\n", "a load 0x8 0x0\n".repeat(8), "\n".repeat(gap), last])
    question = Question { model: model_of("queued"), is_quiet: gap % 2 == 0, block_bytes: 64 }
    expect answered(text, question) == truncation(10 + gap)
  }
}

test "a trace that stops within or just after its byte-order mark is refused" with answer {
  question = Question { model: model_of("queued"), is_quiet: false }
  expect answered("\u{feff}".bytes[..each(1, 2, 3)], question) == truncation(1)
}

test "only an earlier line that can't be read is reported before a missing line break" with answer {
  question = Question { model: model_of("queued"), is_quiet: false, block_bytes: 64 }
  gap = "a fence\n".repeat(each(0, 20))
  for unreadable in ["a fence\na lod 8 0\n", "init 8 1\ninit 8 2\n", "init 8 1\ninit 8 1\n"] {
    expect answered("{unreadable}{gap}a fence", question) == graphed(unreadable, question)
  }

  for lines in [
    "a store 8 1\na store 8 2\n",
    "a fence\norder 8 1\n",
    "a store 8 0\norder 8 0\n",
    "a store 8 1\nb load 8 2\n",
  ] {
    expect answered("{lines}{gap}a fence", question) == truncation(3 + gap.count("\n"))
  }
}

// A trace with nothing to judge.

test "a trace with no loads or stores is refused, and one is enough" with scenarios {
  with_tool(() => {
    nothing = refused("the trace has no loads or stores")
    expect run_command("--model queued", input: "") == nothing
    expect run_command("--model queued", input: "# run 7\n") == nothing
    write_file("run.trace", "# run 7\n\ninit x 5\nc0 fence\n")
    expect run_command("--model loose --quiet run.trace") == nothing
    expect run_command("--model queued", input: "init x 5\nc0 load x 5\n") == printed(0, """
      valid: an ordering of 1 access keeps the promise
      line 2: c0 load x 5
      """)
  })
}

test "only a load or a store gets a trace judged, among any number of other lines" (seed: u32)
    with answer {
  var rng = random.new(seed)
  var lines = List.filled_by(rng.choice([0, 1, 5, 200]) else 0, at => match rng.below(5) {
    0 => ""
    1 => "# a load 8 0"
    2 => "c{at % 3} fence"
    3 => "a fence store-load"
    else => "init {100 + at} 1"
  })

  question = any_question(edit rng)
  expect answered(text_of(lines), question) == "{NoAccesses {}}"

  access = each("a load 8 0", "a store 8 1", "a store 8 1\norder 8 1", "a atomic 8 0 1\norder 8 1")
  lines.insert(rng.between(0, lines.size), access)
  expect answered(text_of(lines), question).starts_with("true\nvalid: an ordering of 1 access ")
}

test "any other fault is reported before a lack of loads and stores" with answer {
  question = Question { model: model_of("queued"), is_quiet: each(false, true), block_bytes: 64 }
  fences = "a fence\n".repeat(each(0, 20))
  expect answered("{fences}a fence", question) == truncation(fences.count("\n") + 1)
  for fault in ["a lod 8 0\n", "init 8 1\ninit 8 1\n", "order 8 1\n", "order 8 0\n"] {
    expected = graphed("{fences}{fault}", question)
    expect expected.starts_with("Mistake")
    expect answered("{fences}{fault}", question) == expected
  }
}

// A carriage return in a comment.

fn hidden_text(line: Int) -> CommandResult {
  refused("line {line}: a carriage return in a comment is followed by text that isn't a comment")
}

test "a progress note can't hide a load" with scenarios {
  with_tool(() => {
    expect run_command("--model queued", input: "c0 store x 1\n# 50%\rc1 load x 7\n")
      == hidden_text(2)
    write_file(
      "run.trace",
      "c0 store 0x10 0x1\norder 0x10 0x1 # 10%\r# 20%\r \tc1 load 0x10 0x1\r\nc0 jump 0x10 0x2\n",
    )
    expect run_command("--model queued --quiet --until 1 run.trace") == hidden_text(2)
    expect run_command("--model queued", input: "c0 jump x 1\n# 50%\rc1 load x 7\n")
      == refused(`line 1: expected load, store, atomic or fence, but found "jump"`)

    notes = "# 10%\r # 20%\r\r\nc0 store\rx 1 # 30%\r\t \n\rc1 load x 1\r\n"
    expect run_command("--model queued", input: notes) == printed(0, """
      valid: an ordering of 2 accesses keeps the promise
      line 2: c0 store x 1
      line 3: c1 load x 1
      """)
  })
}

// Whether a terminal would show some of this comment at the start of a line, with no # before it.
fn shows_bare_text(comment: Str) -> Bool {
  var is_at_start = false
  for byte in comment.bytes {
    if is_at_start and byte is not ' ' | '\t' | '\r' | '#' { return true }
    if byte is '\r' | '#' { is_at_start = byte == '\r' }
  }

  false
}

test "a comment is refused if a terminal would show bare text in it, and is otherwise ignored" (
  seed: u32,
) with answer {
  var rng = random.new(seed)
  pieces: List<Text> = [
    "\r",
    "\r",
    "\r#",
    "#",
    " ",
    "\t",
    "\u{b}",
    "\u{c}",
    "\0",
    "c1 load 0x8 0x7",
    " ".repeat(20_000),
  ]
  for _ in 0..10 {
    var lines = simulator.simulate_cores(simulator.any_design(edit rng, 0.03), 20, seed) + [""]
    question = Question { ..any_question(edit rng), until: if rng.chance(0.2) { 5 } else { none } }
    expected = answered(text_of(lines), question)
    comment = List.filled_by(rng.below(6), _ => pieces[rng.below(pieces.size)]).join("")
    at = rng.below(lines.size)
    lines[at].add("#{comment}")
    if shows_bare_text(comment) {
      found = answered(text_of(lines) + (rng.choice(["", "", "c0 lod\n", "c0"]) else ""), question)
      expect found.starts_with("Mistake \{ line: {at + 1},") and found.contains("carriage return")
    } else {
      expect answered(text_of(lines), question) == expected
    }

    expect answered(lines[..=at].join("\n"), question) == truncation(at + 1)
  }
}

// Other faults.

test "what can't be judged is refused" with scenarios {
  with_tool(() => {
    expect run_command("-m strict missing") == refused(`"missing": no such file or folder`)
    expect run_command("-m strict", input: "a load x 0\na lod x 0\n")
      == refused(`line 2: expected load, store, atomic or fence, but found "lod"`)
    expect run_command("-m strict", input: "a store x 1\nb store x 2\n")
      == refused("line 2: no order line places this store of 2 to x")
    expect run_command("-m tight buffering.trace")
      == refused("--model is strict, queued, banked, loose, or pairs such as load-load,store-store")
    expect run_command("buffering.trace").exit_code == 2
    expect run_command("--help").stdout.contains("--no-forwarding")
  })
}

test "an order line's value needs a store, even if a load returned it" with scenarios {
  with_tool(() => {
    expect run_command("--model queued", input: "c0 store x 1\nc1 load x 2\norder x 1 2\n")
      == refused("line 3: the order of x lists 2, but nothing stores it there")
  })
}

test "a mistake in a stream is reported without waiting for its end" with answer {
  Stdin.input = concat(["c0 load 0x8 0x0\n".repeat(20), "c0 lod\n", "c0 fence\n".repeat(100)])
  Stdin.stays_open = true
  untils: List<LineNumber?> = [none, 5]
  question = Question {
    model: model_of("queued"),
    is_quiet: true,
    until: each(untils),
    block_bytes: 64,
  }

  expect answer.answer(none, question) fails trace.Mistake { line: 21, .. }
}
