// Judging a trace up to a line, with --until.
import random
import server/scenarios { run_command, write_file }
import ./answer { Question, answered, any_lines, any_question, damaged_lines }
import ./main { printed, refused, with_tool }
import ./samples { model_of, text_of }
import ./simulator
import ./trace { LineNumber }

const stale = "c0 store x 1\nc1 load x 1\nc0 store x 2\nc1 load x 2\nc1 load x 1\norder x 1 2\n"

test "--until judges the lines before a fault, and finds a cycle that a later fault hides"
    with scenarios {
  with_tool(() => {
    expect run_command("--model queued --until 4", input: stale) == printed(0, """
      valid up to line 4: an ordering of 4 accesses keeps the promise
      line 1: c0 store x 1
      line 2: c1 load x 1
      line 3: c0 store x 2
      line 4: c1 load x 2
      """)
    expect run_command("--model queued --until 5", input: "{stale}c2 load y 9\n") == printed(1, """
      broken: 3 accesses form a cycle
      line 3: c0 store x 2
        before line 4 by reads from: that load returned this store's value
      line 4: c1 load x 2
        before line 5 by program order: the model keeps a load before a later load
      line 5: c1 load x 1
        before line 3 by overwritten: x held 1 only before that store of 2
      """)

    garbage = "c0 store x 1\nc1 load x 7\nc1 load x 8\n"
    expect run_command("--model strict --until 2", input: garbage) == printed(1, """
      broken: 1 load returned a value that nobody wrote
      line 2: c1 load x 7
      """)
  })
}

test "init and order lines count after --until's line too" with scenarios {
  with_tool(() => {
    write_file(
      "run.trace",
      """
        # run 7
        c0 store 0x10 0x1
        c1 store 0x10 0x2
        c2 load 0x18 0x5
        c2 store 0x10 0x3
        order 0x10 0x2
        order 0x10 0x3
        order 0x10 0x1
        init 0x18 0x5

        """,
    )
    expect run_command("--model queued --until 4 run.trace") == printed(0, """
      valid up to line 4: an ordering of 3 accesses keeps the promise
      line 3: c1 store 0x10 0x2
      line 2: c0 store 0x10 0x1
      line 4: c2 load 0x18 0x5
      """)

    lost =
      "c0 store x 1\nc0 store x 2\nc0 atomic n 0 1\nc1 atomic n 0 2\norder n 1 2\norder x 2 1\n"
    expect run_command("--model queued --until 2", input: lost) == printed(1, """
      broken: 2 accesses form a cycle
      line 1: c0 store x 1
        before line 2 by program order: the model keeps a store before a later store
      line 2: c0 store x 2
        before line 1 by write order: x gets 2 before 1
      """)
  })
}

test "an update is lost once --until takes in both of its accesses" with scenarios {
  lost = "c0 atomic n 0 1\nc1 atomic n 0 2\norder n {each("1 2", "2 1")}\n"
  with_tool(() => {
    expect run_command("-q -m loose --until 1", input: lost)
      == printed(0, "valid up to line 1: an ordering of 1 access keeps the promise")
    expect run_command("-q -m loose --until 2", input: lost)
      == printed(1, "broken: 2 accesses form a cycle")
  })
}

test "an update isn't lost until --until takes in the store that came between" with scenarios {
  with_tool(() => {
    input = "c0 atomic n 0 2\nc1 store n 1\norder n 1 2\n"
    expect run_command("--model strict --until 1", input: input) == printed(0, """
      valid up to line 1: an ordering of 1 access keeps the promise
      line 1: c0 atomic n 0 2
      """)
  })
}

test "--until's line is printed without commas, even if the trace is shorter" with scenarios {
  (given, shown) = each(("2500", "2500"), ("1000000000", "1000000000"), ("010", "10"))
  with_tool(() => {
    input = "c0 atomic n 0 1\nc1 fence\n"
    expect run_command("--model loose --quiet --until {given}", input: input)
      == printed(0, "valid up to line {shown}: an ordering of 1 access keeps the promise")
  })
}

test "a correct simulator's trace is valid up to any line, whatever is still buffered" (seed: u32)
    with answer {
  var rng = random.new(seed)
  design = simulator.any_design(edit rng, 0.0)
  lines = ["z load 7 0"] + simulator.simulate_cores(design, 100, seed)
  model = model_of(if design.is_one_queue { "queued" } else { "banked" })
  for _ in 0..5 {
    until = LineNumber(rng.between(1, lines.size))
    count = lines[..until].count(
      line => [" load ", " store ", " atomic "].any(verb => line.contains(verb))
    )
    expect answered(text_of(lines), Question { model, is_quiet: true, until })
      .starts_with("true\nvalid up to line {until}: an ordering of {count} access")
  }
}

test "judging up to the last line or beyond changes only the words of a valid answer" (seed: u32)
    with answer {
  var rng = random.new(seed)
  for _ in 0..3 {
    lines = if rng.chance(0.5) { damaged_lines(edit rng) } else { any_lines(edit rng, 0.03) }
    question = any_question(edit rng)
    until = LineNumber(max(lines.size, 1) + rng.below(3))
    expect answered(text_of(lines), Question { ..question, until })
      == answered(text_of(lines), question).replace("valid:", "valid up to line {until}:")
  }
}

test "--until takes only a decimal number from 1 to a billion" with scenarios {
  with_tool(() => {
    for line in [
      "0",
      "1000000001",
      "4294967297",
      "9".repeat(30),
      "-1",
      "+1",
      "0x10",
      "1_0",
      "1,000",
      "1.0",
      "x",
    ] {
      expect run_command("--model queued --until {line}", input: "c0 store x 1\n")
        == refused("--until is a line from 1 to 1000000000")
    }

    for option in ["--until", "--until=", "--until --quiet"] {
      outcome = run_command("--model queued buffering.trace {option}")
      expect outcome.exit_code == 2 and outcome.stdout == "" and outcome.stderr.contains("--until")
    }
  })
}

test "--until gives no verdict on no accesses, or on a load without its store" with scenarios {
  with_tool(() => {
    input = "c1 fence\nc1 load x 1\nc1 load x 1\nc0 store x 1\n"
    expect run_command("-m strict --until 1", input: input)
      == refused("the trace has no loads or stores up to --until's line")
    expect run_command("-m strict --until 3", input: input)
      == refused("line 2: the value that this loaded is stored on line 4, which --until leaves out")
    expect run_command("-q -m strict --until 4", input: input)
      == printed(0, "valid up to line 4: an ordering of 3 accesses keeps the promise")
    expect run_command(
      "--model queued --until 2",
      input: "c1 load y 0\nc1 load x 1\nc0 store x 1\n",
    ) == refused("line 2: the value that this loaded is stored on line 3, which --until leaves out")
  })
}

test "--until refuses what's refused without it, wherever the fault is" with scenarios {
  input = each(
    "c0 store x 1\nc0 jump x 2\n",
    "c0 store x 1\nc0 store x 2\n",
    "c0 load x 7\nc0 store x 1\norder x 1 2\n",
    "c0 load x 0\nc0 load x 0",
    "c0 fence\nc0 store x 0\n",
    "c0 fence\nc0 fence\n",
  )
  with_tool(() => {
    expected = run_command("--model queued", input: input)
    expect expected.exit_code == 2
    expect run_command("--model queued --until 1", input: input) == expected
  })
}

test "a trace with a fault is refused in the same words up to any line" (seed: u32) with answer {
  var rng = random.new(seed)
  for _ in 0..3 {
    lines = damaged_lines(edit rng)
    text = text_of(lines) + if rng.chance(0.2) { "c0 fence" } else { "" }
    question = any_question(edit rng)
    whole = answered(text, question)
    part =
      answered(text, Question { ..question, until: LineNumber(rng.between(1, lines.size + 1)) })
    if whole.starts_with("Mistake") or part.starts_with("Mistake") { expect part == whole }
  }
}
