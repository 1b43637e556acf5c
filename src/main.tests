// These tests run the real main on a simulated machine. The helpers also serve atomics.tests,
// until.tests, refusals.tests and changes.tests, which have a subject each.
import server/scenarios { CommandResult, run_command, start_command, write_file }

pub const buffering = """
  # Each core stores, and then misses the other's store.
  c0 store x 1
  c0 load y 0
  c1 store y 1
  c1 load x 0

  """

pub fn with_tool(scene: fn()) {
  scenarios.run(main, autostart: false, files: [("buffering.trace", buffering)], scene)
}

pub fn printed(exit_code: u8, lines: Str) -> CommandResult {
  CommandResult { exit_code, stdout: "{lines}\n" }
}

pub fn refused(message: Str) -> CommandResult {
  CommandResult { exit_code: 2, stderr: "memjudge: {message}\n" }
}

test "a valid trace gets an ordering" with scenarios {
  with_tool(() => {
    expect run_command("--model queued buffering.trace") == printed(0, """
      valid: an ordering of 4 accesses keeps the promise
      line 5: c1 load x 0
      line 2: c0 store x 1
      line 3: c0 load y 0
      line 4: c1 store y 1
      """)
  })
}

test "0 can be stored if an init gives other contents, even on a later line" with scenarios {
  with_tool(() => {
    input = "c1 load x 0\nc0 store x 0\nc2 load x 5\ninit x 5\n"
    expect run_command("--model strict -", input: input) == printed(0, """
      valid: an ordering of 3 accesses keeps the promise
      line 3: c2 load x 5
      line 2: c0 store x 0
      line 1: c1 load x 0
      """)
  })
}

test "a broken promise gets a cycle" with scenarios {
  with_tool(() => {
    expect run_command("--model strict buffering.trace") == printed(1, """
      broken: 4 accesses form a cycle
      line 2: c0 store x 1
        before line 3 by program order: the model keeps a store before a later load
      line 3: c0 load y 0
        before line 4 by overwritten: y held 0 only before that store of 1
      line 4: c1 store y 1
        before line 5 by program order: the model keeps a store before a later load
      line 5: c1 load x 0
        before line 2 by overwritten: x held 0 only before that store of 1
      """)
    expect run_command("-q -m store-load -", input: buffering)
      == printed(1, "broken: 4 accesses form a cycle")
  })
}

test "without forwarding, a load of a core's own store keeps that store in order" with scenarios {
  with_tool(() => {
    input = "c0 store x 1\nc0 load x 1\nc0 load y 0\nc1 store y 1\nc1 load y 1\nc1 load x 0\n"
    expect run_command("--model queued --no-forwarding", input: input) == printed(1, """
      broken: 6 accesses form a cycle
      line 1: c0 store x 1
        before line 2 by same address: the model keeps a store before a later load at one address
      line 2: c0 load x 1
        before line 3 by program order: the model keeps a load before a later load
      line 3: c0 load y 0
        before line 4 by overwritten: y held 0 only before that store of 1
      line 4: c1 store y 1
        before line 5 by same address: the model keeps a store before a later load at one address
      line 5: c1 load y 1
        before line 6 by program order: the model keeps a load before a later load
      line 6: c1 load x 0
        before line 1 by overwritten: x held 0 only before that store of 1
      """)
  })
}

test "an edge cites the first fence that orders it, and none if the model does" with scenarios {
  with_tool(() => {
    writer =
      "c0 store data 42\nc0 fence load-store\nc0 fence store-store\nc0 fence\nc0 store flag 1\n"
    reader = "c1 load flag 1\nc1 fence\nc1 load data 0\n"
    expect run_command("--model load-load,store-load", input: writer + reader) == printed(1, """
      broken: 4 accesses form a cycle
      line 1: c0 store data 42
        before line 5 by fence on line 3: it keeps a store before a later store
      line 5: c0 store flag 1
        before line 6 by reads from: that load returned this store's value
      line 6: c1 load flag 1
        before line 8 by program order: the model keeps a load before a later load
      line 8: c1 load data 0
        before line 1 by overwritten: data held 0 only before that store of 42
      """)
  })
}

test "the other rules are worded" with scenarios {
  with_tool(() => {
    input = "init 0x40 0xa\r\n0 store 64 0xB\r\n0 load 0x40 10\r\n"
    expect run_command("-m loose", input: input) == printed(1, """
      broken: 2 accesses form a cycle
      line 2: 0 store 0x40 0xb
        before line 3 by own store: a core sees its earlier stores, but that load returned the older 10
      line 3: 0 load 0x40 10
        before line 2 by overwritten: 0x40 held 10 only before that store of 0xb
      """)
    fenced = "a store x 2\na fence store-store\na store y 1\nb load y 1\nb fence\n\nb store x 1\norder x 1 2\n"
    expect run_command("-m loose", input: fenced) == printed(1, """
      broken: 4 accesses form a cycle
      line 1: a store x 2
        before line 3 by fence on line 2: it keeps a store before a later store
      line 3: a store y 1
        before line 4 by reads from: that load returned this store's value
      line 4: b load y 1
        before line 7 by fence on line 5: it keeps a load before a later store
      line 7: b store x 1
        before line 1 by write order: x gets 1 before 2
      """)
    expect run_command("-m loose --no-forwarding", input: "a store x 1\na load x 0\n").stdout
      .contains(
        "line 2 by same address: the model keeps a store before a later load at one address\n"
      )
  })
}

test "a core or an address is printed as it was first spelled, and a value in its own base"
    with scenarios {
  with_tool(() => {
    write_file(
      "run.trace",
      "\u{feff}init 0x40 007\n1 store 64 0xFFFFFFFFFFFFFFFF\n0x1 load 0x040 7\norder 64 18446744073709551615\n",
    )
    expect run_command("--model loose run.trace") == printed(1, """
      broken: 2 accesses form a cycle
      line 2: 1 store 0x40 0xffffffffffffffff
        before line 3 by own store: a core sees its earlier stores, but that load returned the older 7
      line 3: 1 load 0x40 7
        before line 2 by overwritten: 0x40 held 7 only before that store of 0xffffffffffffffff
      """)
  })
}

test "a load of a value that nobody wrote is an error in every model" with scenarios {
  options = "-m {each(model.Preset.all).name}{each("", " --no-forwarding")}"
  with_tool(() => {
    expect run_command(options, input: "{buffering}c1 load x 2\nc2 load z 1\n") == printed(1, """
      broken: 2 loads returned a value that nobody wrote
      line 6: c1 load x 2
      line 7: c2 load z 1
      """)
  })
}

test "--model and --until are refused if they're repeated, but a flag isn't" with scenarios {
  with_tool(() => {
    for first in [
      "-m strict", "-mqueued", "-qm queued", "--model=queued", "--model strict", "-m junk",
    ] {
      for second in ["-m queued", "--model queued", "--model=junk"] {
        expect run_command("{first} {second}", input: buffering)
          == refused("--model was given twice (see --help)")
      }
    }

    for untils in ["--until 4 --until=2", "--until 0 --until 2", "--until=2 - --until=2"] {
      expect run_command("--model strict {untils}", input: buffering)
        == refused("--until was given twice (see --help)")
    }

    expect run_command(
      "--model strict --quiet -q --no-forwarding --no-forwarding",
      input: buffering,
    ) == printed(1, "broken: 4 accesses form a cycle")
  })
}

test "a reader that goes away ends the tool with 141" with scenarios {
  with_tool(() => {
    process = start_command("-m strict buffering.trace")
    process.close_output()
    expect process.wait_for_exit(1m) == 141
  })
}
