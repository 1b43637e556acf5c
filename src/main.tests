// These tests run the real main on a simulated machine.
import sim
import server/scenarios { CommandResult, run_command, start_command, write_file }

pub const buffering = """
  # Each core stores, and then misses the other's store.
  c0 store x 1
  c0 load y 0
  c1 store y 1
  c1 load x 0

  """

pub fn with_tool(scene: fn()) {
  scenarios.run(main, autostart: false, files: [("buffering.trace", buffering)], scene)
}

pub fn printed(exit_code: u8, lines: Str) -> CommandResult {
  CommandResult { exit_code, stdout: "{lines}\n" }
}

pub fn refused(message: Str) -> CommandResult {
  CommandResult { exit_code: 2, stderr: "memjudge: {message}\n" }
}

test "a valid trace gets an ordering" with scenarios {
  with_tool(() => {
    expect run_command("--model queued buffering.trace") == printed(0, """
      valid: an ordering of 4 accesses keeps the promise
      line 5: c1 load x 0
      line 2: c0 store x 1
      line 3: c0 load y 0
      line 4: c1 store y 1
      """)
  })
}

test "a broken promise gets a cycle" with scenarios {
  with_tool(() => {
    expect run_command("--model strict buffering.trace") == printed(1, """
      broken: 4 accesses form a cycle
      line 2: c0 store x 1
        before line 3 by program order: the model keeps a store before a later load
      line 3: c0 load y 0
        before line 4 by overwritten: y held 0 only before that store of 1
      line 4: c1 store y 1
        before line 5 by program order: the model keeps a store before a later load
      line 5: c1 load x 0
        before line 2 by overwritten: x held 0 only before that store of 1
      """)
    expect run_command("-q -m store-load -", input: buffering)
      == printed(1, "broken: 4 accesses form a cycle")
  })
}

test "the other rules are worded" with scenarios {
  with_tool(() => {
    input = "init 0x40 0xa\r\n0 store 64 0xB\r\n0 load 0x40 10\r\n"
    expect run_command("-m loose", input: input) == printed(1, """
      broken: 2 accesses form a cycle
      line 2: 0 store 0x40 0xb
        before line 3 by own store: a core sees its earlier stores, but that load returned the older 10
      line 3: 0 load 0x40 10
        before line 2 by overwritten: 0x40 held 10 only before that store of 0xb
      """)
    fenced = "a store x 2\na fence store-store\na store y 1\nb load y 1\nb fence\n\nb store x 1\norder x 1 2\n"
    expect run_command("-m loose", input: fenced) == printed(1, """
      broken: 4 accesses form a cycle
      line 1: a store x 2
        before line 3 by fence on line 2: it keeps a store before a later store
      line 3: a store y 1
        before line 4 by reads from: that load returned this store's value
      line 4: b load y 1
        before line 7 by fence on line 5: it keeps a load before a later store
      line 7: b store x 1
        before line 1 by write order: x gets 1 before 2
      """)
    expect run_command("-m loose --no-forwarding", input: "a store x 1\na load x 0\n").stdout
      .contains(
        "line 2 by same address: the model keeps a store before a later load at one address\n"
      )
  })
}

test "a load of a value that nobody wrote is an error in every model" with scenarios {
  options = "-m {each(model.Preset.all).name}{each("", " --no-forwarding")}"
  with_tool(() => {
    expect run_command(options, input: "{buffering}c1 load x 2\nc2 load z 1\n") == printed(1, """
      broken: 2 loads returned a value that nobody wrote
      line 6: c1 load x 2
      line 7: c2 load z 1
      """)
  })
}

test "a lost update is a cycle, and so is an atomic that read its own result" with scenarios {
  with_tool(() => {
    lost = "c0 atomic n 0 1\nc1 atomic n 0 2\norder n 1 2\n"
    expect run_command("--model loose", input: lost) == printed(1, """
      broken: 2 accesses form a cycle
      line 1: c0 atomic n 0 1
        before line 2 by write order: n gets 1 before 2
      line 2: c1 atomic n 0 2
        before line 1 by atomicity: n went from 0 to 2 in one step, with no room for that store of 1
      """)

    own = "init n 4\nc0 atomic n 5 5\n"
    expect run_command("--model strict", input: own) == printed(1, """
      broken: 1 access forms a cycle
      line 2: c0 atomic n 5 5
        before line 2 by reads from: that load returned this store's value
      """)
  })
}

test "a lock gets an ordering, with each atomic once" with scenarios {
  with_tool(() => {
    write_file(
      "run.trace",
      """
        c0 atomic lock 0 0xA1
        order lock 0xa1
        c0 store data 7
        c0 store lock 0xa0
        order lock 0xa0
        c1 atomic lock 160 0xb1
        order lock 0xb1
        c1 load data 7

        """,
    )
    expect run_command("--model queued run.trace") == printed(0, """
      valid: an ordering of 5 accesses keeps the promise
      line 1: c0 atomic lock 0 0xa1
      line 3: c0 store data 7
      line 4: c0 store lock 0xa0
      line 6: c1 atomic lock 160 0xb1
      line 8: c1 load data 7
      """)
  })
}

test "an atomic stays in order where any pair that it makes is kept" with scenarios {
  with_tool(() => {
    crossed = "c0 atomic x 0 1\nc0 load y 0\nc1 atomic y 0 2\nc1 load x 0\n"
    expect run_command("--model queued", input: crossed) == printed(1, """
      broken: 4 accesses form a cycle
      line 1: c0 atomic x 0 1
        before line 2 by program order: the model keeps a load before a later load
      line 2: c0 load y 0
        before line 3 by overwritten: y held 0 only before that store of 2
      line 3: c1 atomic y 0 2
        before line 4 by program order: the model keeps a load before a later load
      line 4: c1 load x 0
        before line 1 by overwritten: x held 0 only before that store of 1
      """)

    free = "c0 store data 42\nc0 atomic flag 0 1\nc1 load flag 1\nc1 load data 0\n"
    expect run_command("--model banked", input: free) == printed(0, """
      valid: an ordering of 4 accesses keeps the promise
      line 2: c0 atomic flag 0 1
      line 3: c1 load flag 1
      line 4: c1 load data 0
      line 1: c0 store data 42
      """)

    fenced =
      "c0 store data 42\nc0 fence store-load\nc0 atomic flag 0 1\nc1 load flag 1\nc1 load data 0\n"
    expect run_command("--model banked", input: fenced) == printed(1, """
      broken: 4 accesses form a cycle
      line 1: c0 store data 42
        before line 3 by fence on line 2: it keeps a store before a later load
      line 3: c0 atomic flag 0 1
        before line 4 by reads from: that load returned this store's value
      line 4: c1 load flag 1
        before line 5 by program order: the model keeps a load before a later load
      line 5: c1 load data 0
        before line 1 by overwritten: data held 0 only before that store of 42
      """)
  })
}

test "an atomic needs a value that somebody wrote, and a place in its order" with scenarios {
  with_tool(() => {
    unwritten = "c0 atomic n 9 1\nc1 load n 1\nc1 load n 8\n"
    expect run_command("--model queued", input: unwritten) == printed(1, """
      broken: 2 loads returned a value that nobody wrote
      line 1: c0 atomic n 9 1
      line 3: c1 load n 8
      """)

    unplaced = "c0 store n 1\nc1 atomic n 1 2\norder n 1\n"
    expect run_command("--model queued", input: unplaced)
      == refused("line 2: no order line places this store of 2 to n")
    expect run_command("-q -m loose", input: "c0 atomic n 0 1\n")
      == printed(0, "valid: an ordering of 1 access keeps the promise")
  })
}

test "a store and a later atomic at one address are kept by a pair that isn't forwarded"
    with scenarios {
  (option, later) = each(("", "store"), (" --no-forwarding", "load"))
  with_tool(() => {
    input = "a store n 2\na atomic n 0x0 1\norder n 1 2\n"
    expect run_command("-m loose{option}", input: input) == printed(1, """
      broken: 2 accesses form a cycle
      line 1: a store n 2
        before line 2 by same address: the model keeps a store before a later {later} at one address
      line 2: a atomic n 0x0 1
        before line 1 by write order: n gets 1 before 2
      """)
  })
}

test "a reader that goes away ends the tool with 141" with scenarios {
  with_tool(() => {
    process = start_command("-m strict buffering.trace")
    process.close_output()
    expect process.wait_for_exit(1m) == 141
  })
}

test "--model and --until are refused if they're repeated, but a flag isn't" with scenarios {
  with_tool(() => {
    for first in [
      "-m strict", "-mqueued", "-qm queued", "--model=queued", "--model strict", "-m junk",
    ] {
      for second in ["-m queued", "--model queued", "--model=junk"] {
        expect run_command("{first} {second}", input: buffering)
          == refused("--model was given twice (see --help)")
      }
    }

    for untils in ["--until 4 --until=2", "--until 0 --until 2", "--until=2 - --until=2"] {
      expect run_command("--model strict {untils}", input: buffering)
        == refused("--until was given twice (see --help)")
    }

    expect run_command(
      "--model strict --quiet -q --no-forwarding --no-forwarding",
      input: buffering,
    ) == printed(1, "broken: 4 accesses form a cycle")
  })
}

test "without forwarding, a load of a core's own store keeps that store in order" with scenarios {
  with_tool(() => {
    input = "c0 store x 1\nc0 load x 1\nc0 load y 0\nc1 store y 1\nc1 load y 1\nc1 load x 0\n"
    expect run_command("--model queued --no-forwarding", input: input) == printed(1, """
      broken: 6 accesses form a cycle
      line 1: c0 store x 1
        before line 2 by same address: the model keeps a store before a later load at one address
      line 2: c0 load x 1
        before line 3 by program order: the model keeps a load before a later load
      line 3: c0 load y 0
        before line 4 by overwritten: y held 0 only before that store of 1
      line 4: c1 store y 1
        before line 5 by same address: the model keeps a store before a later load at one address
      line 5: c1 load y 1
        before line 6 by program order: the model keeps a load before a later load
      line 6: c1 load x 0
        before line 1 by overwritten: x held 0 only before that store of 1
      """)
  })
}

test "a core or an address is printed as it was first spelled, and a value in its own base"
    with scenarios {
  with_tool(() => {
    write_file(
      "run.trace",
      "\u{feff}init 0x40 007\n1 store 64 0xFFFFFFFFFFFFFFFF\n0x1 load 0x040 7\norder 64 18446744073709551615\n",
    )
    expect run_command("--model loose run.trace") == printed(1, """
      broken: 2 accesses form a cycle
      line 2: 1 store 0x40 0xffffffffffffffff
        before line 3 by own store: a core sees its earlier stores, but that load returned the older 7
      line 3: 1 load 0x40 7
        before line 2 by overwritten: 0x40 held 7 only before that store of 0xffffffffffffffff
      """)
  })
}

test "an edge cites the first fence that orders it, and none if the model does" with scenarios {
  with_tool(() => {
    writer =
      "c0 store data 42\nc0 fence load-store\nc0 fence store-store\nc0 fence\nc0 store flag 1\n"
    reader = "c1 load flag 1\nc1 fence\nc1 load data 0\n"
    expect run_command("--model load-load,store-load", input: writer + reader) == printed(1, """
      broken: 4 accesses form a cycle
      line 1: c0 store data 42
        before line 5 by fence on line 3: it keeps a store before a later store
      line 5: c0 store flag 1
        before line 6 by reads from: that load returned this store's value
      line 6: c1 load flag 1
        before line 8 by program order: the model keeps a load before a later load
      line 8: c1 load data 0
        before line 1 by overwritten: data held 0 only before that store of 42
      """)
  })
}

test "an atomic that returned a far later store's value is in a cycle with it" with scenarios {
  with_tool(() => {
    busy = "c2 load 0x100 0x0\n".repeat(1000)
    write_file(
      "run.trace",
      "c0 atomic 0x8 0x2 0x1\norder 0x8 0x1\n{busy}c1 store 0x8 0x2\norder 0x8 0x2\n",
    )
    expect run_command("--model queued run.trace") == printed(1, """
      broken: 2 accesses form a cycle
      line 1: c0 atomic 0x8 0x2 0x1
        before line 1003 by write order: 0x8 gets 0x1 before 0x2
      line 1003: c1 store 0x8 0x2
        before line 1 by reads from: that load returned this store's value
      """)
  })
}

test "0 can be stored if an init gives other contents, even on a later line" with scenarios {
  with_tool(() => {
    input = "c1 load x 0\nc0 store x 0\nc2 load x 5\ninit x 5\n"
    expect run_command("--model strict -", input: input) == printed(0, """
      valid: an ordering of 3 accesses keeps the promise
      line 3: c2 load x 5
      line 2: c0 store x 0
      line 1: c1 load x 0
      """)
  })
}
