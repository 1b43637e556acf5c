// What the real main prints for traces with atomics.
import server/scenarios { run_command, write_file }
import ./main { printed, refused, with_tool }

test "a lock gets an ordering, with each atomic once" with scenarios {
  with_tool(() => {
    write_file(
      "run.trace",
      """
        c0 atomic lock 0 0xA1
        order lock 0xa1
        c0 store data 7
        c0 store lock 0xa0
        order lock 0xa0
        c1 atomic lock 160 0xb1
        order lock 0xb1
        c1 load data 7

        """,
    )
    expect run_command("--model queued run.trace") == printed(0, """
      valid: an ordering of 5 accesses keeps the promise
      line 1: c0 atomic lock 0 0xa1
      line 3: c0 store data 7
      line 4: c0 store lock 0xa0
      line 6: c1 atomic lock 160 0xb1
      line 8: c1 load data 7
      """)
  })
}

test "an atomic stays in order where any pair that it makes is kept" with scenarios {
  with_tool(() => {
    crossed = "c0 atomic x 0 1\nc0 load y 0\nc1 atomic y 0 2\nc1 load x 0\n"
    expect run_command("--model queued", input: crossed) == printed(1, """
      broken: 4 accesses form a cycle
      line 1: c0 atomic x 0 1
        before line 2 by program order: the model keeps a load before a later load
      line 2: c0 load y 0
        before line 3 by overwritten: y held 0 only before that store of 2
      line 3: c1 atomic y 0 2
        before line 4 by program order: the model keeps a load before a later load
      line 4: c1 load x 0
        before line 1 by overwritten: x held 0 only before that store of 1
      """)

    free = "c0 store data 42\nc0 atomic flag 0 1\nc1 load flag 1\nc1 load data 0\n"
    expect run_command("--model banked", input: free) == printed(0, """
      valid: an ordering of 4 accesses keeps the promise
      line 2: c0 atomic flag 0 1
      line 3: c1 load flag 1
      line 4: c1 load data 0
      line 1: c0 store data 42
      """)

    fenced =
      "c0 store data 42\nc0 fence store-load\nc0 atomic flag 0 1\nc1 load flag 1\nc1 load data 0\n"
    expect run_command("--model banked", input: fenced) == printed(1, """
      broken: 4 accesses form a cycle
      line 1: c0 store data 42
        before line 3 by fence on line 2: it keeps a store before a later load
      line 3: c0 atomic flag 0 1
        before line 4 by reads from: that load returned this store's value
      line 4: c1 load flag 1
        before line 5 by program order: the model keeps a load before a later load
      line 5: c1 load data 0
        before line 1 by overwritten: data held 0 only before that store of 42
      """)
  })
}

test "a store and a later atomic at one address are kept by a pair that isn't forwarded"
    with scenarios {
  (option, later) = each(("", "store"), (" --no-forwarding", "load"))
  with_tool(() => {
    input = "a store n 2\na atomic n 0x0 1\norder n 1 2\n"
    expect run_command("-m loose{option}", input: input) == printed(1, """
      broken: 2 accesses form a cycle
      line 1: a store n 2
        before line 2 by same address: the model keeps a store before a later {later} at one address
      line 2: a atomic n 0x0 1
        before line 1 by write order: n gets 1 before 2
      """)
  })
}

test "a lost update is a cycle, and so is an atomic that read its own result" with scenarios {
  with_tool(() => {
    lost = "c0 atomic n 0 1\nc1 atomic n 0 2\norder n 1 2\n"
    expect run_command("--model loose", input: lost) == printed(1, """
      broken: 2 accesses form a cycle
      line 1: c0 atomic n 0 1
        before line 2 by write order: n gets 1 before 2
      line 2: c1 atomic n 0 2
        before line 1 by atomicity: n went from 0 to 2 in one step, with no room for that store of 1
      """)

    own = "init n 4\nc0 atomic n 5 5\n"
    expect run_command("--model strict", input: own) == printed(1, """
      broken: 1 access forms a cycle
      line 2: c0 atomic n 5 5
        before line 2 by reads from: that load returned this store's value
      """)
  })
}

test "an atomic that returned a far later store's value is in a cycle with it" with scenarios {
  with_tool(() => {
    busy = "c2 load 0x100 0x0\n".repeat(1000)
    write_file(
      "run.trace",
      "c0 atomic 0x8 0x2 0x1\norder 0x8 0x1\n{busy}c1 store 0x8 0x2\norder 0x8 0x2\n",
    )
    expect run_command("--model queued run.trace") == printed(1, """
      broken: 2 accesses form a cycle
      line 1: c0 atomic 0x8 0x2 0x1
        before line 1003 by write order: 0x8 gets 0x1 before 0x2
      line 1003: c1 store 0x8 0x2
        before line 1 by reads from: that load returned this store's value
      """)
  })
}

test "an atomic needs a value that somebody wrote, and a place in its order" with scenarios {
  with_tool(() => {
    unwritten = "c0 atomic n 9 1\nc1 load n 1\nc1 load n 8\n"
    expect run_command("--model queued", input: unwritten) == printed(1, """
      broken: 2 loads returned a value that nobody wrote
      line 1: c0 atomic n 9 1
      line 3: c1 load n 8
      """)

    unplaced = "c0 store n 1\nc1 atomic n 1 2\norder n 1\n"
    expect run_command("--model queued", input: unplaced)
      == refused("line 2: no order line places this store of 2 to n")
    expect run_command("-q -m loose", input: "c0 atomic n 0 1\n")
      == printed(0, "valid: an ordering of 1 access keeps the promise")
  })
}
