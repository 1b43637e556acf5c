# Reviews

## 2027-01-08, of 014da67

**No bug was found.**

### What was tried
- About 150,000 runs on small traces, with atomics, partial fences, any model and `--until`, against
  a separate judge that lists every edge. The verdicts, the orderings, the cycles' lengths and the
  cited rules all agreed, and a trace that was broken up to one line stayed so at later ones.
- About 70,000 traces, comparing a replay with the whole graph, from files and pipes, and with
  `--quiet`. They had block ends at random lines, odd spellings and comments, up to 300 cores, and
  damaged, repeated and cut lines. The output, the message and the exit code always agreed.
- A 5 GB trace of 130 million events, from a file and a pipe, and with faults at its end. A billion
  lines, and one more. Millions of events with strided addresses, one hot address, 4,000 cores, late
  `order` lines or cycles everywhere. No run took over 11 s.
- Odd values of LINE, links, `/dev/stdin`, input that's partly read, a full disk, a trace given
  twice, the tool's own output, and a file that's renamed over or emptied while it's read.

### For the owner to decide
These are all as README.md or NOTES.md says, but could hurt a user. An input's lines are joined by `/`.

1. **`--until` refuses most lines of a correct trace that's printed in batches.** With 16 cores, and
   each 1,000 lines grouped by core, about 65 of 100 random LINEs got exit code 2. With lines in the
   order that they happened, none did. A search by halves gets no answer at such a line. The same
   refusal covers a load that can't be right, as in `c0 load x 1 / c0 store x 1` with `--until 1`.
   This is NOTES.md's first question.
2. **`--until` can call an atomic valid after it has lost an update.** With `--until 1`,
   `c0 atomic n 0 2 / c1 store n 1 / order n 1 2` is valid, though the `order` line shows that n held
   1 just before 2. It's reported from `--until 2`. This is NOTES.md's second question.
3. **A real counter's lost update stops the whole trace from being judged.** Two adds that both take
   n from 0 to 1 store the same value, so the trace is refused with "the order of n lists 1 twice".
   As the ticket asks, that's so even if LINE is before them, so an earlier cycle stays hidden.
4. **A cycle can be far from the shortest with just 64 cores,** where README.md warns of thousands.
   In each of 2,000 rounds, each core stores to its own address, and loads its neighbor's value from
   two rounds before. Near the end, one core also misses its own store. `strict` printed a cycle of
   128 accesses, though that miss is a cycle of 2.
5. **A file that's rewritten in place during its first read is judged as a mix of the two texts,**
   with no warning. A broken trace's last value was changed 0.2 s into a run with `--until`, and the
   answer was valid. A simulator that's run again into the same file could do that.

## 2027-01-08, a second review, of ed89760

**One bug was found:** a panic, on a file that's overwritten while it's judged. No trace that stayed
as it was got a wrong answer.

### Bug: a file that's overwritten during a replay can cause a panic
These two traces are each valid, and have the same size:

    yes 'c0 load 0x10 0x0'  | head -n 18000000 > a
    yes 'c0 load 0x100 0x0' | head -n 17000000 > b
    cp a run
    dd if=b of=run conv=notrunc bs=1M status=none &
    tmp/main --quiet --model strict run; wait

- **The right answer** is exit code 2 and a message that the file has changed, as NOTES.md gives for
  other changes that the program notices. README.md also lets such a change go unnoticed. Neither
  allows a crash, and NOTES.md keeps exit code 101 for a fault in the program's own answer.
- **The program** exited with 101, after a stack trace that began `stopped: Panic at
  src/replay.stet:320 "the blocks have each line once"`. It's a race, and did that in 20 of 50 runs.
  The others said `valid`, which is the first review's item 5.
- It also happens with a plain `cp` over the file while the judge is suspended, as by Ctrl-Z, and
  without `--quiet`. With two simulated runs of different sizes, it panicked in 21 of 60 tries where
  the new text had a line break at the old size, and in none of 60 where it hadn't.

### What else was tried
- 8,000 simulated traces of 3,000 to 200,000 events, and 100 of five million, comparing a replay with
  the whole graph, from files and pipes, and with `--quiet`. They had up to 4,095 cores, buffers of
  up to 6,000 stores, cores that ran in bursts or stalled across blocks, and five kinds of simulator
  bug. The answers always agreed, no cycle had over 10 accesses, and no run took over 10 s.
- 5,000 traces of 100 to 1,000 events, against a separate judge that lists every edge. The verdicts
  agreed, and each cycle was the shortest, with 4 to 13 accesses.
- Every byte value, put in or swapped in at every place of each kind of line. Both readers agreed.
- A writer, a reader and a named pipe that each stalled for 400 s. A terminal, a socket, non-blocking
  and closed streams, signals, a folder, odd options, and output that's appended to the trace.
- One `order` line of eight million values, and one hot address among a million cold ones. The speed
  that NOTES.md asks for with atomics and lost updates holds.

### For the owner to decide
The first review's five items still stand. An input's lines are joined by `/`.

6. **One store that stays buffered for a whole run makes the ordering 20 times slower.** With
   `z store 0x9000000 0x1` before ten million events and its `order` line after them, it took 13 s
   and 965 MB, in place of 0.6 s and 39 MB. `--quiet` took 0.9 s. README.md says only that long waits
   take "somewhat longer". A core that halts with a store in its buffer would do this.
7. **If `--model` or `--until` is given twice, the last wins, with no warning.** With `-m strict -m
   queued`, `c0 store x 1 / c0 load y 0 / c1 store y 1 / c1 load x 0` is valid, though it breaks
   `strict`. The verdict doesn't name its model, so it could be taken for both.
8. **Two settled rules can each hide a fault.** examples/flag.trace without its last line is valid
   under `banked`, so a crash at a line break can pass. And a progress note that ends with a lone CR,
   as in `c0 store x 1 / # 50%<CR>c1 load x 7`, makes the garbage load part of the comment, so that's
   valid too.
