# Reviews

## 2027-01-08, of 014da67

**No bug was found.**

### What was tried
- About 150,000 runs on small traces, with atomics, partial fences, any model and `--until`, against
  a separate judge that lists every edge. The verdicts, the orderings, the cycles' lengths and the
  cited rules all agreed, and a trace that was broken up to one line stayed so at later ones.
- About 70,000 traces, comparing a replay with the whole graph, from files and pipes, and with
  `--quiet`. They had block ends at random lines, odd spellings and comments, up to 300 cores, and
  damaged, repeated and cut lines. The output, the message and the exit code always agreed.
- A 5 GB trace of 130 million events, from a file and a pipe, and with faults at its end. A billion
  lines, and one more. Millions of events with strided addresses, one hot address, 4,000 cores, late
  `order` lines or cycles everywhere. No run took over 11 s.
- Odd values of LINE, links, `/dev/stdin`, input that's partly read, a full disk, a trace given
  twice, the tool's own output, and a file that's renamed over or emptied while it's read.

### For the owner to decide
These are all as README.md or NOTES.md says, but could hurt a user. An input's lines are joined by `/`.

1. **`--until` refuses most lines of a correct trace that's printed in batches.** With 16 cores, and
   each 1,000 lines grouped by core, about 65 of 100 random LINEs got exit code 2. With lines in the
   order that they happened, none did. A search by halves gets no answer at such a line. The same
   refusal covers a load that can't be right, as in `c0 load x 1 / c0 store x 1` with `--until 1`.
   This is NOTES.md's first question.
2. **`--until` can call an atomic valid after it has lost an update.** With `--until 1`,
   `c0 atomic n 0 2 / c1 store n 1 / order n 1 2` is valid, though the `order` line shows that n held
   1 just before 2. It's reported from `--until 2`. This is NOTES.md's second question.
3. **A real counter's lost update stops the whole trace from being judged.** Two adds that both take
   n from 0 to 1 store the same value, so the trace is refused with "the order of n lists 1 twice".
   As the ticket asks, that's so even if LINE is before them, so an earlier cycle stays hidden.
4. **A cycle can be far from the shortest with just 64 cores,** where README.md warns of thousands.
   In each of 2,000 rounds, each core stores to its own address, and loads its neighbor's value from
   two rounds before. Near the end, one core also misses its own store. `strict` printed a cycle of
   128 accesses, though that miss is a cycle of 2.
5. **A file that's rewritten in place during its first read is judged as a mix of the two texts,**
   with no warning. A broken trace's last value was changed 0.2 s into a run with `--until`, and the
   answer was valid. A simulator that's run again into the same file could do that.
