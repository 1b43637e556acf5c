# memjudge

memjudge tells someone who is building a multicore simulator whether its store buffers and fences
behave as promised.

You give it a *trace* and a *model*. A trace is a text that your simulator prints, with a line for
each load, store and fence that its cores ran, and the order in which the stores reached each
address. A model is the promise: it says which of a core's loads and stores, or *accesses*, have to
take effect in the order of its program. If the run kept the promise, memjudge prints an order in
which the accesses could have taken effect. If it didn't, memjudge prints a short cycle of accesses,
each of which would have to come before the next.

## Judging a trace

Build the program from the top of this project with `stet release -o out/memjudge`. Here is a trace
of two cores, in which every address starts as 0:

    $ cat examples/flag.trace
    # c0 writes some data, and then raises a flag. c1 sees the flag, but not the data.
    c0 store data 42
    c0 fence store-store
    c0 store flag 1
    c1 load flag 1
    c1 load data 0

The `banked` model keeps each core's loads in order, so it doesn't permit that run. Each step of the
cycle names the rule that requires it:

    $ out/memjudge --model banked examples/flag.trace
    broken: 4 accesses form a cycle
    line 2: c0 store data 42
      before line 4 by fence on line 3: it keeps a store before a later store
    line 4: c0 store flag 1
      before line 5 by reads from: that load returned this store's value
    line 5: c1 load flag 1
      before line 6 by program order: the model keeps a load before a later load
    line 6: c1 load data 0
      before line 2 by overwritten: data held 0 only before that store of 42

The `loose` model lets c1's second load pass its first, so there the same run is valid:

    $ out/memjudge --model loose examples/flag.trace
    valid: an ordering of 4 accesses keeps the promise
    line 6: c1 load data 0
    line 2: c0 store data 42
    line 4: c0 store flag 1
    line 5: c1 load flag 1

You always have to give `--model`. If you name no file, the trace is read from standard input.
`--quiet` prints only the first line of the answer. The other options are `--no-forwarding` and
`--until`, which are described below. `--model` and `--until` can each be given only once.

| Exit code | Meaning |
|-|-|
| 0 | The trace is valid. |
| 1 | The trace breaks the promise, or loads a value that nobody wrote. |
| 2 | The trace or the options can't be used. |
| 3 | Output was lost, or the file changed after the verdict. |

## What you can trust

- **A run that's called valid keeps the promise.** That's either proved or checked on every run,
  depending on which way the trace is judged.
- **A run that the model permits is never flagged.** Each cycle, and the rule at each of its steps,
  is checked before it's printed, and that check is proved right.
- **A load of a value that nobody wrote is never called valid.** That's proved.

All three suppose that the trace's text was read rightly, which is only tested. So are the wording
of the answer, that a cycle is short, and the particular ordering that's printed by the quicker of
the program's two ways of judging. [The last section](#whats-proved-and-whats-tested) has the details.

## Traces

Each line of a trace has one of these forms.

| Line | Meaning |
|-|-|
| `CORE load ADDRESS VALUE` | The core loaded this value. |
| `CORE store ADDRESS VALUE` | The core stored this value. |
| `CORE atomic ADDRESS OLD NEW` | The core loaded OLD and stored NEW in one step, as a swap, an add or a compare-and-swap does. One that fails is written as a load. |
| `CORE fence` | All of the core's earlier accesses stay before all of its later ones. |
| `CORE fence PAIRS` | The same, for some of `load-load`, `load-store`, `store-load` and `store-store`, joined by commas. `store-load` keeps earlier stores before later loads. |
| `order ADDRESS VALUE...` | The order in which stores reached the address. A later line adds to it, so a simulator can print one as each store drains. An address with only one store needs none. |
| `init ADDRESS VALUE` | The address's initial contents, which are otherwise 0. |

Each core's lines have to be in its program order, and may be mixed with the others in any way. A
value is an unsigned 64-bit number, in decimal or as `0x` and hex digits. A core or an address is
such a number, or a word that begins with a letter or `_`. `#` begins a comment. The values stored
to an address have to differ from each other and from its initial contents.

A line break is LF or CR LF, and outside a comment any other CR is a space. After each CR within a
comment, the next character that isn't a space, a tab or a CR has to be `#` or LF. Otherwise the line
is refused, since a progress note such as `# 50%` and a CR could hide the event that follows it.

Every line has to end with a line break, including the last. A trace that stops within a line may
have been left by a crash, so it's refused with exit code 2. So is one with no loads, stores or
atomics.

**Check your simulator's exit code too.** In a bash pipeline, `set -o pipefail` does that. There's no
`end` line, so a trace that's cut exactly at a line break is judged as it stands. It may be called
valid, or broken for a load whose store was lost.

### Atomics

An atomic is one access, which is both a load of OLD and a store of NEW, and whatever this page says
of either goes for it too. So NEW has to be unique at its address, and needs its place on an `order`
line. A lock can't just go between 0 and 1, but it can count:

    $ cat examples/lock.trace
    # The lock is free while it holds an even value. Each value is used just once.
    c0 atomic lock 0 1
    order lock 1
    c1 load lock 1  # A compare-and-swap that failed.
    c0 store data 7
    c0 store lock 2
    order lock 2
    c1 atomic lock 2 3
    order lock 3
    c1 load data 7

    $ out/memjudge --model queued --quiet examples/lock.trace
    valid: an ordering of 6 accesses keeps the promise

An update that was lost is broken in every model:

    $ printf '%s\n' 'c0 atomic n 0 1' 'c1 atomic n 0 2' 'order n 1 2' | out/memjudge --model loose
    broken: 2 accesses form a cycle
    line 1: c0 atomic n 0 1
      before line 2 by write order: n gets 1 before 2
    line 2: c1 atomic n 0 2
      before line 1 by atomicity: n went from 0 to 2 in one step, with no room for that store of 1

## Models

A model is a choice among four pairs of accesses. For instance, one that keeps `store-load` keeps
each store before its core's later loads.

| `--model` | Keeps in order | As with |
|-|-|-|
| `strict` | all four pairs | no store buffer |
| `queued` | all but `store-load` | one queue of stores for each core |
| `banked` | `load-load`, `load-store` | a queue for each address in each core |
| `loose` | none | cores that also run out of order |
| any `PAIRS`, such as `load-load,store-store` | those pairs | a design of your own |

A trace is valid if all of its accesses can be put in one order, such that:
- A core's accesses keep their order where the model or a fence says so.
- A core's accesses to one address keep their order, except that a load may pass a store.
  `--no-forwarding` removes that exception.
- The stores to each address are in the given order.
- Each load returns the newest value among the stores to its address that are before it, either in
  that order or in its own core's program. If there are none, it returns the initial contents.

An atomic has one place in that order, so its OLD has to be the value just before its NEW. It stays
in order with another access of its core if the model or a fence keeps any pair that the two make,
and always at its own address. So under `queued` nothing passes an atomic, under `banked` it may
pass an earlier store to another address, and under `loose` it's no fence at all.

## Reading a cycle

Each edge of a cycle cites the first of these rules that applies:

| Rule | A comes before B because |
|-|-|
| program order | A is earlier on the same core, and the model keeps that pair. |
| same address | A is earlier on the same core, at the same address, and forwarding doesn't apply. |
| own store | A is an earlier store on the same core, and the load B returned something older. |
| write order | The trace gives the store A before the store B. |
| reads from | The load B returned the value of A, which isn't an earlier store of its own core. |
| atomicity | The atomic A returned a value that's older than the one that another access B stored. |
| overwritten | The plain load A returned a value that's older than the store B's. |
| fence | A is earlier on the same core, and a fence for that pair is between them. |

An atomic whose OLD is its own NEW is a cycle by itself, by `reads from`.

In a trace of up to 1,000 events, the cycle is the shortest there is. If any two judged accesses form
a cycle, the one that's printed has at most two, however long the trace is. Otherwise the search in a
longer trace is limited, so a shorter cycle may exist. That can show with only a few cores, and with
dozens the printed cycle may be far longer than the shortest. The search still steps over whatever
lies between two accesses that one rule orders.

## Finding a fault that a later one hides

A load of a value that nobody wrote, or *garbage*, is reported in place of any cycle, even an earlier
one. A lost update hides other cycles in the same way.

`--until LINE` judges only the loads, stores, atomics and fences on lines 1 to LINE, so run it again
up to the line before the fault:

    $ cat examples/hidden.trace
    # c1 goes back to an older value. The garbage that c2 loads later hides that.
    c0 store x 1
    c1 load x 1
    c0 store x 2
    c1 load x 2
    c1 load x 1
    order x 1 2
    c2 load y 9

    $ out/memjudge --model queued examples/hidden.trace
    broken: 1 load returned a value that nobody wrote
    line 8: c2 load y 9

    $ out/memjudge --model queued --until 7 examples/hidden.trace
    broken: 3 accesses form a cycle
    line 4: c0 store x 2
      before line 5 by reads from: that load returned this store's value
    line 5: c1 load x 2
      before line 6 by program order: the model keeps a load before a later load
    line 6: c1 load x 1
      before line 4 by overwritten: x held 1 only before that store of 2

    $ out/memjudge --model queued --quiet --until 5 examples/hidden.trace
    valid up to line 5: an ordering of 4 accesses keeps the promise

Keep going, up to the line before a cycle's last or before the first garbage load, until it's valid.
The last fault that you saw is then the first that happened. A run that's broken up to one line is
broken up to every later one, so if there are many faults, you can search by halves.

LINE is a decimal number from 1 to 1000000000. The whole trace is still read, and is refused for the
same faults. `init` and `order` lines count wherever they stand, so a store that's still buffered at
LINE keeps its place. A cycle or a lost update is only reported if all of its accesses are judged.

LINE can be too soon for a verdict, and then the exit code is 2. That's so if no access comes by
then. It's also so if nothing judged is broken, but a judged load returned a value that's only stored
after LINE, as can happen if a simulator prints each core's lines in batches. The message gives the
store's line.

## A file that changes

If a file's size or modification time changes between its opening and the verdict, there's no verdict,
and the exit code is 2. That comes before any fault in its text, and goes for `<` too, and for a file
that only grows. A change while the answer is being printed gives exit code 3. Renaming the file, or
moving another over its name, isn't a change.

These can still go unnoticed:
- **A rewrite that keeps both the size and the time.** That's one that puts the time back, as `cp -p`
  can, one within a tick of the disk's clock after the last, or one through a memory mapping. A
  network disk may also be late to report a change. Parts that are read twice are compared by their
  CRC-64s, which often shows such a rewrite. If it doesn't, what's judged may be a mix of two texts.
- **A simulator that has paused** at a line break for all of the time that the judge takes.
- **A change to a file that's behind a pipe,** as in `cat run | memjudge`.

So have each run write to a new file, and rename that when it's done.

## Speed

Time and memory grow in step with the trace, which can have up to a billion lines. There are two ways
to judge one, and they print the same answer.

The quick way is **a replay** (src/replay.stet). It tries the order that the trace itself suggests,
with each load at its line and each store at its `order` line. It uses all cores, and builds a graph
of just the lines where that order fails. It suits what a simulator prints as it runs: addresses that
are numbers, spelled in one style, and an `order` line with one value as each store drains. An
atomic's has to be the very next line.

The general way is **the whole graph** (src/graph.stet) of what has to come before what, without the
edges that others imply. It judges any other trace on one core, and any with `--until`. It also takes
over if a whole line has a fault, a loaded value was never written, 0 is stored, a stale load returns
the 0 of an address with no `init`, or the replay's order fails nearly everywhere, and to print an
ordering if that fails anywhere.

If the replay's order fails somewhere but those lines have no cycle, `--quiet` puts them in an order
that works, and replays the trace again (src/mending.stet). If only cores that let later accesses
pass their loads can explain them, the whole graph takes over.

Ten million events (380 MB) from 16 cores, over 200,000 addresses, took this on four cores:

| With `--model queued` | Time | Memory |
|-|-|-|
| The ordering, written to a file | 0.3 to 0.4 s | 38 MB |
| `--quiet`, or a cycle from a few stores that drained out of order | 0.11 to 0.17 s | 36 MB |
| `--quiet`, if a few stores drained out of order and no core noticed | 0.25 to 0.45 s | 63 MB |
| The ordering, with decimal numbers in place of hex | 1 to 1.5 s | 38 MB |
| The ordering, with the trace from a pipe | 1.2 to 1.5 s | 410 MB |
| By the whole graph | 8 to 12 s | 960 MB |
| With `--until`, from near the start to near the end | 4 to 10 s | 550 to 1,170 MB |

If one event in twenty is an atomic, either way takes about a third longer. A few lost updates add
nothing to that, even if they return an address's default 0. A thousand of them, over 16 addresses,
took `--quiet` nearly twice as long as no atomics did.

**If a store stays buffered for much of a large trace, printing the ordering costs as much as the
whole graph,** since that takes over. With one store buffered throughout ten million events, the
ordering took 9.8 s and 929 MB, in place of 0.4 s and 36 MB. `--quiet` still takes about a second.

A file is read again for whatever is printed, so name it or use `<` if you can. A pipe's text has to be
kept in memory.

## What's proved, and what's tested

The proofs begin once the text has been read into events or lines, and end before the answer is
worded. They cover atomics as well as loads and stores. A valid trace is defined by `explains` in
src/model.stet. For a replay it's restated in terms of lines, in src/transcript.stet, and the two are
proved to agree. `stet prove --list-claims` lists the claims. To check a change, run
`stet prove --thorough` and then `stet test --thorough --scripts`.

### Proved

- **The rules follow from the definition.** If a cycle of the eight rules exists, no ordering is
  valid, and no model permits a lost update.
- **A replay's verdict of valid is right.** If the suggested order fails nowhere, some ordering of
  all the lines that were read keeps the promise. That covers pairing stores with `order` lines, the
  store buffers, fences, forwarding, memory's hash table and joining the blocks that are read in
  parallel.
- **Values are matched rightly, so a garbage load is never valid.** The whole graph gives each access
  its value's place in its address's order, accepts no order that's incomplete or ambiguous, and
  lists exactly the judged loads of garbage. In a trace that a replay calls valid, each store has an
  `order` line of its own, and each load has one of those or the initial contents.
- **Nothing else gets a trace called valid.** The program only prints `valid`, or exits with 0 after
  judging, if one of the two ways found that in the chosen model, and counted at least one access.
  Before any verdict, it looks at a file for changes since it was opened, after its last read.

### Checked on every run

The search for these answers isn't proved, but a check of each is. If one failed, the program would
panic and print no verdict.

- **The whole graph's ordering** has each judged access once, keeps the promise and so loses no
  update (src/timing.stet). With `--until`, those are just the accesses up to LINE. Each of their
  loads returned the initial contents or a judged store's value, and no *judged* store comes between
  an atomic's OLD and its NEW.
- **A cycle** has only judged accesses, closes, and cites a rule that applies at each edge
  (src/cycle.stet). So it breaks the whole trace too.
- **A replay's cycle holds in the whole trace,** though it's found in an excerpt (src/quotes.stet).
  The lines that it cites are read again by their numbers, along with the `order` or `init` lines of
  their values. If they bear it out, no trace that has those lines is valid. That supposes that no
  `order` line lists 0 or repeats an address's value.
- **A mended trace says the same as the original** (src/reshuffle.stet). When `--quiet` moves lines
  for a second replay, each core's lines stay in order, and so do each address's `order` lines. That
  keeps a broken trace broken.

### Only tested

- **The reading and the wording are only tested.** That takes in the options, the two readers of a
  line and its comment, the numbering of lines, cores and addresses, cutting the text into blocks,
  which pairs a model or a fence keeps, which rule and pair an edge names where several apply, and
  the text of the answer. Simulated traces are cut at random bytes, to see that one that stops
  within a line is refused.
- **That there's always an answer is only tested.** A well-formed trace shouldn't be refused, the
  checks above should pass, and a broken run should get a short cycle. Small random runs are
  compared with simulated store buffers, and with a slow judge that tries every order. They're
  compared with that judge up to every line too. Other tests try which traces `--until` refuses, and
  that a LINE at or past the end changes only the words.
- **The ordering that's printed after a replay is only tested.** One is proved to exist, but the
  printed one is worked out separately, in src/sort.stet, and only its length is checked as the
  program runs. The tests compare the two ways' answers byte for byte, on one core and on several,
  and play out an ordering of two million events. To have your own trace's ordering checked, add a
  line such as `init unused 0`, which leaves it to the whole graph.
- **Some of a replay's other jobs are only tested.** They are counting the accesses, leaving a stored
  0, a repeated value or a garbage load to the whole graph, finding an excerpt, fetching the lines
  that its cycle cites, and reading a mended trace with just the chosen lines moved.
- **That a file's changes are noticed, and cause no crash, is only tested.** Each kind of write is
  tried before each of the program's file operations, and on real files. Simulated traces are also
  rewritten between any two reads, with the size and the time kept. That rests on the CRCs, so it
  doesn't cover a text that was forged to match them.
- **The speed is only tested,** by time limits on traces of millions of events.
