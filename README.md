# memjudge

Checks the values that simulated cores saw against the memory ordering that they were promised. It
prints an order in which the loads and stores could have taken effect, or a short cycle of them that
can't all hold.

Build it with `stet release -o out/memjudge`, and give it a trace in a file or on standard input:

    $ cat examples/flag.trace
    # c0 writes some data, and then raises a flag. c1 sees the flag, but not the data.
    c0 store data 42
    c0 fence store-store
    c0 store flag 1
    c1 load flag 1
    c1 load data 0

    $ out/memjudge --model banked examples/flag.trace
    broken: 4 accesses form a cycle
    line 2: c0 store data 42
      before line 4 by fence on line 3: it keeps a store before a later store
    line 4: c0 store flag 1
      before line 5 by reads from: that load returned this store's value
    line 5: c1 load flag 1
      before line 6 by program order: the model keeps a load before a later load
    line 6: c1 load data 0
      before line 2 by overwritten: data held 0 only before that store of 42

    $ out/memjudge --model loose examples/flag.trace
    valid: an ordering of 4 accesses keeps the promise
    line 6: c1 load data 0
    line 2: c0 store data 42
    line 4: c0 store flag 1
    line 5: c1 load flag 1

`--quiet` prints only the first line. The exit code is 0 if the trace is valid, 1 if it breaks the
promise or loads a value that nobody wrote, 2 if the trace or the options can't be used, and 3 if
output was lost.

## Traces

| Line | Meaning |
|-|-|
| `CORE load ADDRESS VALUE` | The core loaded this value. |
| `CORE store ADDRESS VALUE` | The core stored this value. |
| `CORE fence` | All of the core's earlier accesses stay before all of its later ones. |
| `CORE fence PAIRS` | The same, for some of `load-load`, `load-store`, `store-load` and `store-store`, joined by commas. `store-load` keeps earlier stores before later loads. |
| `order ADDRESS VALUE...` | The order in which stores reached the address. A later line adds to it, so a simulator can print one as each store drains. An address with only one store needs none. |
| `init ADDRESS VALUE` | The address's initial contents, which are otherwise 0. |

Each core's lines have to be in its program order, and may be mixed with the others in any way. A
value is an unsigned 64-bit number, in decimal or as `0x` and hex digits. A core or an address is
such a number, or a word that begins with a letter or `_`. `#` begins a comment. The values stored
to an address have to differ from each other and from its initial contents.

## Models

| `--model` | Keeps in order | As with |
|-|-|-|
| `strict` | all four pairs | no store buffer |
| `queued` | all but `store-load` | one queue of stores for each core |
| `banked` | `load-load`, `load-store` | a queue for each address in each core |
| `loose` | none | cores that also run out of order |
| any `PAIRS`, such as `load-load,store-store` | those pairs | a design of your own |

A trace is valid if all of its accesses can be put in one order, such that:
- A core's accesses keep their order where the model or a fence says so.
- A core's accesses to one address keep their order, except that a load may pass a store.
  `--no-forwarding` removes that exception.
- The stores to each address are in the given order.
- Each load returns the newest value among the stores to its address that are before it, either in
  that order or in its own core's program. If there are none, it returns the initial contents.

Each edge of a cycle cites one of these rules:

| Rule | A comes before B because |
|-|-|
| program order | A is earlier on the same core, and the model keeps that pair. |
| fence | A fence for that pair is between them. |
| same address | A is earlier on the same core, at the same address, and forwarding doesn't apply. |
| own store | A is an earlier store on the same core, and the load B returned something older. |
| write order | The trace gives the store A before the store B. |
| reads from | The load B returned the value of A, which isn't an earlier store of its own core. |
| overwritten | The load A returned a value that's older than the store B's. |

In a trace of up to 1,000 events, the cycle is the shortest there is. In a longer one the search is
limited, so a shorter one may exist. It still steps over whatever lies between two accesses that one
rule orders.

## Speed

Time and memory grow in step with the trace, which can have up to a billion lines. There are two ways
to judge one, and they print the same answer.

**A replay** (src/replay.stet) tries the order that the trace itself suggests, with each load at its
line and each store at its `order` line. It uses all cores, and builds a graph of just the lines where
that order fails. It suits what a simulator prints as it runs: addresses that are numbers, spelled in
one style, and an `order` line with one value as each store drains.

**The whole graph** (src/graph.stet), without the edges that others imply, judges any other trace on
one core. It also takes over if the text has a fault, a loaded value was never written, 0 is stored,
or the replay's order fails nearly everywhere, and to print an ordering if that fails anywhere.

Ten million events (380 MB) from 16 cores, over 200,000 addresses, took this on four cores:

| With `--model queued` | Time | Memory |
|-|-|-|
| The ordering, written to a file | 0.3 to 0.4 s | 38 MB |
| `--quiet`, or a cycle from a few stores that drained out of order | 0.11 to 0.17 s | 36 MB |
| The ordering, with decimal numbers in place of hex | 1 to 1.5 s | 38 MB |
| The ordering, with the trace from a pipe | 1.2 to 1.5 s | 410 MB |
| By the whole graph | 7 to 11 s | 860 MB |

A file is read again for whatever is printed, so name it or use `<` if you can. A pipe's text has to be
kept in memory.

## What's proved, and what's tested

**Proved:** each of the seven rules follows from the definition of a valid trace, so if a cycle of
them exists, no order is valid. A cycle is therefore never reported among events that the model
permits.

**Checked on every run:** that the cycle closes, and that each edge's rule really applies to its two
accesses. The proof relies on this check. If it failed, the program would panic and print no cycle.

Both are about the model as it was read, and the events that the graph is given. After a replay, those
are an excerpt of the trace. The definition is `explains` in src/model.stet.

**Only tested:**
- Reading the trace, which pairs a model or a fence keeps, matching values with stores, finding loads
  of values that nobody wrote, refusing incomplete or ambiguous traces, and wording the output.
- That a broken run is always caught, that a printed ordering is valid, and that cycles are short.
  Small random runs are compared with a judge that tries every order, and with simulated store
  buffers. test/large.sh checks the ordering of two million events, and plants faults among them.
- All of the replay, including that an excerpt is true to its trace and has all of its cycles. What it
  prints is compared byte for byte with what the whole graph prints, on simulated cores that make
  mistakes, in src/answer.tests and test/same.sh.
