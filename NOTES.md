# Notes

An atomic is both a load and a store, so whatever a rule says of either goes for it too.

## Rules that must always hold
1. A reordering that my model permits is never flagged.
2. A run that breaks my model's promise is never called valid, and the ordering that I'm shown
   really explains every value that was loaded. A store between an atomic's OLD and its NEW breaks
   every model's promise.
3. Every edge in a printed cycle cites the rule that requires it.
4. A load of a value that nobody wrote is always an error, apart from initial contents.
5. A printed cycle is short, however much the cores did between its events.
6. A trace whose text shows it to be incomplete or ambiguous is refused, and never judged on a guess.
   So one that stops partway through a line gets no verdict, and no load is passed over because a CR
   put it in a comment.
7. Nothing is called valid unless at least one load or store was judged.
8. With `--until LINE`, just the events on lines 1 to LINE are judged. Rules 2 and 4 are then about
   those events, nothing that goes wrong later is reported, and a valid answer says `up to line` and
   LINE. With a LINE at or past the trace's last line, only those words change.
9. A trace that's refused without `--until` is refused with it, in the same words.
10. A file that's seen to change before its verdict gets none, and is refused for that before any
    fault in its text. No change causes a crash, even one that keeps the size and modification time.
11. A replay and the whole graph print the same answer, on any number of cores.
12. Millions of events take seconds, whether they pass or fail.

## Other rules

### Traces and options
- A store reaches all the other cores at once, and no access depends on another's value.
- Each address is a separate cell, so 0x10 and 0x11 never overlap.
- Cores and addresses that are numbers are compared by value, and printed as they were first
  spelled. Words are printable ASCII, and their case matters. No core can be named `init` or `order`.
- A store that's still buffered when the simulation ends needs a place in its address's order too.
- `--until`'s LINE is just digits, with no sign. It may have leading zeros, and is printed without.

### Refusals
- A missing last line break is reported after an earlier line that can't be read, which includes a
  second `init` for an address, and before anything else. A byte-order mark alone counts as text.
- A line that has a wrong CR in its comment and another fault too is refused for the CR.
- A value that an `order` line lists and nothing stores is a fault in the trace (exit code 2), even
  if a load returned it. Only one such fault is reported, and it comes before any verdict.
- A trace with no loads or stores is refused for that only if it has no other fault.
- If several judged loads returned values that are only stored after `--until`'s LINE, the message
  names the first.
- A fault in a pipe's text is reported without waiting for its end, but up to 8 MB after it may be
  read first.
- A file has also changed if it has shrunk when a part is read, or if a part that's read again
  differs. If a replay gives up partway, the whole graph's read counts as the first.
- A file's size and time are looked at once more after the whole answer is printed. A change by then
  gives "the output is incomplete", even if the file only grew.

### Answers
- If any loads returned values that nobody wrote, all of them are listed.
- One cycle is printed, however many there are. It begins at its earliest line.
- If any atomic's OLD isn't the value just before its NEW, the cycle is about that, in a trace of
  any size. It's the first atomic that read its own result, alone. Or else it's the first with a
  wrong OLD, and the store just before its NEW, or the store of its OLD if that comes after.
- Of several fences, an edge cites the first that orders its two accesses.
- A reason names the first pair that the two accesses make and its rule keeps, of `load-load`,
  `load-store`, `store-load` and `store-store`. So for a store and a later atomic, `same address`
  names `store-store`, or `store-load` with `--no-forwarding`.
- A printed ordering leaves out fences, and follows the trace's lines except where an access has to
  be brought forward.
- A value is printed in the base that it was written in, in lower case and without leading zeros.
- If the program's check of its own answer fails, it panics with exit code 101. It has printed no
  verdict then, unless the fault is in the length of a replay's ordering, which is counted as it's
  printed.

### Speed
- Ten million events of which one in twenty is an atomic, with its `order` line straight after it,
  take at most about twice as long as ten million with none: with the ordering, with `--quiet`, and
  with a few lost updates.
