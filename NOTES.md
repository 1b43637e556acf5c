# Notes

## Open questions
None.

## Rules that must always hold
1. A reordering that my model permits is never flagged.
2. A run that breaks my model's promise is never called valid, and the ordering that I'm shown
   really explains every value that was loaded.
3. Every edge in a printed cycle cites the rule that requires it.
4. A load of a value that nobody wrote is always an error, apart from initial contents.
5. A printed cycle is short, however much the cores did between its events.
6. A trace that's incomplete or ambiguous is refused, and never judged on a guess.
7. Millions of events take seconds, whether they pass or fail.
8. A replay and the whole graph print the same answer, on any number of cores.
9. A trace that stops partway through a line never gets a verdict.
10. Nothing is called valid unless at least one load, store or atomic was judged.
11. A trace in which any store comes between an atomic's OLD and its NEW is never called valid, in
    any model.
12. A reordering around an atomic that my model permits is never flagged.
13. Every edge to or from an atomic cites a rule that requires it.
14. With `--until LINE`, just the events on lines 1 to LINE are judged. Rules 2, 4 and 11 are then
    about those events, nothing that goes wrong later is reported, and a valid answer says
    `up to line` and LINE.
15. With a LINE at or past the trace's last line, the answer is the same as without `--until`, apart
    from those words.
16. A trace that's refused without `--until` is refused with it, in the same words.
17. A file that's seen to change before its verdict gets none. It's refused for that, before any
    fault in its text.
18. No change to a file causes a crash, even one that keeps its size and modification time.
19. No load is passed over because a CR put it in a comment.

## Other rules
The owner has settled these:
- There's no `end` line. A trace that's cut exactly at a line break is judged as it stands, so rule 6
  covers only what the text shows to be incomplete.
- Above 1,000 events the search for a cycle is limited, so the cycle needn't be the shortest. But if
  any two judged accesses form one, it has at most two.
- A store reaches all the other cores at once, and values need be unique only within an address.
  There are no dependencies, and no accesses that overlap in part.
- An atomic is one access, which is both a load of OLD and a store of NEW. So whatever these notes
  say of loads or of stores goes for it too.
- Ten million events of which one in twenty is an atomic, with its `order` line straight after it,
  take at most about twice as long as ten million with none: with the ordering, with `--quiet`, and
  with a few lost updates.
- The ordering that's printed after a replay needs no check on every run.
- A stale plain load of an address's default 0 may take as long as the whole graph does.
- A file has changed if its size or modification time isn't what it was when it was opened, if it
  has shrunk when a part is read, or if a part that's read again differs. If a replay gives up
  partway, the whole graph's read counts as the first.
- `--until` needn't be quicker than the whole graph, and costs nothing when it isn't given.
- If a judged load returned a value that's only stored after `--until`'s LINE, that's refused with
  exit code 2, and the message names the first such load and its store. A garbage load or a cycle
  among the judged accesses comes first.
- An update is only lost once LINE takes in both the atomic and the store that came between its OLD
  and its NEW.

The rest:
- A trace with no loads or stores is refused for that only if it has no other fault.
- A missing last line break is reported after an earlier line that can't be read, which includes a
  second `init` for an address, and before anything else. A byte-order mark alone counts as text.
- A line that has a wrong CR in its comment and another fault too is refused for the CR.
- A store that's still buffered when the simulation ends needs a place in its address's order too.
- A value that an `order` line lists and nothing stores is a fault in the trace (exit code 2), even
  if a load returned it. Only one such fault is reported, and it comes before any verdict.
- If any loads returned values that nobody wrote, all of them are listed, and no cycle is looked for.
- One cycle is printed, however many there are. It begins at its earliest line.
- If any atomic's OLD isn't the value just before its NEW, the cycle is about that, in a trace of
  any size. It's the first atomic that read its own result, alone. Or else it's the first with a
  wrong OLD, and the store just before its NEW, or the store of its OLD if that comes after.
- An edge cites the first that applies of program order, same address, own store, write order, reads
  from, atomicity, overwritten and fence. Of several fences, it cites the first that orders the two.
- A reason names the first pair that the two accesses make and its rule keeps, of `load-load`,
  `load-store`, `store-load` and `store-store`. So for a store and a later atomic, `same address`
  names `store-store`, or `store-load` with `--no-forwarding`.
- A printed ordering leaves out fences, and follows the trace's lines except where an access has to
  be brought forward.
- Cores and addresses that are numbers are compared by value, and printed as they were first
  spelled. Words are printable ASCII, and their case matters. No core can be named `init` or `order`.
- Each address is a separate cell, so 0x10 and 0x11 never overlap.
- A value is printed in the base that it was written in, in lower case and without leading zeros.
- `--model` has no default.
- `--until`'s LINE is just digits, with no sign. It may have leading zeros, and is printed without.
- If a trace has loads or stores, but none up to LINE, it's refused with exit code 2 (rule 10).
- A cycle that needs an access after LINE isn't reported, even if all of its others are judged.
- If the program's check of its own answer fails, it panics with exit code 101. It has printed no
  verdict then, unless the fault is in the length of a replay's ordering, which is counted as it's
  printed.
- A file's size and time are looked at once more after the whole answer is printed. A change by then
  gives exit code 3 and "the output is incomplete", even if the file only grew.
- A fault in a pipe's text is reported without waiting for its end, but up to 8 MB after it may be
  read first.
