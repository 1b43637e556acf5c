# Notes

## Open questions
- SPEC.md speaks of "a chosen invented model", and names none. Here a model is the pairs of accesses
  that a core keeps in order, and whether it may read its own buffered stores. In each of them, a
  store reaches all the other cores at once. Does the simulator need anything weaker, or
  dependencies, atomic swaps or accesses that overlap in part? None of those can be expressed.
- SPEC.md says that stored values are unique, but not among what. Here they have to be unique only
  within an address, and have to differ from its initial contents.
- Nothing marks a trace's end, so rule 6 can't catch every trace that was cut short. A simulator that
  crashes before it prints gets `valid` and exit code 0. One that's cut off within a number, so that
  `load x 12` reads as `load x 1`, can get a cycle that its cores never made. Should a trace with no
  accesses, or with no line break at its end, be refused? Or should it need an `end` line?
- SPEC.md asks for "a short cycle". Above 1,000 events the search is limited, to keep it quick. A ring
  of 5,000 cores gets a cycle of 10,000 accesses, even if two cores in the middle have one of 4. Is
  that enough, or is the shortest worth a search that can take quadratic time?

## Rules that must always hold
1. A reordering that my model permits is never flagged.
2. A run that breaks my model's promise is never called valid, and the ordering that I'm shown
   really explains every value that was loaded.
3. Every edge in a printed cycle cites the rule that requires it.
4. A load of a value that nobody wrote is always an error, apart from initial contents.
5. A printed cycle is short, however much the cores did between its events.
6. A trace that's incomplete or ambiguous is refused, and never judged on a guess.
7. Millions of events take seconds, whether they pass or fail.
8. A replay and the whole graph print the same answer, on any number of cores.
9. A trace that stops partway through a line never gets a verdict.
10. Nothing is called valid unless at least one load or store was judged.

## Other rules
- A trace with no loads or stores is refused for that only if it has no other fault.
- A missing last line break is reported after an earlier line that can't be read, which includes a
  second `init` for an address, and before anything else. A byte-order mark alone counts as text.
- A line ends with LF or CR LF. A CR by itself is a space, and doesn't end a comment.
- A store that's still buffered when the simulation ends needs a place in its address's order too.
- A value that an `order` line lists and nothing stores is a fault in the trace (exit code 2), even
  if a load returned it. Only one such fault is reported, and it comes before any verdict.
- If any loads returned values that nobody wrote, all of them are listed, and no cycle is looked for.
- One cycle is printed, however many there are. It begins at its earliest line.
- An edge cites a fence only if no other rule orders the two, and then the first one that does.
- A printed ordering leaves out fences, and follows the trace's lines except where an access has to
  be brought forward.
- Cores and addresses that are numbers are compared by value, and printed as they were first
  spelled. Words are printable ASCII, and their case matters. No core can be named `init` or `order`.
- Each address is a separate cell, so 0x10 and 0x11 never overlap.
- A value is printed in the base that it was written in, in lower case and without leading zeros.
- `--model` has no default.
- A file that grows while it's judged is taken at the size it had at first, and is refused if that's
  within a line. If it has shrunk when a part is read, or a part that's read again has changed,
  that's an error: exit code 2, or 3 once the verdict has been printed. If a replay gives up partway,
  the whole graph's read counts as the first.
- If the program's check of its own answer fails, it panics with exit code 101. It has printed no
  verdict then, unless the fault is in the length of a replay's ordering, which is counted as it's
  printed.
- A fault in a pipe's text is reported without waiting for its end, but up to 8 MB after it may be
  read first.
