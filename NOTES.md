# Notes

## Open questions
- SPEC.md speaks of "a chosen invented model", and names none. Here a model is the pairs of accesses
  that a core keeps in order, and whether it may read its own buffered stores. In each of them, a
  store reaches all the other cores at once. Does the simulator need anything weaker, or
  dependencies, atomic swaps or accesses that overlap in part? None of those can be expressed.
- SPEC.md says that stored values are unique, but not among what. Here they have to be unique only
  within an address, and have to differ from its initial contents.

## Rules that must always hold
1. A reordering that my model permits is never flagged.
2. A run that breaks my model's promise is never called valid, and the ordering that I'm shown
   really explains every value that was loaded.
3. Every edge in a printed cycle cites the rule that requires it.
4. A load of a value that nobody wrote is always an error, apart from initial contents.
5. A printed cycle is short, however much the cores did between its events.
6. A trace that's incomplete or ambiguous is refused, and never judged on a guess.
7. Millions of events take seconds, whether they pass or fail.
