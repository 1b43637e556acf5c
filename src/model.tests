// Lists the pairs that a model keeps, in the order of `Pair`.
fn kept_by(text: Str) -> List<Bool>? {
  keeps = try parse_keeps(text)
  [
    keeps.has(:load, :load),
    keeps.has(:load, :store),
    keeps.has(:store, :load),
    keeps.has(:store, :store),
  ]
}

test kept_by {
  "strict"                => [true, true, true, true]
  "queued"                => [true, true, false, true]
  "banked"                => [true, true, false, false]
  "loose"                 => [false, false, false, false]
  "load-store"            => [false, true, false, false]
  "store-store,load-load" => [true, false, false, true]
  ""                      => none
  "load-load,"            => none
  "strict,load-load"      => none
}

test "a set has just the pairs that it was made of" (
  pairs: List<Pair>,
  earlier: Kind,
  later: Kind,
) {
  expect Pairs.of(pairs).has(earlier, later) == pairs.has(pair_of(earlier, later))
}
