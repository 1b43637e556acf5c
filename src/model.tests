// Lists the pairs that a model keeps, in the order of `Pair`.
fn kept_by(text: Str) -> List<Bool>? {
  keeps = try parse_keeps(text)
  [
    keeps.has(:load, :load),
    keeps.has(:load, :store),
    keeps.has(:store, :load),
    keeps.has(:store, :store),
  ]
}

test kept_by {
  "strict"                => [true, true, true, true]
  "queued"                => [true, true, false, true]
  "banked"                => [true, true, false, false]
  "loose"                 => [false, false, false, false]
  "load-store"            => [false, true, false, false]
  "store-store,load-load" => [true, false, false, true]
  ""                      => none
  "load-load,"            => none
  "strict,load-load"      => none
}

test "a set has just the pairs that it was made of" (
  pairs: List<Pair>,
  earlier: Role,
  later: Role,
) {
  expect Pairs.of(pairs).has(earlier, later) == pairs.has(pair_of(earlier, later))
}

fn is_ordered(text: Str, earlier: Kind, later: Kind) -> Bool {
  (parse_keeps(text) else panic("no such model")).orders(earlier, later)
}

test is_ordered {
  "queued", :store, :load         => false
  "queued", :store, :atomic       => true
  "queued", :atomic, :load        => true
  "banked", :store, :atomic       => false
  "banked", :atomic, :store       => true
  "loose", :atomic, :atomic       => false
  "store-load", :store, :atomic   => true
  "store-load", :atomic, :load    => true
  "store-load", :atomic, :store   => false
  "store-load", :load, :atomic    => false
  "load-store", :load, :atomic    => true
  "load-store", :atomic, :load    => false
  "store-store", :atomic, :atomic => true
}
