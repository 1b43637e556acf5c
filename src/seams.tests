import ./buffers { Drains }
import ./samples { scanned }

// The opening's lines come after the earlier ones.
fn is_agreed(earlier: Str, opening: Str) -> Bool {
  joined = scanned("{earlier}; {opening}")
  agree(joined, Drains.new(joined).times, Drains.new(scanned(opening)).times)
}

test is_agreed {
  "a store 8 1", "order 8 1"                         => true
  "a store 8 1; a fence", "b store 9 1; order 8 1"   => true
  "a store 8 1", "b store 9 1; order 9 1; order 8 1" => true
  "a store 8 1; a store 8 2", "order 8 1"            => false
  "a store 8 1", "b store 8 1; order 8 1"            => false
}
