import ./samples { model_of, scanned }

test "a store's time is the later line that drains its value at its address" {
  drains = Drains.new(
    scanned(
      "order 8 1; a store 8 1; a store 8 2; b store 9 2; order 9 2; order 8 2; order 8 2; order 7 7"
    )
  )
  expect drains.times == [0, pending, 5, 4, 3, 2, 6, 7]
  expect drains.unmatched == [0, 6, 7]
}

test "what's outstanding is the pending stores, and their cores' later fences" {
  lines = scanned("a fence; a store 8 1; b store 9 1; a fence; b fence; a load 7 0; order 9 1")
  expect Drains.new(lines).outstanding(lines) == [1, 3]
}

fn is_prompt(text: Str) -> Bool {
  lines = scanned(text)
  Drains.new(lines).are_prompt(lines)
}

test is_prompt {
  "a atomic 8 0 1; order 8 1; b atomic 8 1 2"         => true
  "a atomic 8 0 1; b load 8 0; order 8 1"             => false
  "b store 8 2; a atomic 8 0 1; order 8 2; order 8 1" => false
  "a atomic 8 0 1; a fence"                           => false
}

fn findings_of(model: Model, text: Str) -> Findings {
  lines = scanned(text)
  check(lines, Drains.new(lines).times, lines.core_names.spellings.size, model)
}

fn doubts(name: Str, text: Str) -> List<Row> { findings_of(model_of(name), text).doubts }

test doubts {
  "queued", "a store 8 1; a load 9 0; order 8 1"                         => []
  "strict", "a store 8 1; a load 9 0; b load 9 0; order 8 1; a load 9 0" => [1]
  "queued", "a store 8 1; a fence; order 8 1; a load 9 0"                => []
  "queued", "a store 8 1; a fence; a load 9 0; order 8 1"                => [2]
  "queued", "a store 8 1; a fence store-store; b fence; a load 9 0"      => []
  "queued", "a fence; a store 8 1; a load 9 0"                           => []
  "queued", "a store 8 1; a store 9 1; order 9 1; order 8 1"             => [2]
  "queued", "a store 8 1; a store 9 1; order 9 1"                        => [2]
  "queued", "a store 8 1; b store 8 2; order 8 2; order 8 1"             => []
  "banked", "a store 8 1; a store 9 1; order 9 1; order 8 1"             => []
  "banked", "a store 8 1; a fence store-store; a store 9 1; order 9 1"   => [3]
  "loose", "a store 8 1; a store 8 2; order 8 2; order 8 1"              => [2]
  "queued", "a store 8 1; a atomic 9 0 1; order 9 1"                     => [2]
  "banked", "a store 8 1; a atomic 9 0 1; order 9 1"                     => []
  "store-load", "a store 8 1; a atomic 9 0 1; order 9 1"                 => [2]
  "loose", "a store 8 1; a fence store-load; a atomic 9 0 1; order 9 1"  => [3]
  "loose", "a store 8 1; a fence store-store; a atomic 9 0 1; order 9 1" => [3]
  "loose", "a store 8 1; a fence load-load; a atomic 9 0 1; order 9 1"   => []
  "loose", "a store 8 1; a atomic 8 1 2; order 8 2"                      => [2]
  "loose", "a store 8 1; a load 8 0"                                     => [1]
  "loose", "a store 8 1; a store 8 2; a load 8 1"                        => [2]
}

test "a load is forwarded from its own core's newest buffered store, if the model allows that" {
  text = "a store 8 1; a store 8 2; a load 8 2; b load 8 2; order 8 1; order 8 2; a load 8 2"
  expect findings_of(model_of("queued"), text)
    == Findings { forwards: [Forward { load: 2, store: 1 }] }
  expect findings_of(model_of("queued", forwards: false), text) == Findings { doubts: [2] }
}

test "stores that share a bin aren't confused, and nor are those that wait too long to share" {
  count = each(1300, 6000)
  stores = List.filled_by(count, i => "a store {i * i} 1;").join("")
  loads = List.filled_by(count, i => "a load {i * i} 1; b load {i * i} 0").join(";")
  forwards = List.filled_by(count, i => Forward { load: Row(count + 2 * i), store: Row(i) })
  expect findings_of(model_of("queued"), stores + loads) == Findings { forwards }
}
