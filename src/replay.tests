import random
import ./input { BlockBytes }
import ./report { Report }
import ./samples { input_of, model_of, text_of }
import ./simulator

fn replayed(text: Str, model: Model, block_bytes: BlockBytes = 64) -> Replayed? {
  input = input_of(text, block_bytes)
  Replay.new(model).finish(input) catch Unsuited(_) { none }
}

test "cores that keep their promise leave no doubts, wherever the blocks end" (seed: u32) {
  var rng = random.new(seed)
  design = simulator.any_design(edit rng, 0.0)
  lines = simulator.simulate_cores(design, 150, seed)
  model = model_of(if design.is_one_queue { "queued" } else { "banked" })
  for block_bytes in [BlockBytes(64), 512, 1 << 19] {
    found = replayed(text_of(lines), model, block_bytes) else panic("this suits a replay")
    expect found.is_valid and found.doubts == [] and found.has_one_style
    expect found.access_count
      == lines.count(line => [" load ", " store ", " atomic "].any(verb => line.contains(verb)))
  }
}

test "the doubts don't depend on the blocks, and a run with none is valid" (seed: u32) {
  var rng = random.new(seed)
  for _ in 0..5 {
    text = text_of(
      simulator.simulate_cores(simulator.any_design(edit rng, 0.03), 40, rng.below(1 << 30))
    )
    model = samples.any_model(edit rng)
    whole = replayed(text, model, 1 << 19) else continue
    in_blocks = replayed(text, model) else panic("this suits a replay")
    expect Set.of(whole.doubts) == Set.of(in_blocks.doubts)
    expect whole.is_valid == whole.doubts.is_empty() and in_blocks.is_valid == whole.is_valid
    if whole.doubts.is_empty() { expect Report.new(samples.read(text), model).is_valid() }
  }
}

test "a store that was overtaken is still forwarded, wherever the blocks end" {
  gap = "b fence\n".repeat(10)
  text = "a store 8 1\na store 8 2\norder 8 2\n{gap}a load 8 1\norder 8 1\n"
  found = replayed(text, model_of("queued"), each(BlockBytes(64), 1 << 19))
  expect Set.of(found?.doubts else []) == Set.of([Doubt { first: 2, last: 2 }])
}

fn doubts(text: Str) -> List<(Int, Int)>? {
  (try replayed(text_of(text.replace(";", "\n").lines()), model_of("queued"))).doubts.map(
    doubt => (doubt.first, doubt.last)
  )
}

test doubts {
  ""                                    => []
  "init 8 5; a store 8 1; order 8 1; b fence; b load 8 5" => [(0, 4)]
  "a store 8 1; order 8 1; b load 8 5; init 8 5" => [(0, 2)]
  "b load 8 1; a store 8 1; order 8 1"  => [(0, 2)]
  "a store 8 1; order 8 1; b store 9 1; order 9 1" => []
  "a store 8 1; order 8 1; b store 8 1; order 8 1" => none
  "init 8 1; a store 8 1; order 8 1"    => none
  "a store 8 0; order 8 0"              => none
  "a store 8 1"                         => none
  "a atomic 8 0 0; order 8 0"           => none
  "a atomic 8 2 1; order 8 1"           => none
  "init 8 5; a atomic 8 0 1; order 8 1" => none
  "a store 8 1; order 8 1; a atomic 8 0 2; order 8 2" => [(0, 2)]
  "order 8 1"                           => none
  "order 8 1; a store 8 1"              => none
  "a store 8 1; order 8 1; order 8 1"   => none
  "a store 8 1; a store 8 1; order 8 1" => none
  "a load 8 1"                          => none
  "init 8 5; a load 8 0"                => none
}

test "an atomic needs its order line straight after it, wherever the blocks end" {
  comments = "#;".repeat(each(0, 100))
  for gap in 0..=64 {
    start = "{"\n".repeat(gap)}b store 9 1\na atomic 8 0 1\n"
    expect doubts("{start}order 8 1;order 9 1") == []
    expect doubts("{start}order 9 1;order 8 1") is none
    expect doubts("{start}b store 8 2;order 8 2;order 8 1;order 9 1") is none
    expect doubts("{start}a load 7 0;order 8 1;{comments}order 9 1") is none
  }
}

test "a core that has two spellings is left to the graph, even if they're in different blocks" {
  expect doubts("1 fence;{"a fence;".repeat(20)}1 fence") == []
  expect doubts("1 fence;{"a fence;".repeat(20)}0x1 fence") is none
}

test "two values with the same print aren't taken for one" {
  (first, second) = (3_656_828_398_481, 13_598_482_292_887)
  expect writes.print_of(8, u64(first)) == writes.print_of(8, u64(second))
  expect doubts("a store 8 {first}; order 8 {first}; a store 8 {second}; order 8 {second}") == []
  expect doubts("a store 8 {first}; order 8 {first}; a load 8 {second}") is none
}

test "a cut line is refused without the graph, even if stores are still buffered" {
  text = "a store 8 1\n{"a fence\n".repeat(20)}{each("a lo", "a load 8 1")}"
  expect replayed(text, model_of("queued")) fails trace.Mistake { line: 22, .. }
}

test "the billionth line is the last that it takes" {
  near = Place { line: trace.max_lines - each(2, 1) }
  var replay = Replay.new(model_of("strict"))
  replay.marks[0].start = near
  input = input_of("a fence\na fence\n")
  outcome = replay.finish(input) catch Unsuited(_) { none }
  expect (outcome is not none) == (near.line + 2 <= 1_000_000_000)
}
