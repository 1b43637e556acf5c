import random
import ./report { Report }
import ./input { BlockBytes }
import ./replay { Unsuited }
import ./samples { input_of, model_of, text_of }
import ./simulator

test "a trace with doubts is mended just if it's valid, where the model keeps loads in order" (
  seed: u32,
) {
  var rng = random.new(seed), mended = 0
  for _ in 0..300 {
    design = simulator.any_design(edit rng, rng.choice([0.01, 0.05]) else 0.0)
    text = text_of(simulator.simulate_cores(design, rng.between(10, 100), rng.below(1 << 30)))
    input = input_of(text, BlockBytes(64 << rng.below(7)))
    model = model_of(rng.choice(["strict", "queued", "banked"]) else "", rng.chance(0.8))
    replayed = Replay.new(model).finish(input) catch Unsuited(_) { continue }
    if replayed.is_valid { continue }
    whole = Report.new(samples.read(text), model)
    expect is_valid(excerpt.around_doubts(input, replayed), input, replayed) == whole.is_valid()
    mended += Int(whole.is_valid())
    if mended == 5 { break }
  }

  expect mended == 5
}

// The last load is stale, which only a core whose loads run out of order can explain.
const stale =
  "init 8 5\na store 8 1\norder 8 1\na fence\na store 9 1\norder 9 1\nb load 9 1\nb load 8 5\n"

test "a trace that needs loads out of order is left to the whole graph" {
  input = input_of(stale)
  replayed = Replay.new(model_of("loose")).finish(input)
  expect not is_valid(excerpt.around_doubts(input, replayed), input, replayed)
}

test "an excerpt that has lost its cycle doesn't get the trace called valid" {
  input = input_of(stale)
  replayed = Replay.new(model_of("queued")).finish(input)
  var wrong = excerpt.around_doubts(input, replayed)
  wrong.events[wrong.events.size - 1].version = 1
  expect not is_valid(wrong, input, replayed)
}
