import random
import ./judge
import ./replay { Replay, Unsuited }
import ./samples { input_of, passage_of, text_of }
import ./simulator

test "lines with no doubts get the whole graph's checked ordering, in any model" (seed: u32) {
  var rng = random.new(seed), compared = 0
  for _ in 0..1000 {
    design = simulator.any_design(edit rng, 0.0)
    text = text_of(simulator.simulate_cores(design, rng.between(1, 40), rng.below(1 << 30)))
    model = Model { keeps: Pairs.of_bits(u8(rng.below(16))), forwards: rng.chance(0.5) }
    replayed = Replay.new(model).finish(input_of(text, 4096)) catch Unsuited(_) { continue }
    if not replayed.is_valid { continue }

    :valid(ids) = judge.judge(samples.events_of(text), model) else panic("it has no doubts")
    (whole, lines) = (samples.read(text), Lines.scan_after_blank(passage_of(text)))
    expect order(lines, 1, lines.size(), model) == ids.map(id => Row(whole.mentions[id].line))
    compared += 1
    if compared == 10 { break }
  }

  expect compared == 10
}

test "a store can bring forward more loads than the stack has room for at first" {
  lines = Lines.scan_after_blank(passage_of("a store 8 1\n{"b load 8 0\n".repeat(500)}order 8 1\n"))
  model = samples.model_of(each("queued", "loose"))
  expect order(lines, 1, lines.size(), model) == List.filled_by(500, at => Row(at + 2)) + [1]
}
