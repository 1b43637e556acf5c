import random
import ./graph { Graph }
import ./input { BlockBytes }
import ./model { Model }
import ./replay { Replay }
import ./samples { input_of, model_of, text_of }
import ./search
import ./simulator
import ./versions

fn excerpt_of(text: Str, model: Model, block_bytes: BlockBytes) -> Trace {
  input = input_of(text, block_bytes)
  around_doubts(input, Replay.new(model).finish(input))
}

// Each tangle's lines.
fn tangles(trace: Trace, model: Model) -> List<List<u32>> {
  sorted = Graph.new(trace.events, model).sort()
  var by_number = Map<u32, List<u32>>()
  for id, mention in trace.mentions {
    if sorted.tangle_of(u32(id)) is some(number) {
      by_number.get_or_insert(number, []).push(mention.line)
    }
  }

  by_number.values()
}

test "an excerpt has all of the whole trace's tangles, and no others" (seed: u32) {
  var rng = random.new(seed)
  for _ in 0..20 {
    design = simulator.any_design(edit rng, rng.choice([0.01, 0.05]) else 0.0)
    text = text_of(simulator.simulate_cores(design, 150, rng.below(1 << 30)))
    model = samples.any_model(edit rng)
    excerpt = excerpt_of(text, model, BlockBytes(64 << rng.below(7))) catch Unsuited(_) { continue }
    var whole = samples.read(text)
    expect versions.assign(edit whole) == []
    if search.misplaced_cycle(whole.events) is some(ids) {
      expect excerpt.mentions == ids.sorted().map(id => whole.mentions[id])
    } else {
      expect tangles(excerpt, model) == tangles(whole, model)
    }
  }
}

test "an excerpt leaves out the lines that are far from any doubt" {
  busy = "b load 7 0\n".repeat(100)
  text = "{busy}a store 8 1\nb load 7 0\na store 9 1\norder 9 1\nb load 9 1\nb load 8 0\norder 8 1\n{busy}"
  expect excerpt_of(text, model_of("queued"), 64).mentions.map(mention => mention.line)
    == [101, 103, 105, 106]
}
