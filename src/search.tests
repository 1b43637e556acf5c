import random
import ./gaps
import ./plain
import ./samples { events_of, model_of }

fn cycle_in(text: Str, model: model.Model) -> List<Id> {
  events = events_of(text)
  if misplaced_cycle(events) is some(ids) { return ids }
  graph = Graph.new(events, model)
  tangles = graph.sort()
  if tangles.tangle_count == 0 { [] } else { short_cycle(graph, tangles) }
}

test "a small run's cycle is a shortest one" (seed: u32) {
  has_atomics = each(false, true)
  var rng = random.new(seed)
  for _ in 0..100 {
    run = plain.random_run(edit rng, has_atomics)
    promise = plain.random_promise(edit rng)
    cycle = cycle_in(run.text(), model_of(promise.model_text(), promise.forwards))
    expect cycle.size == (run.shortest_cycle_size(promise) else 0)
    for i, id in cycle {
      expect not run.rules_between(promise, id, cycle[(i + 1) % cycle.size]).is_empty()
    }
  }
}

// A run with many cycles, but none of them from a misplaced atomic.
fn scrambled_run(edit rng: random.Rng) -> plain.Run {
  var run = plain.random_run(edit rng, rng.chance(0.5))
  for edit order in run.orders {
    if rng.chance(0.3) { rng.shuffle(edit order) }
  }

  run.spoil_loads(edit rng, load_chance: 0.4)
  run.with_right_atomics()
}

test "a cycle of two is found however little is searched, up to any line" (seed: u32) {
  var rng = random.new(seed)
  for _ in 0..30 {
    (run, promise) = (scrambled_run(edit rng), plain.random_promise(edit rng))
    events = events_of(run.text())
    for count in 1..=events.size {
      closed = gaps.close(events[..count])
      var graph = Graph.new(closed.events, model_of(promise.model_text(), promise.forwards))
      for load in closed.early { graph.forget_source(load) }

      shortest = run.up_to(count).shortest_cycle_size(promise) else continue
      cycle = short_cycle(graph, graph.sort(), Effort { searches_per_tangle: 1, spare_steps: 0 })
      expect (cycle.size == 2) == (shortest == 2)
      for i, id in cycle {
        expect not run.rules_between(promise, id, cycle[(i + 1) % cycle.size]).is_empty()
      }
    }
  }
}

test "a cycle leaves out whatever the cores did between its events" {
  busy = "a load p 0; a fence; b load q 0; b fence;".repeat(5000)
  text = "a store x 1; b store y 1; {busy} a load y 0; b load x 0"
  expect cycle_in(text, model_of(each("strict", "queued", "loose", "store-load")))
    == [0, 20_002, 1, 20_003]
}

test "a cycle leaves out the stores between two versions" {
  var text = ""
  for value in 1..=5000 { text.add("c{value} store x {value}; order x {value};") }
  expect cycle_in("{text} a load x 5000; a load x 1", model_of("loose")).sorted()
    == [4999, 5000, 5001]
}

// Each core stores to its own address, and then misses its neighbor's store.
fn ring(size: Int) -> Text {
  List.filled_by(size, core => "{core} store {core} 1; {core} load {(core + 1) % size} 0;").join("")
}

test "a long ring neither takes quadratic time nor hides a short cycle after it" {
  expect cycle_in(ring(20_000), model_of("strict")).size == 40_000
  short = "a store x 1; a load y 0; b store y 1; b load x 0"
  expect cycle_in(ring(20_000) + short, model_of("strict")).size == 4
}

test "in a run of 1,000 events, a short cycle is found anywhere in a long one's tangle" {
  // Two cores in the middle of the ring also miss each other's stores.
  text = ring(499) + "201 fence; 201 load 200 0"
  expect cycle_in(text, model_of("strict")).size == 4
}

test "an atomic that read its own result is the cycle, whatever comes before it" {
  lost = "a atomic n 0 1; b atomic n 0 2; order n 1 2;"
  expect cycle_in("{ring(2000)}{lost} a atomic m 7 7; a atomic k 7 7", model_of("strict")) == [4002]
}

test "in a run of 1,000 events, a short cycle is found among atomics too" {
  long = List.filled_by(499, core => "{core} atomic {core} 0 1; {core} load {(core + 1) % 499} 0;")
  expect cycle_in(long.join("") + "201 fence; 201 load 200 0", model_of("strict")).size == 4
}
