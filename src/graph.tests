import random
import ./plain
import ./samples { events_of, model_of }
import ./search

test "the graph can be sorted just if some order explains the run, and then its order does" (
  seed: u32,
) {
  has_atomics = each(false, true)
  var rng = random.new(seed), permitted = 0
  for _ in 0..100 {
    run = plain.random_run(edit rng, has_atomics)
    promise = plain.random_promise(edit rng)
    events = events_of(run.text())
    if search.misplaced_cycle(events) is not none {
      expect not run.is_permitted(promise)
      continue
    }

    sorted = Graph.new(events, model_of(promise.model_text(), promise.forwards)).sort()
    expect (sorted.tangle_count == 0) == run.is_permitted(promise)
    if sorted.tangle_count == 0 {
      order = sorted.order.map(id => Int(id)).filter(id => events[id].kind() is not none)
      expect run.is_explained_by(promise, order)
      permitted += 1
    }
  }

  // The runs are a fair mix.
  expect 20 <= permitted <= 90
}
