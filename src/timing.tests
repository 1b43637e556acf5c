import random
import ./judge
import ./plain
import ./samples { events_of, model_of }

test "the check takes just the orderings that the plain judge does" (seed: u32) {
  has_atomics = each(false, true)
  var rng = random.new(seed), taken = 0, refused = 0
  for _ in 0..60 {
    run = plain.random_run(edit rng, has_atomics)
    promise = plain.random_promise(edit rng)
    (events, model) = (events_of(run.text()), model_of(promise.model_text(), promise.forwards))

    // An ordering that's nearly right tries one rule at a time.
    :valid(nearly) =
      judge.judge(events, if rng.chance(0.6) { model } else { model_of("loose") }) else continue
    for _ in 0..10 {
      var order = copy nearly
      moved = order.remove(rng.below(order.size))
      order.insert(rng.between(0, order.size), moved)
      is_good = run.is_explained_by(promise, order.map(id => Int(id)))
      expect keeps_promise(order, events, model) == is_good
      if is_good { taken += 1 } else { refused += 1 }
    }
  }

  expect taken > 0 and refused > 0
}

fn is_taken(order: List<Id>) -> Bool {
  keeps_promise(order, events_of("a load x 0; a fence; b load y 0"), model_of("loose"))
}

test is_taken {
  [0, 2]    => true
  [2, 0]    => true
  []        => false
  [0]       => false
  [0, 2, 2] => false
  [0, 1, 2] => false
  [0, 2, 3] => false
}
