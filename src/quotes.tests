import random
import ./plain
import ./samples { events_of }

fn quote_of(event: Event) -> Quote {
  line = match event.action {
    :access(kind) => Line { op: if kind is :load { :load } else { :store }, address: event.address }
    :fence(pairs) => Line { op: :fence, value: pairs.bits }
  }

  Quote { line: Line { ..line, core: u16(event.core) }, version: Int(event.version) - 1 }
}

test "a rule applies to two lines just where it does to their events" (seed: u32) {
  var rng = random.new(seed)
  events = events_of(plain.random_run(edit rng, false).text())
  model = samples.any_model(edit rng)
  quotes = Map.of_pairs(List.filled_by(events.size, id => (Id(id), quote_of(events[id]))))
  rules = List.filled_by(events.size, id => cycle.Rule.fence(Id(id)))
    + [:program_order, :same_address, :own_store, :write_order, :reads_from, :overwritten]
  for from in 0..=events.size {
    for to in 0..=events.size {
      for rule in rules {
        edge = Edge { from: Id(from), to: Id(to), rule }
        expect applies(edge, quotes, model) == cycle.is_required(edge, events, model)
      }
    }
  }
}
