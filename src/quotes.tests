import random
import ./lines { Op }
import ./plain
import ./samples { events_of }

fn quote_of(event: Event) -> Quote {
  line = match event.action {
    :access(kind) => Line {
      op: Op.from_name(kind.name) else panic("it has an op"),
      address: event.address,
    }
    :fence(pairs) => Line { op: :fence, value: pairs.bits }
  }

  Quote {
    line: Line { ..line, core: u16(event.core) },
    stored: Int(event.version) - 1,
    loaded: Int(event.returned()) - 1,
  }
}

test "a rule applies to two lines just where it does to their events" (seed: u32) {
  var rng = random.new(seed)
  var run = plain.random_run(edit rng, each(false, true))
  run.spoil_loads(edit rng, atomic_chance: 0.5)
  events = events_of(run.text())
  model = samples.any_model(edit rng)
  quotes = Map.of_pairs(List.filled_by(events.size, id => (Id(id), quote_of(events[id]))))
  rules = List.filled_by(events.size, id => cycle.Rule.fence(Id(id))) + [
    :program_order,
    :same_address,
    :own_store,
    :write_order,
    :reads_from,
    :atomicity,
    :overwritten,
  ]
  for from in 0..=events.size {
    for to in 0..=events.size {
      for rule in rules {
        edge = Edge { from: Id(from), to: Id(to), rule }
        expect applies(edge, quotes, model) == cycle.is_required(edge, events, model)
      }
    }
  }
}
