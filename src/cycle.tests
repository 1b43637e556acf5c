import ./model { Pairs, Preset }

fn model_of(preset: Preset) -> Model { Model { keeps: preset.keeps, forwards: true } }

fn load(core: u32, address: u32, version: u32) -> Event {
  Event { action: :access(:load), core, address, version }
}

fn store(core: u32, address: u32, version: u32) -> Event {
  Event { action: :access(:store), core, address, version }
}

// Each core stores to one address, and then loads the initial contents of the other.
const store_buffering: List<Event> = [store(0, 0, 1), load(0, 1, 0), store(1, 1, 1), load(1, 0, 0)]

const around: List<Edge> = [
  Edge { from: 0, to: 1, rule: :program_order },
  Edge { from: 1, to: 2, rule: :overwritten },
  Edge { from: 2, to: 3, rule: :program_order },
  Edge { from: 3, to: 0, rule: :overwritten },
]

test "a cycle counts only in a model that requires all of its edges" {
  expect is_cycle(around, store_buffering, model_of(:strict))
  expect not is_cycle(around, store_buffering, model_of(:queued))
}

test "edges that don't close, don't join or cite the wrong rule aren't a cycle" {
  strict = model_of(:strict)
  expect not is_cycle([], store_buffering, strict)
  expect not is_cycle(around[..3], store_buffering, strict)
  expect not is_cycle([around[0], around[2], around[3]], store_buffering, strict)
  expect not is_cycle(around, store_buffering[..3], strict)

  var miscited = copy around
  miscited[1].rule =
    each(Rule.program_order, :same_address, :own_store, :write_order, :reads_from, :fence(0))
  expect not is_cycle(miscited, store_buffering, strict)
}

test "a fence has to be on the same core, between the two, and for their kinds" {
  full = Event { action: :fence(model.all_pairs), core: 0 }
  for_stores = Event { action: :fence(Pairs.of([:store_store])), core: 0 }
  events = [full, store(0, 0, 1), full, for_stores, Event { ..full, core: 1 }, load(0, 1, 0), full]
  fence = Id(each(0..8))
  expect is_required(Edge { from: 1, to: 5, rule: :fence(fence) }, events, model_of(:loose))
    == (fence == 2)
}
