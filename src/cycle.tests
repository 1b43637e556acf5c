import ./model { Pairs, Preset }

fn model_of(preset: Preset) -> Model { Model { keeps: preset.keeps, forwards: true } }

fn load(core: u32, address: u32, version: u32) -> Event {
  Event { action: :access(:load), core, address, version }
}

fn store(core: u32, address: u32, version: u32) -> Event {
  Event { action: :access(:store), core, address, version }
}

// Each core stores to one address, and then loads the initial contents of the other.
const store_buffering: List<Event> = [store(0, 0, 1), load(0, 1, 0), store(1, 1, 1), load(1, 0, 0)]

const around: List<Edge> = [
  Edge { from: 0, to: 1, rule: :program_order },
  Edge { from: 1, to: 2, rule: :overwritten },
  Edge { from: 2, to: 3, rule: :program_order },
  Edge { from: 3, to: 0, rule: :overwritten },
]

test "a cycle counts only in a model that requires all of its edges" {
  expect is_cycle(around, store_buffering, model_of(:strict))
  expect not is_cycle(around, store_buffering, model_of(:queued))
}

test "edges that don't close, don't join or cite the wrong rule aren't a cycle" {
  strict = model_of(:strict)
  expect not is_cycle([], store_buffering, strict)
  expect not is_cycle(around[..3], store_buffering, strict)
  expect not is_cycle([around[0], around[2], around[3]], store_buffering, strict)
  expect not is_cycle(around, store_buffering[..3], strict)

  var miscited = copy around
  miscited[1].rule =
    each(Rule.program_order, :same_address, :own_store, :write_order, :reads_from, :fence(0))
  expect not is_cycle(miscited, store_buffering, strict)
}

test "a fence has to be on the same core, between the two, and for their kinds" {
  full = Event { action: :fence(model.all_pairs), core: 0 }
  for_stores = Event { action: :fence(Pairs.of([:store_store])), core: 0 }
  events = [full, store(0, 0, 1), full, for_stores, Event { ..full, core: 1 }, load(0, 1, 0), full]
  fence = Id(each(0..8))
  expect is_required(Edge { from: 1, to: 5, rule: :fence(fence) }, events, model_of(:loose))
    == (fence == 2)
}

fn update(core: u32, old_version: u32, version: u32) -> Event {
  Event { action: :access(:atomic), core, old_version, version }
}

fn rules_between(from: Id, to: Id, events: [Event]) -> List<Rule> {
  [Rule.same_address, :own_store, :write_order, :reads_from, :atomicity, :overwritten].filter(
    rule => is_required(Edge { from, to, rule }, events, model_of(:loose))
  )
}

test "an atomic is before each other store that's newer than what it returned" {
  events = [update(0, 0, 1), update(1, 0, 2), load(2, 0, 0)]
  expect rules_between(0, 1, events) == [:write_order, :atomicity]
  expect rules_between(1, 0, events) == [:atomicity]
  expect rules_between(1, 1, events) == []
  expect rules_between(2, 0, events) == [:overwritten]
}

test "an atomic isn't forwarded to or from, and can't read its own result" {
  events = [store(0, 0, 1), update(0, 1, 2), load(0, 0, 2), update(1, 3, 3)]
  expect rules_between(0, 1, events) == [:same_address, :write_order]
  expect rules_between(1, 2, events) == [:same_address]
  expect rules_between(3, 3, events) == [:reads_from]
}
