import random
import ./plain
import ./samples { events_of, model_of }

// The presets that permit a run.
fn permitting(text: Str, forwards: Bool = true) -> Text {
  events = events_of(text)
  model.Preset.all
    .filter(preset => judge(events, model_of(preset.name, forwards)) is :valid(_))
    .map(preset => preset.name)
    .join(" ")
}

test "store buffering needs a store-load fence on both cores" {
  expect permitting("a store x 1; a load y 0; b store y 1; b load x 1")
    == "strict queued banked loose"
  expect permitting("a store x 1; a load y 0; b store y 1; b load x 0") == "queued banked loose"
  fenced = "a store x 1; a fence; a load y 0; b store y 1"
  expect permitting("{fenced}; b load x 0") == "queued banked loose"
  expect permitting("{fenced}; b fence load-load,load-store,store-store; b load x 0")
    == "queued banked loose"
  expect permitting("{fenced}; b fence store-load; b load x 0") == ""
}

test "a flag can pass its data unless both cores keep their order" {
  writer = "a store data 1; a fence store-store; a store flag 1"
  expect permitting("a store data 1; a store flag 1; b load flag 1; b load data 0")
    == "banked loose"
  expect permitting("{writer}; b load flag 1; b load data 0") == "loose"
  expect permitting("{writer}; b load flag 1; b fence load-load; b load data 0") == ""
}

test "only a loose core's store can pass its load" {
  expect permitting("a load x 1; a store y 1; b load y 1; b store x 1") == "loose"
}

test "a store reaches the other cores at once" {
  stores = "a store x 1; b store y 1"
  expect permitting("{stores}; c load x 1; c load y 0; d load y 1; d load x 0") == "loose"
  expect permitting("{stores}; c load x 1; c fence; c load y 0; d load y 1; d fence; d load x 0")
    == ""
}

test "a core reads its own store early only with forwarding" {
  text = "a store x 1; a load x 1; a load y 0; b store y 1; b load y 1; b load x 0"
  expect permitting(text) == "queued banked loose"
  expect permitting(text, forwards: false) == "loose"
}

fn rules_cited(text: Str) -> List<Rule> {
  :broken(edges) = judge(events_of(text), model_of("loose")) else return []
  edges.map(edge => edge.rule)
}

test "even the weakest model keeps one address in order" {
  expect rules_cited("a store x 1; a load x 0") == [:own_store, :overwritten]
  expect rules_cited("a load x 1; a store x 1") == [:same_address, :reads_from]
  expect rules_cited("a store x 1; a store x 2; order x 2 1") == [:same_address, :write_order]
  expect rules_cited("a store x 1; b load x 1; b load x 0")
    == [:reads_from, :same_address, :overwritten]
}

test "the fence that's cited is the first that orders the two" {
  a = "a fence; a store x 1; a fence load-load; c fence; a fence store-load; a fence; a load y 0"
  expect rules_cited("{a}; b store y 1; b fence; b load x 0")
    == [:fence(4), :overwritten, :fence(8), :overwritten]
}

fn access(core: u32, kind: model.Kind, address: u32, version: u32, old_version: u32 = 0) -> Event {
  Event { action: :access(kind), core, address, version, old_version }
}

test "an atomic that didn't return the version before its own is in a cycle of one or two" {
  counter = [access(0, :store, 0, 1), access(1, :store, 0, 2), access(2, :store, 0, 4)]
  (old_version, edges): (u32, List<Edge>) = each(
    (0, [Edge { from: 1, to: 3, rule: :write_order }, Edge { from: 3, to: 1, rule: :atomicity }]),
    (3, [Edge { from: 3, to: 3, rule: :reads_from }]),
    (4, [Edge { from: 2, to: 3, rule: :reads_from }, Edge { from: 3, to: 2, rule: :write_order }]),
  )

  model = model_of(each(model.Preset.all).name)
  expect judge(counter + [access(3, :atomic, 0, 3, old_version)], model) == :broken(edges)
  expect judge(counter + [access(3, :atomic, 0, 3, 2)], model) == :valid([0, 1, 3, 2])
}

test "an atomic holds back a later load, unless the model is loose" {
  events = [
    access(0, :atomic, 0, 1),
    access(0, :load, 1, 0),
    access(1, :atomic, 1, 1),
    access(1, :load, 0, 0),
  ]
  preset = each(model.Preset.all)
  expect (judge(events, model_of(preset.name)) is :valid(_)) == (preset is :loose)
}

fn first_of(count: Size, text: Str) -> Verdict {
  judge_first(events_of(text)[..count], model_of("queued"))
}

test "a later store leaves no hole in the order of the earlier ones" {
  text = "a store x 3; b atomic x 0 2; c load x 3; c load x 2; d store x 1; order x 1 2 3"
  expect first_of(3, text) == :valid([1, 0, 2])
  expect first_of(4, text) is :broken([_, _, _])
}

test "a load of a later store's value gets no ordering, and no cycle that needs that store" {
  expect first_of(1, "a load x 1; b store x 1") fails EarlyLoad { load: 0 }
  expect first_of(1, "a atomic x 2 1; b store x 2; order x 1 2") fails EarlyLoad { load: 0 }
  expect first_of(
    3,
    "a store x 1; b load x 2; b load x 0; c store x 2; order x 1 2",
  ) fails EarlyLoad { load: 1 }
}

test "a load of a later store's value can still be in a cycle" {
  expect first_of(2, "a store x 2; a load x 1; b store x 1; order x 1 2") == :broken([
    Edge { from: 0, to: 1, rule: :own_store },
    Edge { from: 1, to: 0, rule: :overwritten },
  ])
}

test "a run's first events get the plain judge's verdict, and its shortest cycle" (seed: u32) {
  has_atomics = each(false, true)
  var rng = random.new(seed)
  for _ in 0..10 {
    var run = plain.random_run(edit rng, has_atomics)
    run.spoil_loads(edit rng, load_chance: 0.1, atomic_chance: 0.1)
    promise = plain.random_promise(edit rng)
    (events, model) = (events_of(run.text()), model_of(promise.model_text(), promise.forwards))
    for count in 1..=events.size {
      part = run.up_to(count)
      verdict = judge_first(events[..count], model) catch EarlyLoad(early) {
        expect part.shortest_cycle_size(promise) is none
        expect part.unexplained_loads().first() == Int(early.load)
        continue
      }

      match verdict {
        :valid(order) =>
          expect part.without_missing_stores().is_explained_by(promise, order.map(id => Int(id)))
        :broken(edges) => expect part.shortest_cycle_size(promise) == edges.size
      }
    }
  }
}
