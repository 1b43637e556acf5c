import ./samples { events_of, model_of }

// The presets that permit a run.
fn permitting(text: Str, forwards: Bool = true) -> Text {
  events = events_of(text)
  model.Preset.all
    .filter(preset => judge(events, model_of(preset.name, forwards)) is :valid(_))
    .map(preset => preset.name)
    .join(" ")
}

test "store buffering needs a store-load fence on both cores" {
  expect permitting("a store x 1; a load y 0; b store y 1; b load x 1")
    == "strict queued banked loose"
  expect permitting("a store x 1; a load y 0; b store y 1; b load x 0") == "queued banked loose"
  fenced = "a store x 1; a fence; a load y 0; b store y 1"
  expect permitting("{fenced}; b load x 0") == "queued banked loose"
  expect permitting("{fenced}; b fence load-load,load-store,store-store; b load x 0")
    == "queued banked loose"
  expect permitting("{fenced}; b fence store-load; b load x 0") == ""
}

test "a flag can pass its data unless both cores keep their order" {
  writer = "a store data 1; a fence store-store; a store flag 1"
  expect permitting("a store data 1; a store flag 1; b load flag 1; b load data 0")
    == "banked loose"
  expect permitting("{writer}; b load flag 1; b load data 0") == "loose"
  expect permitting("{writer}; b load flag 1; b fence load-load; b load data 0") == ""
}

test "only a loose core's store can pass its load" {
  expect permitting("a load x 1; a store y 1; b load y 1; b store x 1") == "loose"
}

test "a store reaches the other cores at once" {
  stores = "a store x 1; b store y 1"
  expect permitting("{stores}; c load x 1; c load y 0; d load y 1; d load x 0") == "loose"
  expect permitting("{stores}; c load x 1; c fence; c load y 0; d load y 1; d fence; d load x 0")
    == ""
}

test "a core reads its own store early only with forwarding" {
  text = "a store x 1; a load x 1; a load y 0; b store y 1; b load y 1; b load x 0"
  expect permitting(text) == "queued banked loose"
  expect permitting(text, forwards: false) == "loose"
}

fn rules_cited(text: Str) -> List<Rule> {
  :broken(edges) = judge(events_of(text), model_of("loose")) else return []
  edges.map(edge => edge.rule)
}

test "even the weakest model keeps one address in order" {
  expect rules_cited("a store x 1; a load x 0") == [:own_store, :overwritten]
  expect rules_cited("a load x 1; a store x 1") == [:same_address, :reads_from]
  expect rules_cited("a store x 1; a store x 2; order x 2 1") == [:same_address, :write_order]
  expect rules_cited("a store x 1; b load x 1; b load x 0")
    == [:reads_from, :same_address, :overwritten]
}

test "the fence that's cited is the first that orders the two" {
  a = "a fence; a store x 1; a fence load-load; c fence; a fence store-load; a fence; a load y 0"
  expect rules_cited("{a}; b store y 1; b fence; b load x 0")
    == [:fence(4), :overwritten, :fence(8), :overwritten]
}
