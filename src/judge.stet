// Decides whether a run keeps a model's promise.
import ./cycle { Edge, Rule }
import ./gaps
import ./graph { Graph }
import ./model { Event, Id, Model, explains, loses_update }
import ./search
import ./timing

pub type Verdict =
  | valid(List<Id>)     // The loads and stores, in an order in which they can take effect.
  | broken(List<Edge>)  // A cycle, which begins with its earliest event.

pub fn judge(events: [Event], model: Model) -> Verdict {
  // Every edge in a cycle cites a rule that requires it.
  claim if result is :broken(edges) { cycle.is_cycle(edges, events, model) }

  // A run that the model permits is never flagged.
  claim if result is :broken(_) {
    every time: [Int] { not explains(time, events, model) }
  }

  // A run is only called valid with an ordering that keeps the promise.
  claim if result is :valid(order) { timing.is_explained_by(order, events, model) }

  // Whatever the model, that's never one that lost an update.
  claim if result is :valid(_) { not loses_update(events) }

  match propose(events, [], model) {
    :ordering(order) => :valid(checked_ordering(order, events, model))
    :cycle(ids) => :broken(checked_cycle(ids, events, model))
  }
}

// The first events of a run have no cycle, but they have no ordering either. That's because this
// load or atomic returned a value that only a later event stores.
pub data EarlyLoad { load: Id }

// Judges the first events of a run, which have the whole run's versions.
pub fn judge_first(events: [Event], model: Model) -> Verdict {
  // A cycle and an ordering are each about the versions that the events came with.
  claim if succeeds and result is :broken(edges) { cycle.is_cycle(edges, events, model) }
  claim if succeeds and result is :valid(order) { timing.is_explained_by(order, events, model) }
  claim if succeeds and result is :valid(_) { not loses_update(events) }

  // An ordering has the store of each value that it loads, and is only withheld for want of one.
  claim if succeeds and result is :valid(_) {
    every id: Id { not gaps.is_early(events, id) }
  }

  claim if fails {
    any id: Id { gaps.is_early(events, id) }
  }

  closed = gaps.close(events)
  match propose(closed.events, closed.early, model) {
    :ordering(order) => {
      if closed.early.first() is some(load) { fail EarlyLoad { load } }

      // The promise only compares versions, so it can't tell that the gaps were closed.
      prove every time: [Int] {
        if explains(time, closed.events, model) { explains(time, events, model) }
      }

      :valid(checked_ordering(order, closed.events, model))
    }
    :cycle(ids) => :broken(checked_cycle(ids, events, model))
  }
}

type Proposal = ordering(List<Id>) | cycle(List<Id>)

// The early loads didn't read from the stores of their versions.
fn propose(events: [Event], early: [Id], model: Model) -> Proposal {
  if search.misplaced_cycle(events) is some(ids) { return :cycle(ids) }

  var graph = Graph.new(events, model)
  for load in early { graph.forget_source(load) }
  sorted = graph.sort()
  if sorted.tangle_count == 0 {
    return :ordering(sorted.order.filter(id => events[id].action is :access(_)))
  }

  :cycle(search.short_cycle(graph, sorted))
}

fn checked_ordering(take order: List<Id>, events: [Event], model: Model) -> List<Id> {
  claim timing.is_explained_by(result, events, model)

  if not timing.keeps_promise(order, events, model) {
    panic("the graph's ordering doesn't keep the promise")
  }

  order
}

fn checked_cycle(ids: [Id], events: [Event], model: Model) -> List<Edge> {
  claim cycle.is_cycle(result, events, model)
  claim every time: [Int] { not explains(time, events, model) }

  edges = cite_rules(ids, events, model)
  if not cycle.is_cycle(edges, events, model) {
    panic("the search's cycle doesn't follow from the rules")
  }

  prove every time: [Int] { not explains(time, events, model) } by {
    cycle.cycle_breaks_promise(edges, time, events, model)
  }

  edges
}

fn cite_rules(ids: [Id], events: [Event], model: Model) -> List<Edge> {
  var fences_by_core = Map.of(ids, id => (events[id].core, List<Id>()))
  for id, event in events {
    if event.action is :fence(_) and edit fences_by_core.get(event.core) is some(fences) {
      fences.push(Id(id))
    }
  }

  first = ids.find_min_by(id => id) else panic("a cycle has events")
  List.filled_by(ids.size, i => {
    from = ids[(first + i) % ids.size]
    to = ids[(first + i + 1) % ids.size]
    cite_rule(from, to, fences_by_core[events[from].core], events, model)
  })
}

// A fence is only cited if the two would be free without it.
fn cite_rule(from: Id, to: Id, fences: [Id], events: [Event], model: Model) -> Edge {
  for rule in [
    Rule.program_order,
    :same_address,
    :own_store,
    :write_order,
    :reads_from,
    :atomicity,
    :overwritten,
  ] {
    edge = Edge { from, to, rule }
    if cycle.is_required(edge, events, model) { return edge }
  }

  for fence in fences[fences.partition_point(fence => fence < from)..] {
    edge = Edge { from, to, rule: :fence(fence) }
    if cycle.is_required(edge, events, model) { return edge }
  }

  panic("the search took a step that no rule requires")
}
