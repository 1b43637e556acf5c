// Decides whether a run keeps a model's promise.
import ./cycle { Edge, Rule }
import ./graph { Graph }
import ./model { Event, Id, Model, explains, loses_update }
import ./search
import ./timing

pub type Verdict =
  | valid(List<Id>)     // The loads and stores, in an order in which they can take effect.
  | broken(List<Edge>)  // A cycle, which begins with its earliest event.

pub fn judge(events: [Event], model: Model) -> Verdict {
  // Every edge in a cycle cites a rule that requires it.
  claim if result is :broken(edges) { cycle.is_cycle(edges, events, model) }

  // A run that the model permits is never flagged.
  claim if result is :broken(_) {
    every time: [Int] { not explains(time, events, model) }
  }

  // A run is only called valid with an ordering that keeps the promise.
  claim if result is :valid(order) { timing.is_explained_by(order, events, model) }

  // Whatever the model, that's never one that lost an update.
  claim if result is :valid(_) { not loses_update(events) }

  verdict = propose(events, model)
  if verdict is :valid(order) and not timing.keeps_promise(order, events, model) {
    panic("the graph's ordering doesn't keep the promise")
  }

  if verdict is :broken(edges) {
    if not cycle.is_cycle(edges, events, model) {
      panic("the search's cycle doesn't follow from the rules")
    }

    prove every time: [Int] { not explains(time, events, model) } by {
      cycle.cycle_breaks_promise(edges, time, events, model)
    }
  }

  verdict
}

fn propose(events: [Event], model: Model) -> Verdict {
  if search.misplaced_cycle(events) is some(ids) { return :broken(cite_rules(ids, events, model)) }

  graph = Graph.new(events, model)
  sorted = graph.sort()
  if sorted.tangle_count == 0 {
    return :valid(sorted.order.filter(id => events[id].action is :access(_)))
  }

  :broken(cite_rules(search.short_cycle(graph, sorted), events, model))
}

fn cite_rules(ids: [Id], events: [Event], model: Model) -> List<Edge> {
  var fences_by_core = Map.of(ids, id => (events[id].core, List<Id>()))
  for id, event in events {
    if event.action is :fence(_) and edit fences_by_core.get(event.core) is some(fences) {
      fences.push(Id(id))
    }
  }

  first = ids.find_min_by(id => id) else panic("a cycle has events")
  List.filled_by(ids.size, i => {
    from = ids[(first + i) % ids.size]
    to = ids[(first + i + 1) % ids.size]
    cite_rule(from, to, fences_by_core[events[from].core], events, model)
  })
}

// A fence is only cited if the two would be free without it.
fn cite_rule(from: Id, to: Id, fences: [Id], events: [Event], model: Model) -> Edge {
  for rule in [
    Rule.program_order,
    :same_address,
    :own_store,
    :write_order,
    :reads_from,
    :atomicity,
    :overwritten,
  ] {
    edge = Edge { from, to, rule }
    if cycle.is_required(edge, events, model) { return edge }
  }

  for fence in fences[fences.partition_point(fence => fence < from)..] {
    edge = Edge { from, to, rule: :fence(fence) }
    if cycle.is_required(edge, events, model) { return edge }
  }

  panic("the search took a step that no rule requires")
}
