// The rules that a cycle may cite, and the proof that such a cycle breaks the promise.
import ./model { Event, Id, Model, explains, explains_pair }

// Why one access has to take effect before another. An atomic counts as a load and as a store.
pub type Rule =
  | program_order  // The model keeps these two kinds of access in order.
  | same_address   // They're one core's accesses to one address.
  | own_store      // The load returned something older than its own core's earlier store.
  | write_order    // The trace gives the two stores in this order.
  | reads_from     // The load returned this store's value, and not by forwarding.
  | atomicity      // The atomic returned a value that's older than this other store's.
  | overwritten    // The load returned a value that's older than this store's.
  | fence(Id)      // This fence is between them.

pub data Edge { from: Id, to: Id, rule: Rule }

// Whether the edge's rule really applies to its two events.
pub fn is_required(edge: Edge, events: [Event], model: Model) -> Bool {
  first = events.get(edge.from) else return false
  second = events.get(edge.to) else return false
  :access(first_kind) = first.action else return false
  :access(second_kind) = second.action else return false
  in_program_order = first.core == second.core and edge.from < edge.to
  same_address = first.address == second.address
  is_store_then_load = same_address and first_kind.stores() and second_kind.loads()
  is_then_store = same_address and second_kind.stores() and edge.from != edge.to

  match edge.rule {
    :program_order => in_program_order and model.keeps.orders(first_kind, second_kind)
    :same_address =>
      in_program_order and same_address and model.keeps_at_one_address(first_kind, second_kind)
    :own_store => in_program_order and is_store_then_load and second.returned() < first.version
    :write_order => is_then_store and first_kind.stores() and first.version < second.version
    :reads_from =>
      is_store_then_load and first.version == second.returned() and not in_program_order
    :atomicity => is_then_store and first_kind is :atomic and first.old_version < second.version
    :overwritten => is_then_store and first_kind is :load and first.version < second.version
    :fence(fence) => in_program_order
      and edge.from < fence < edge.to
      and events[fence].core == first.core
      and events[fence].action is :fence(pairs)
      and pairs.orders(first_kind, second_kind)
  }
}

// Whether each edge is required, and leads to the next one, with the last leading to the first.
pub fn is_cycle(edges: [Edge], events: [Event], model: Model) -> Bool {
  edges.size > 0
    and (edges.all(edge => is_required(edge, events, model)))
    and (every i in 1..edges.size { edges[i - 1].to == edges[i].from })
    and edges[edges.size - 1].to == edges[0].from
}

// Later events can't undo a cycle.
pub proof fn cycle_stays(edges: [Edge], events: [Event], count: Int, model: Model) {
  require 0 <= count <= events.size, is_cycle(edges, events[..count], model)
  claim is_cycle(edges, events, model)
}

// No rule asks for more than the promise does.
pub proof fn rules_follow_from_promise(edge: Edge, time: [Int], events: [Event], model: Model) {
  require is_required(edge, events, model), explains(time, events, model)
  claim time[edge.from] < time[edge.to]
}

// Time rises along each edge, so it can't come back to where it began.
pub proof fn cycle_breaks_promise(edges: [Edge], time: [Int], events: [Event], model: Model) {
  require is_cycle(edges, events, model)
  claim not explains(time, events, model)

  if explains(time, events, model) { time_rises(edges, edges.size - 1, time, events, model) }
}

proof fn time_rises(edges: [Edge], last: Int, time: [Int], events: [Event], model: Model) {
  require is_cycle(edges, events, model), explains(time, events, model), 0 <= last < edges.size
  claim time[edges[0].from] < time[edges[last].to]

  // Time rises along the last edge, and by induction along those before it.
  rules_follow_from_promise(edges[last], time, events, model)
  if last > 0 { time_rises(edges, last - 1, time, events, model) }
}
