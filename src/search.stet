// Finds a short cycle in a graph that has tangles.
//
// A cycle of the graph's own edges could pass through every access between two that matter. So the
// search counts a whole chain as one step, which puts the implied edges back without listing them.
// It marks each chain as it goes, and walks no part of one twice.
import ./components { Components, Node }
import ./graph { Graph, no_id }
import ./model { Event, Id, Role }

// Returns a shortest cycle if any atomic didn't return the version just before its own. That needs
// no graph, since it has either read its own result, or is both before and after some store.
pub fn misplaced_cycle(events: [Event]) -> List<Id>? {
  first = try events.first_where(
    event => event.action is :access(:atomic) and Int(event.old_version) + 1 != event.version
  )

  if events.find_where(
    event => event.action is :access(:atomic) and event.old_version == event.version
  ) is some(id) {
    return [Id(id)]
  }

  [first.version, max(first.version - 1, first.old_version)].map(
    version => model.store_of(first.address, version, events)
  )
}

// The shortest cycle of all takes a search from every event, which is quadratic. So each tangle
// gets a few searches, and the rest share a number of steps, enough for all of a run of 1,000
// events.
pub data Effort { searches_per_tangle: u8 = 8, spare_steps: Int = 10_000_000 }

// Returns accesses that each have to take effect before the next, and the last before the first.
// If any two form such a cycle, it returns two, whatever the effort.
pub fn short_cycle(graph: Graph, tangles: Components, effort: Effort = Effort {}) -> List<Id> {
  require tangles.tangle_count > 0

  size = graph.events.size
  var search = Search {
    graph,
    tangles,
    marks: List.filled(size, u8(0)),
    leads_to: List.filled(size, no_id),
  }

  var searches_left = List.filled(tangles.tangle_count, effort.searches_per_tangle)
  var was_start = List.filled(size, false), starts = List<Id>(), best = List<Id>()
  for id in 0..size {
    starts.push(Id(id))
    while starts.pop() is some(start) {
      tangle = tangles.tangle_of(start) else continue
      if was_start[start] or (searches_left[tangle] == 0 and search.steps > effort.spare_steps) {
        continue
      }

      was_start[start] = true
      if searches_left[tangle] > 0 { searches_left[tangle] -= 1 }

      best = search.cycle_through(start, tangle, if best.is_empty() { size } else { best.size - 1 })
        else continue
      if best.size == 2 { return best }

      // The access that went wrong is in this cycle, and is most likely the last to have happened.
      starts = best.sorted()
    }
  }

  cycle_of_two(graph, tangles) else best
}

// Finds a cycle of two in one pass, if there is any. The rules about values all agree on one order,
// so such a cycle is of one core's accesses to one address, whose versions go against its program.
fn cycle_of_two(graph: Graph, tangles: Components) -> List<Id>? {
  events = graph.events
  for id, links in graph.links {
    if tangles.tangle_of(Id(id)) is none { continue }

    // The first access that's older than any earlier store of its core is older than the latest.
    own = links.at_address[Int(Role.store)]
    if own != no_id and events[own].version > events[id].version { return [own, Id(id)] }

    // Or else it read or overwrote a store that its core has yet to make.
    if id < links.writer < no_id and events[links.writer].core == events[id].core {
      return [Id(id), links.writer]
    }
  }

  none
}

// An event's marks say whether it's in the queue, and which chains have been walked from it.
const queued: u8 = 1
const versions_walked: u8 = 2
const core_walked: [u8; 2] = [4, 8]  // An atomic is in the chains of both roles.
const address_walked: [u8; 2] = [16, 32]

// A breadth-first search, which follows the edges backward and stays in one tangle.
type Search {
  graph: read Graph,
  tangles: read Components,
  marks: List<u8>,
  leads_to: List<Id>,  // For an event in the queue, the next on a shortest path to the start.
  marked: List<Id> = [],
  queue: List<Id> = [],
  start: Id = no_id,
  tangle: u32 = 0,
  is_closed: Bool = false,  // The start has been reached again.
  steps: Int = 0,
}

// Returns a shortest cycle through the start, unless that has more than `max_size` events.
fn Search.cycle_through(edit self, start: Id, tangle: u32, max_size: Int) -> List<Id>? {
  for id in @marked { @marks[id] = 0 }
  @marked.clear()
  @queue = [start]
  (@start, @tangle, @is_closed) = (start, tangle, false)

  var at = 0
  for _ in 0..max_size {
    level_end = @queue.size
    if at == level_end { break }
    while at < level_end {
      @reach_all_before(@queue[at])
      if @is_closed { return @path_from_start() }
      at += 1
    }
  }

  none
}

fn Search.path_from_start(self) -> List<Id> {
  var path: List<Id> = [@start], id = @leads_to[@start]
  while id != @start {
    path.push(id)
    id = @leads_to[id]
  }

  path
}

// Reaches each access that a single rule puts before this one. A chain that leaves the tangle never
// comes back to it, so each walk can stop there.
fn Search.reach_all_before(edit self, later: Id) {
  links = @graph.links[later]
  later_kind = @graph.events[later].kind() else panic("a fence has no edges")
  for role in Role.all {
    var id = links.kept[Int(role)]
    while @is_inside(@graph.prefix_node(id, role)) and @mark(id, core_walked[Int(role)]) {
      @reach(id, later)
      id = @graph.links[id].previous[Int(role)]
    }

    id = links.at_address[Int(role)]
    if not @graph.model.keeps_at_one_address(role.kind(), later_kind) {
      @reach(id, later)  // Only the store that a stale load missed is linked.
      continue
    }

    while @is_inside(id) and @mark(id, address_walked[Int(role)]) {
      @reach(id, later)
      id = @graph.links[id].at_address[Int(role)]
    }
  }

  if later_kind is :load { @reach(links.writer, later) } else { @reach_older_versions(later) }
}

fn Search.reach_older_versions(edit self, later: Id) {
  var store = later
  while @is_inside(store) and @mark(store, versions_walked) {
    var load = @graph.links[store].reader
    while @is_inside(@graph.readers_node(load)) {
      @reach(load, later)
      load = @graph.links[load].reader
    }

    store = @graph.links[store].writer
    @reach(store, later)
  }
}

fn Search.reach(edit self, id: Id, later: Id) {
  @steps += 1
  if not @is_inside(id) or not @mark(id, queued) { return }
  @leads_to[id] = later
  if id == @start { @is_closed = true } else { @queue.push(id) }
}

fn Search.is_inside(self, node: Node) -> Bool {
  node != no_id and @tangles.tangle_of(node) == @tangle
}

// Returns false if the event had the mark already.
fn Search.mark(edit self, id: Id, mark: u8) -> Bool {
  had = @marks[id]
  if had == 0 { @marked.push(id) }
  @marks[id] = had | mark
  had & mark == 0
}
