// The ordering graph of a run, without the edges that others imply.
//
// The rules can order each access after nearly all of those before it, which is too many edges to
// list. So an access links only to the latest that each rule puts before it, and the rest follow by
// a chain. Where those aren't ordered among themselves, a node that stands for the whole group
// makes the chain. An event thus has up to three nodes:
//
//   the access
//   its prefixes  for each of its roles: it, and its core's earlier accesses with that role
//   its readers   a plain load, and those of the same version that are earlier in the run
//
// An atomic has no readers, since it has returned the version just before its own. So the order of
// writes already puts it after the store that it read, and before all of the newer ones.
//
// None has more than six predecessors, and one access leads to another only if the rules order
// them.
import ./by_address { ByAddress }
import ./components { Node, no_node }
import ./model { Event, Id, Kind, Model, Role }

// A missing link. An optional would double the size of the graph.
pub const no_id: Id = no_node

// A load and a store, indexed by their roles.
pub type ByRole = [Id; 2]

const neither: ByRole = [no_id, no_id]

// Each link is to an access that has to take effect first, except as it says.
pub data Links {
  kept: ByRole = neither,  // The core's latest that the model or a fence keeps before this.
  previous: ByRole = neither,  // The core's last accesses, which may take effect later.
  at_address: ByRole = neither,  // The core's latest at this address, unless this may pass it.
  writer: Id = no_id,  // The store that a load read from memory, or that a store overwrote.
  // For a store, the last load of the version that it overwrote. For a load, the one before it of
  // the same version, which may take effect later.
  reader: Id = no_id,
}

pub type Graph {
  pub readonly events: [Event],
  pub readonly model: Model,
  pub readonly links: List<Links>,
}

// Each address's stores have to have the versions from 1 up, and its loads one of those or 0.
// Each atomic has to have returned the version before its own.
pub fn Graph.new(events: [Event], model: Model) -> Graph {
  var core_count = 0, address_count = 0
  for event in events {
    core_count = max(core_count, Int(event.core) + 1)
    address_count = max(address_count, Int(event.address) + 1)
  }

  var links = link_cores(events, model, core_count)
  by_address = ByAddress.new(events, address_count)
  var scratch = Scratch { latest: List.filled(core_count, neither) }
  for address in 0..address_count {
    link_address(by_address, address, events, model, edit links, edit scratch)
  }

  Graph { events, model, links }
}

// Takes out the edge from the store that a load read. An atomic's is also the order of writes, so
// that stays.
pub fn Graph.forget_source(edit self, load: Id) {
  if not @events[load].stores() { @links[load].writer = no_id }
}

type Core {
  latest: ByRole = neither,
  kept_before: [ByRole; 2] = [neither, neither],  // For the core's next load, and its next store.
}

// Keeps the core's accesses so far before its later ones, for each of these pairs.
inline fn Core.keep(edit self, pairs: model.Pairs) {
  for earlier in Role.all {
    for later in Role.all {
      if pairs.has(earlier, later) {
        @kept_before[Int(later)][Int(earlier)] = @latest[Int(earlier)]
      }
    }
  }
}

inline fn Core.kept(self, kind: Kind) -> ByRole {
  [for_load, for_store] = @kept_before
  match kind {
    :load => for_load
    :store => for_store
    :atomic => [later_of(for_load[0], for_store[0]), later_of(for_load[1], for_store[1])]
  }
}

fn later_of(a: Id, b: Id) -> Id {
  if a == no_id or b == no_id { min(a, b) } else { max(a, b) }
}

inline fn note(edit latest: ByRole, id: Id, kind: Kind) {
  if kind.loads() { latest[load_slot] = id }
  if kind.stores() { latest[store_slot] = id }
}

// A model acts as a fence after every access.
fn link_cores(events: [Event], model: Model, core_count: Size) -> List<Links> {
  var cores = List.filled(core_count, Core {}), links = List<Links>()
  links.reserve(events.size)
  for id, event in events {
    edit core = cores[event.core]
    match event.action {
      :fence(pairs) => {
        links.push(Links {})
        core.keep(pairs)
      }
      :access(kind) => {
        links.push(Links { kept: core.kept(kind), previous: core.latest })
        note(edit core.latest, Id(id), kind)
        core.keep(model.keeps)
      }
    }
  }

  links
}

// Tables that each address uses in turn.
type Scratch {
  latest: List<ByRole>,  // Each core's latest accesses. It's left empty for the next address.
  versions: List<ByRole> = [],  // Each version's last load, and its store.
}

const load_slot = Int(Role.load)
const store_slot = Int(Role.store)

fn link_address(
  by_address: ByAddress,
  address: Size,
  events: [Event],
  model: Model,
  edit links: [Links],
  edit scratch: Scratch,
) {
  accesses = by_address.accesses(address)
  scratch.versions.clear()
  for at, id in accesses {
    events.prefetch(by_address.upcoming(address, at))
    links.prefetch(by_address.upcoming(address, at))
    event = events[id]
    kind = event.kind() else panic("a fence has no address")
    edit latest = scratch.latest[event.core]
    scratch.versions.grow_to(Int(event.version) + 1, neither)
    edit version = scratch.versions[event.version]

    links[id].at_address = latest
    if kind is :load {
      links[id].reader = version[load_slot]

      // Forwarding lets a load pass its core's store, but not return something older.
      own = latest[store_slot]
      if model.forwards and own != no_id and events[own].version <= event.version {
        links[id].at_address[store_slot] = no_id
      }
    }

    note(edit latest, id, kind)
    version[if kind.stores() { store_slot } else { load_slot }] = id
  }

  for at, id in accesses {
    events.prefetch(by_address.upcoming(address, at))
    links.prefetch(by_address.upcoming(address, at))
    event = events[id]
    scratch.latest[event.core] = neither
    if event.stores() {
      overwritten = scratch.versions[event.version - 1]
      links[id].writer = overwritten[store_slot]
      links[id].reader = overwritten[load_slot]
    } else {
      writer = scratch.versions[event.version][store_slot]
      is_own = writer < id and events[writer].core == event.core
      if not is_own { links[id].writer = writer }
    }
  }
}

// An access's node is its id.
pub fn Graph.node_count(self) -> u32 { u32(3 * @events.size) }

// If the model keeps accesses with this role in order, the last of them stands for them all.
pub fn Graph.prefix_node(self, id: Id, role: Role) -> Node {
  if id == no_id or @model.keeps.has(role, role) { return id }
  Node((1 + Int(role)) * @events.size + id)
}

// A plain load has no prefix of stores, so this takes that number.
pub fn Graph.readers_node(self, id: Id) -> Node {
  if id == no_id { id } else { Node(2 * @events.size + id) }
}

pub inline fn Graph.predecessors(self, node: Node) -> [Node; 6] {
  if node < @events.size {
    links = @links[node]
    return [
      @prefix_node(links.kept[load_slot], :load),
      @prefix_node(links.kept[store_slot], :store),
      links.at_address[load_slot],
      links.at_address[store_slot],
      links.writer,
      if @events[node].stores() { @readers_node(links.reader) } else { no_node },
    ]
  }

  role: Role = if node < 2 * @events.size { :load } else { :store }
  id = Id(Int(node) - (1 + Int(role)) * @events.size)
  rest = if role is :load or @events[id].stores() {
    @prefix_node(@links[id].previous[Int(role)], role)
  } else {
    @readers_node(@links[id].reader)
  }

  [id, rest, no_node, no_node, no_node, no_node]
}

// Orders the events, or finds the tangles that prevent it.
pub fn Graph.sort(self) -> components.Components {
  components.find(@node_count(), u32(@events.size), node => @predecessors(node))
}
