// Checks that an ordering keeps the promise, in time that grows in step with the run. It uses none
// of the graph's links, so a link that's missing there can't get a broken run called valid.
import ./by_address { ByAddress, are_accesses }
import ./model { Event, Id, Kind, Model, explains, explains_pair }

// Whether an ordering has each access once and nothing else, and `time` has their positions in it.
pub spec fn lists(order: [Id], time: [Int], events: [Event]) -> Bool {
  time.size == events.size
    and (every at, id in order {
      id < events.size and events[id].action is :access(_) and time[id] == at
    })
    and every id, event in events {
      if event.action is :access(_) { 0 <= time[id] < order.size and order[time[id]] == id }
    }
}

pub spec fn is_explained_by(order: [Id], events: [Event], model: Model) -> Bool {
  any time: [Int] { lists(order, time, events) and explains(time, events, model) }
}

// It may return false for a good ordering, unless each address's stores have the versions from 1
// up.
pub fn keeps_promise(order: [Id], events: [Event], model: Model) -> Bool {
  claim if result { is_explained_by(order, events, model) }

  time = times_in(order, events) else return false
  var core_count = 0, address_count = 0
  for event in events {
    core_count = max(core_count, Int(event.core) + 1)
    address_count = max(address_count, Int(event.address) + 1)
  }

  if not keeps_cores(time, events, model, core_count) { return false }

  by_address = ByAddress.new(events, address_count)
  var owns = List.filled(core_count, Own {}), writers = List<Id>()
  for address in 0..address_count {
    invariant every a in 0..events.size {
      every b in 0..events.size {
        if events[a].address < address { explains_at_address(time, events, model, a, b) }
      }
    }

    accesses = by_address.accesses(address)
    writers.clear()
    for at, id in accesses {
      events.prefetch(by_address.upcoming(address, at))
      time.prefetch(by_address.upcoming(address, at))
      event = events[id]
      if event.stores() {
        writers.grow_to(Int(event.version) + 1, 0)
        writers[event.version] = id
      }
    }

    if not keeps_versions(accesses, writers, time, events) { return false }
    if not keeps_own(accesses, address, time, events, model, edit owns) { return false }
  }

  true
}

fn times_in(order: [Id], events: [Event]) -> List<Int>? {
  claim if result is some(time) { lists(order, time, events) }

  var time = List.filled(events.size, -1)
  for at, id in order {
    if time.get(id) != -1 { return none }
    time[id] = at
  }

  for id, event in events {
    if (event.action is :access(_)) != (time[id] != -1) { return none }
  }

  time
}

// Whether the model or a fence keeps an access before any of this kind that its core has at `b`.
spec fn is_kept(events: [Event], model: Model, a: Int, b: Int, later: Kind) -> Bool {
  require 0 <= a < b <= events.size

  :access(earlier) = events[a].action else return false
  model.keeps.orders(earlier, later) or any between in a + 1..b {
    events[between].core == events[a].core
      and events[between].action is :fence(pairs)
      and pairs.orders(earlier, later)
  }
}

// A time for loads, and one for stores. An atomic has both.
data ByRole { load: Int = -1, store: Int = -1 }

inline fn ByRole.of(self, kind: Kind) -> Int {
  match kind {
    :load => @load
    :store => @store
    :atomic => max(@load, @store)
  }
}

inline fn ByRole.raise(edit self, kind: Kind, time: Int) {
  if kind.loads() { @load = max(@load, time) }
  if kind.stores() { @store = max(@store, time) }
}

spec fn ByRole.covers(self, kind: Kind, time: Int) -> Bool {
  (not kind.loads() or time <= @load) and (not kind.stores() or time <= @store)
}

data Core {
  latest: ByRole = ByRole {},  // When its accesses so far have all taken effect.
  floor: ByRole = ByRole {},   // Its next access has to be after this.
}

inline fn Core.keep(edit self, pairs: model.Pairs) {
  if pairs.has(:load, :load) { @floor.raise(:load, @latest.load) }
  if pairs.has(:load, :store) { @floor.raise(:store, @latest.load) }
  if pairs.has(:store, :load) { @floor.raise(:load, @latest.store) }
  if pairs.has(:store, :store) { @floor.raise(:store, @latest.store) }
}

spec fn keeps_order(time: [Int], events: [Event], model: Model, a: Int, b: Int) -> Bool {
  require time.size == events.size, 0 <= a < b < events.size

  :access(kind) = events[b].action else return true
  if events[a].core == events[b].core and is_kept(events, model, a, b, kind) { time[a] < time[b] }
}

// A core's accesses stay in order where the model or a fence says so.
fn keeps_cores(time: [Int], events: [Event], model: Model, core_count: Size) -> Bool {
  require time.size == events.size
  claim if result {
    every b in 0..events.size {
      every a in 0..b { keeps_order(time, events, model, a, b) }
    }
  }

  var cores = List.filled(core_count, Core {})
  for id, event in events {
    invariant every a in 0..id {
      if events[a].action is :access(kind) { cores[events[a].core].latest.covers(kind, time[a]) }
    }

    invariant every a in 0..id {
      if is_kept(events, model, a, id, :load) { time[a] <= cores[events[a].core].floor.load }
    }

    invariant every a in 0..id {
      if is_kept(events, model, a, id, :store) { time[a] <= cores[events[a].core].floor.store }
    }

    edit core = cores[event.core]
    match event.action {
      :fence(pairs) => core.keep(pairs)
      :access(kind) => {
        if time[id] <= core.floor.of(kind) { return false }
        core.latest.raise(kind, time[id])
        core.keep(model.keeps)
      }
    }
  }

  true
}

// All that the promise asks of two accesses because they have one address.
spec fn explains_at_address(time: [Int], events: [Event], model: Model, a: Int, b: Int) -> Bool {
  require time.size == events.size, 0 <= a < events.size, 0 <= b < events.size

  if events[a].address == events[b].address {
    follows_versions(time, events, a, b) and follows_own(time, events, model, a, b)
  }
}

spec fn follows_versions(time: [Int], events: [Event], a: Int, b: Int) -> Bool {
  require time.size == events.size, 0 <= a < events.size, 0 <= b < events.size

  (first, second) = (events[a], events[b])
  if not first.stores() { return true }
  if second.stores() and first.version < second.version and time[a] >= time[b] { return false }
  if not second.loads() { return true }
  (first.version <= second.returned() or time[b] < time[a] or a == b)
    and (first.version != second.returned()
      or time[a] < time[b]
      or (first.core == second.core and a < b))
}

// `writers` should have the store of each version, after a spare place for version 0.
fn keeps_versions(accesses: [Id], writers: [Id], time: [Int], events: [Event]) -> Bool {
  require time.size == events.size
  proved require every id in accesses { id < events.size }
  claim if result {
    every a in accesses {
      every b in accesses { follows_versions(time, events, a, b) }
    }
  }

  for version in 2..writers.size {
    invariant every v in 1..version {
      every u in 1..v {
        writers[u] < time.size and writers[v] < time.size and time[writers[u]] < time[writers[v]]
      }
    }

    if time[writers[version - 1]] >= time[writers[version]] { return false }
  }

  for id in accesses {
    if not has_place(id, writers, time, events) { return false }
  }

  true
}

// A store is its version's writer, and so is an atomic, which has returned the version before. A
// load is before the next version's writer, and after its own unless that's earlier on its core.
inline fn has_place(id: Id, writers: [Id], time: [Int], events: [Event]) -> Bool {
  now = time.get(id) else return false
  event = events.get(id) else return false
  if event.stores() {
    return event.version > 0
      and writers.get(event.version) == id
      and (not event.loads() or event.old_version == event.version - 1)
  }

  if writers.get(Int(event.version) + 1) is some(next) {
    if not (next < time.size and now < time[next]) { return false }
  }

  if event.version == 0 { return true }
  writer = writers.get(event.version) else return false
  writer < time.size and (time[writer] < now or (writer < id and events[writer].core == event.core))
}

spec fn follows_own(time: [Int], events: [Event], model: Model, a: Int, b: Int) -> Bool {
  require time.size == events.size, 0 <= a < events.size, 0 <= b < events.size

  (first, second) = (events[a], events[b])
  :access(earlier) = first.action else return true
  :access(later) = second.action else return true
  if first.core != second.core or a >= b { return true }
  (time[a] < time[b] or not model.keeps_at_one_address(earlier, later))
    and (earlier is :load or later is :store or first.version <= second.returned())
}

// What a core has done so far at the last address that it was seen at.
data Own { address: Int = -1, latest: ByRole = ByRole {}, newest_stored: u32 = 0 }

// A core's accesses to one address stay in order, and its loads miss none of its stores.
fn keeps_own(
  accesses: [Id],
  address: Size,
  time: [Int],
  events: [Event],
  model: Model,
  edit owns: [Own],
) -> Bool {
  require time.size == events.size
  proved require are_accesses(accesses, events, address)
  claim if result {
    every a in accesses {
      every b in accesses { follows_own(time, events, model, a, b) }
    }
  }

  for at, id in accesses {
    invariant every i in 0..at {
      events[accesses[i]].core < owns.size
        and covers(owns[events[accesses[i]].core], events[accesses[i]], time[accesses[i]])
    }

    (event, now) = (events[id], time[id])
    kind = event.kind() else return false
    edit own = owns[event.core]
    if own.address != address { own = Own { address } }
    if now <= own.latest.load
        or (now <= own.latest.store and model.keeps_at_one_address(:store, kind))
        or (kind.loads() and event.returned() < own.newest_stored) {
      return false
    }

    own.latest.raise(kind, now)
    if kind.stores() { own.newest_stored = max(own.newest_stored, event.version) }
  }

  true
}

spec fn covers(own: Own, event: Event, time: Int) -> Bool {
  own.address == event.address
    and event.action is :access(kind)
    and own.latest.covers(kind, time)
    and (kind is :load or event.version <= own.newest_stored)
}
