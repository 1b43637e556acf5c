// The first events of a run have the whole run's versions, so they skip those that later stores
// write. The graph needs each address's stores to have the versions from 1 up, so this closes the
// gaps.
import ./model { Event, Id }

pub data Closed {
  events: List<Event>,
  early: List<Id>,  // The loads and atomics that returned a later store's value, in order.
}

// Whether a version is an address's initial contents, or one of these events stores it there.
spec fn is_present(events: [Event], address: Int, version: Int) -> Bool {
  version == 0 or any store in events {
    store.stores() and store.address == address and store.version == version
  }
}

pub spec fn is_early(events: [Event], id: Int) -> Bool {
  some(event) = events.get(id) else return false
  event.loads() and not is_present(events, event.address, event.returned())
}

// Whether these are the same but for their versions, and each store's compares alike with all the
// others.
pub spec fn are_alike(events: [Event], others: [Event]) -> Bool {
  events.size == others.size
    and (every id, event in events { event.is_same_but_for_versions(others[id]) })
    and every a, store in events {
      every b, event in events {
        if store.stores() and store.address == event.address {
          compare_alike(store, event, others[a], others[b])
        }
      }
    }
}

spec fn compare_alike(store: Event, event: Event, other_store: Event, other: Event) -> Bool {
  (stored, other_stored) = (store.version, other_store.version)
  (not event.stores() or (stored < event.version) == (other_stored < other.version))
    and (not event.loads()
      or ((stored < event.returned()) == (other_stored < other.returned())
        and (stored > event.returned()) == (other_stored > other.returned())))
}

// A version that no store here writes becomes the newest before it that one does, so the same
// stores are newer than it. But an early atomic's OLD always comes before its NEW.
pub fn close(events: [Event]) -> Closed {
  claim every id: Id { result.early.has(id) == is_early(events, id) }
  claim if result.early.is_empty() { are_alike(events, result.events) }

  stored = stored_versions(events)
  var closed = Closed { events: [], early: [] }
  closed.events.reserve(events.size)
  for id, event in events {
    invariant closed.events.size == id
    invariant every i: Id { closed.early.has(i) == (i < id and is_early(events, i)) }

    // Positions in a sorted list compare as its items do, which is why the two end up alike.
    invariant every i in 0..id {
      is_early(events, i) or is_placed(events[i], closed.events[i], stored[events[i].address])
    }

    var placed = event
    if event.action is :access(kind) {
      versions = stored[event.address][..]
      placed.version = place_of(event.version, versions)
      if kind is :atomic { placed.old_version = place_of(event.old_version, versions) }
      if kind.loads() and versions[placed.returned()] != event.returned() {
        closed.early.push(Id(id))

        // Only a cycle through the later store could show that its OLD comes after its NEW.
        if kind is :atomic {
          placed.old_version = min(placed.old_version, placed.version - 1)
        }
      }
    }

    closed.events.push(placed)
  }

  if closed.early.is_empty() {
    proof placed_are_alike(events, closed.events, stored)
  }

  closed
}

// Whether an event's new versions are the positions of its old ones in this list.
spec fn is_placed(event: Event, placed: Event, versions: [u32]) -> Bool {
  (not event.stores() or is_place(placed.version, event.version, versions))
    and (not event.loads() or is_place(placed.returned(), event.returned(), versions))
}

spec fn is_place(place: Int, version: u32, versions: [u32]) -> Bool {
  versions.get(place) == version
    and every at, stored in versions { (at <= place) == (stored <= version) }
}

proof fn placed_are_alike(events: [Event], placed: [Event], stored: [List<u32>]) {
  require events.size == placed.size
  require every id, event in events {
    event.address < stored.size
      and event.is_same_but_for_versions(placed[id])
      and is_placed(event, placed[id], stored[event.address])
  }

  claim are_alike(events, placed)
}

// For each address, 0 and then the versions that its stores write, in order.
fn stored_versions(events: [Event]) -> List<List<u32>> {
  claim every event in events { event.address < result.size }
  claim every versions in result { versions.is_sorted() }
  claim every address, versions in result {
    every version: u32 {
      versions.has(version) == is_present(events, address, version)
    }
  }

  var stored = List<List<u32>>()
  for id, event in events {
    invariant every i in 0..id { events[i].address < stored.size }
    invariant every address, versions in stored {
      every version: u32 {
        versions.has(version) == is_present(events[..id], address, version)
      }
    }

    stored.grow_to(Int(event.address) + 1, [0])
    if event.stores() { stored[event.address].push(event.version) }
  }

  for edit versions in stored { versions.sort() }
  stored
}

// The position of the newest of these versions that's no newer than this one.
fn place_of(version: u32, versions: [u32]) -> u32 {
  proved require versions.is_sorted()
  claim result < versions.size and (versions[result] == version) == versions.has(version)
  claim every at, stored in versions { (at <= result) == (stored <= version) }

  u32(versions.partition_point(stored => stored <= version) - 1)
}
