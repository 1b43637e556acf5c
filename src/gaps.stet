// The first events of a run have the whole run's versions, so they skip those that later stores
// write. The graph needs each address's stores to have the versions from 1 up, so this closes the
// gaps.
import ./model { Event, Id }

pub data Closed {
  events: List<Event>,
  early: List<Id>,  // The loads and atomics that returned a later store's value, in order.
}

// A version that no store here writes becomes the newest before it that one does, so the same
// stores are newer than it. But an early atomic's OLD always comes before its NEW.
pub fn close(events: [Event]) -> Closed {
  stored = stored_versions(events)
  var closed = Closed { events: copy events, early: [] }
  for id, edit event in closed.events {
    if event.action is :fence(_) { continue }
    versions = stored[event.address][..]
    returned = place_of(event.returned(), versions)
    is_early = event.loads() and versions[returned] != event.returned()
    if is_early { closed.early.push(Id(id)) }
    if event.action is :access(:atomic) {
      event.version = place_of(event.version, versions)

      // Only a cycle through the later store could show that its OLD comes after its NEW.
      event.old_version = if is_early { min(returned, event.version - 1) } else { returned }
    } else {
      event.version = returned
    }
  }

  closed
}

// For each address, 0 and then the versions that its stores write, in order.
fn stored_versions(events: [Event]) -> List<List<u32>> {
  var stored = List<List<u32>>()
  for event in events {
    while stored.size <= event.address { stored.push([0]) }
    if event.stores() { stored[event.address].push(event.version) }
  }

  for edit versions in stored { versions.sort() }
  stored
}

// The position of the newest of these versions that's no newer than this one.
fn place_of(version: u32, versions: [u32]) -> u32 {
  u32(versions.partition_point(stored => stored <= version) - 1)
}
