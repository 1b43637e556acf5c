// A run's loads and stores, grouped by address with a counting sort. Working on one address at a
// time keeps the tables small, and needs none that's keyed by both an address and something else.
import ./model { Event, Id }

pub type ByAddress { starts: List<u32>, ids: List<Id> }

pub spec fn is_at(event: Event, address: Int) -> Bool {
  event.action is :access(_) and event.address == address
}

// Whether these are all of the accesses to an address, in the order of the run.
pub spec fn are_accesses(ids: [Id], events: [Event], address: Int) -> Bool {
  (every id in ids { id < events.size and is_at(events[id], address) })
    and (every j in 0..ids.size {
      every i in 0..j { ids[i] < ids[j] }
    })
    and every id in 0..events.size {
      if is_at(events[id], address) { ids.has(Id(id)) }
    }
}

pub spec fn ByAddress.groups(self, events: [Event], address_count: Int) -> Bool {
  @starts.size == address_count + 1 and every address in 0..address_count {
    @starts[address] <= @starts[address + 1] <= @ids.size
      and are_accesses(@ids[@starts[address]..@starts[address + 1]], events, address)
  }
}

spec fn count_at(events: [Event], address: Int) -> Int {
  events.count(event => is_at(event, address))
}

// Where an address's group begins.
spec fn start_of(events: [Event], address: Int) -> Int {
  events.count(event => event.action is :access(_) and event.address < address)
}

proof fn groups_are_apart(events: [Event], lower: Int, higher: Int) {
  require lower < higher
  claim start_of(events, lower) + count_at(events, lower) <= start_of(events, higher)
}

proof fn groups_are_adjacent(events: [Event], address: Int) {
  claim start_of(events, address) + count_at(events, address) == start_of(events, address + 1)
}

pub fn ByAddress.new(events: [Event], address_count: Size) -> ByAddress {
  require events.all(event => event.action is :fence(_) or event.address < address_count)
  claim result.groups(events, address_count)

  var starts = List.filled(address_count + 1, u32(0))
  for id, event in events {
    invariant every address in 0..=address_count {
      starts[address] == count_at(events[..id], address)
    }

    if event.action is :access(_) { starts[event.address] += 1 }
  }

  for address in 1..address_count + 1 {
    invariant every a in 0..=address_count {
      starts[a] == if a < address { start_of(events, a + 1) } else { count_at(events, a) }
    }

    proof groups_are_adjacent(events, address)
    starts[address] += starts[address - 1]
  }

  // Each start is now its group's end, and moves back as the group is filled.
  var ids = List.filled(starts[address_count], Id(0))
  spec ends = starts
  prove every a in 0..=address_count { ends[a] == start_of(events, a) + count_at(events, a) } by {
    groups_are_adjacent(events, a)
  }

  prove every a in 0..=address_count {
    every b in 0..a { ends[b] <= start_of(events, a) }
  } by {
    groups_are_apart(events, b, a)
  }

  for id, event in reverse events {
    invariant every a in 0..=address_count {
      starts[a] == start_of(events, a) + count_at(events[..id], a)
        and starts[a] <= ends[a] <= ids.size
    }

    invariant every a in 0..=address_count {
      every k in starts[a]..ends[a] { id <= ids[k] < events.size and is_at(events[ids[k]], a) }
    }

    invariant every a in 0..=address_count {
      every k in starts[a]..ends[a] {
        every i in starts[a]..k { ids[i] < ids[k] }
      }
    }

    invariant every a in 0..=address_count {
      every later in id..events.size {
        if is_at(events[later], a) {
          any k in starts[a]..ends[a] { ids[k] == later }
        }
      }
    }

    if event.action is :fence(_) { continue }
    starts[event.address] -= 1
    ids[starts[event.address]] = Id(id)
  }

  ByAddress { starts, ids }
}

// Returns the accesses to an address, in the order of the run.
pub fn ByAddress.accesses(self, address: Size) -> [Id] {
  @ids[@starts[address]..@starts[address + 1]]
}

// One address's accesses are scattered through the run, so each is a cache miss. This returns one
// that comes a little after the address's access number `at`, for the caller to prefetch.
pub fn ByAddress.upcoming(self, address: Size, at: Size) -> Id {
  @ids[min(@starts[address] + at + 16, @ids.size - 1)]
}

test "matches a filter" (addresses: List<u8?>) {
  events = addresses.map(address => match address {
    some(number) => Event { action: :access(:load), core: 0, address: number % 3 }
    none => Event { action: :fence(model.all_pairs), core: 0 }
  })

  var expected = List.filled(4, List<Id>())
  for id, address in addresses {
    if address is some(number) { expected[number % 3].push(Id(id)) }
  }

  grouped = ByAddress.new(events, 4)
  for address, ids in expected { expect grouped.accesses(address) == ids }
}
