// A run's loads and stores, grouped by address with a counting sort. Working on one address at a
// time keeps the tables small, and needs none that's keyed by both an address and something else.
import ./model { Event, Id }

pub type ByAddress { starts: List<u32>, ids: List<Id> }

pub fn ByAddress.new(events: [Event], address_count: Size) -> ByAddress {
  var starts = List.filled(address_count + 1, u32(0))
  for event in events {
    if event.action is :access(_) { starts[event.address] += 1 }
  }

  for address in 1..=address_count { starts[address] += starts[address - 1] }

  // Each start is now its group's end, and moves back as the group is filled.
  var ids = List.filled(starts[address_count], Id(0))
  for id, event in reverse events {
    if event.action is :fence(_) { continue }
    starts[event.address] -= 1
    ids[starts[event.address]] = Id(id)
  }

  ByAddress { starts, ids }
}

// Returns the accesses to an address, in the order of the run.
pub fn ByAddress.accesses(self, address: Size) -> [Id] {
  @ids[@starts[address]..@starts[address + 1]]
}

// One address's accesses are scattered through the run, so each is a cache miss. This returns one
// that comes a little after the address's access number `at`, for the caller to prefetch.
pub fn ByAddress.upcoming(self, address: Size, at: Size) -> Id {
  @ids[min(@starts[address] + at + 16, @ids.size - 1)]
}

test "matches a filter" (addresses: List<u8?>) {
  events = addresses.map(address => match address {
    some(number) => Event { action: :access(:load), core: 0, address: number % 3 }
    none => Event { action: :fence(model.all_pairs), core: 0 }
  })

  var expected = List.filled(4, List<Id>())
  for id, address in addresses {
    if address is some(number) { expected[number % 3].push(Id(id)) }
  }

  grouped = ByAddress.new(events, 4)
  for address, ids in expected { expect grouped.accesses(address) == ids }
}
