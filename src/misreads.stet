// The loads that a replay finds out of turn, since they returned neither what memory held nor a
// buffered store. Once the whole trace has been read, each is matched with the write of its value.
import ./transcript { Version, VersionsByValue, initial }

// Here lines count from 0.
pub data Misread {
  line: Size,
  address: u64,
  value: u64,
  replaced: u64?,  // For an atomic, the value just before its own.
}

pub data Matched { load: Misread, returned: Version }

// `written` has each of the loads' values that a line gives, and `initialized` has the addresses
// with an `init`. Returns none if a load's write is unknown.
pub fn match_writes(
  loads: [Misread],
  written: VersionsByValue,
  initialized: [u64],
) -> List<Matched>? {
  zeroed = default_zeros(loads, initialized)
  var matched = List<Matched>()
  for load in loads {
    is_default = load.value == 0 and zeroed.has(load.address)
    returned = if is_default { initial } else { try written.get((load.address, load.value)) }
    matched.push(Matched { load, returned })
  }

  matched
}

// A counter's first update can be lost too, so an atomic may return the 0 that no line gives. This
// returns the addresses at which one did.
fn default_zeros(loads: [Misread], initialized: [u64]) -> Set<u64> {
  var addresses = Set.of(
    loads.filter(load => load.replaced is not none and load.value == 0).map(load => load.address)
  )
  for address in initialized { _ = addresses.swap_remove(address) }
  addresses
}

// An atomic that didn't return the value just before its own.
pub data Misplaced {
  address: u64,
  returned: Version,
  stored: Version,
  replaced: u64,  // The value that it should have returned.
}

// Returns the first atomic that read its own result, or else the first that's misplaced at all.
pub fn first_misplaced(loads: [Matched]) -> Misplaced? {
  atomics = loads.filter_map(matched => matched.as_misplaced())
  atomics.first_where(update => update.returned == update.stored) else atomics.first()
}

// A replay only takes an atomic whose `order` line is the very next.
fn Matched.as_misplaced(self) -> Misplaced? {
  Misplaced {
    address: @load.address,
    returned: @returned,
    stored: @load.line + 1,
    replaced: try @load.replaced,
  }
}
