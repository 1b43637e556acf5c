// Matches the values of loads and stores with their places in each address's order of writes.
import ./by_address { ByAddress }
import ./model { Event, Id }
import ./trace { History, Mention, Mistake, Trace }

// Sets the version of each access, and returns the loads of values that nobody wrote, in order.
// Fails unless each address's order lists its stores exactly, with no value that's ambiguous.
pub fn assign(edit trace: Trace) -> List<Id> {
  by_address = ByAddress.new(trace.events, trace.histories.size)
  var versions = Versions {}, unwritten = List<Id>()
  for address, history in trace.histories {
    name = trace.addresses.spellings[address]
    accesses = by_address.accesses(address)
    versions.reset(history.initial?.value else 0)
    for value in history.order { versions.add(value, name) }

    // An address with one store needs no order. If it has a second, that one will be missed.
    if history.order.is_empty()
        and accesses.first_where(id => trace.events[id].kind() == :store) is some(id) {
      versions.add(trace.mentions[id], name)
    }

    for at, id in accesses {
      trace.events.prefetch(by_address.upcoming(address, at))
      trace.mentions.prefetch(by_address.upcoming(address, at))
      edit event = trace.events[id]
      if event.kind() == :store {
        event.version = versions.note_store(trace.mentions[id], name)
      } else if versions.by_value.get(trace.mentions[id].value) is some(version) {
        event.version = version
      } else {
        unwritten.push(id)
      }
    }

    for at, value in history.order {
      if versions.stored_at[at + 1] is none {
        fail Mistake {
          line: value.line,
          message: "the order of {name} lists {value}, but nothing stores it there",
        }
      }
    }
  }

  unwritten.sort()
  unwritten
}

// The versions of one address.
type Versions {
  by_value: Map<u64, u32> = Map(),
  // For each version, the line of its store, once that's been seen.
  stored_at: List<trace.Line?> = [],
}

fn Versions.reset(edit self, initial: u64) {
  @by_value.clear()
  @by_value[initial] = 0
  @stored_at.clear()
  @stored_at.push(none)
}

fn Versions.add(edit self, value: Mention, name: Str) {
  next = u32(@stored_at.size)
  version = @by_value.get_or_insert(value.value, next)
  if version == 0 { fail same_as_initial(value, name) }
  if version != next {
    fail Mistake { line: value.line, message: "the order of {name} lists {value} twice" }
  }

  @stored_at.push(none)
}

// Returns the store's version.
fn Versions.note_store(edit self, value: Mention, name: Str) -> u32 {
  version = @by_value.get(value.value) else fail Mistake {
    line: value.line,
    message: "no order line places this store of {value} to {name}",
  }

  if version == 0 { fail same_as_initial(value, name) }
  if @stored_at[version] is some(earlier) {
    fail Mistake { line: value.line, message: "line {earlier} already stores {value} to {name}" }
  }

  @stored_at[version] = value.line
  version
}

fn same_as_initial(value: Mention, name: Str) -> Mistake {
  Mistake {
    line: value.line,
    message: "{name} starts as {value}, so a store has to have another value",
  }
}
