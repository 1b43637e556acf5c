// Matches the values of loads and stores with their places in each address's order of writes.
import ./by_address { ByAddress, are_accesses, is_at }
import ./model { Event, Id, Model, explains }
import ./trace { History, Mention, Mistake, Trace }

spec fn initial_of(history: History) -> u64 { history.initial?.value else 0 }

spec fn is_store(trace: Trace, id: Int, address: Int) -> Bool {
  0 <= id < trace.events.size
    and id < trace.mentions.size
    and trace.events[id].stores()
    and trace.events[id].address == address
}

spec fn is_stored(trace: Trace, address: Int, value: u64) -> Bool {
  any id in 0..trace.events.size {
    is_store(trace, id, address) and trace.mentions[id].value == value
  }
}

spec fn returned_value(trace: Trace, id: Int) -> u64 {
  if trace.events.get(id)?.action is some(:access(:atomic)) and Id.of(id) is some(key) {
    trace.olds.get(key)?.value else 0
  } else {
    trace.mentions.get(id)?.value else 0
  }
}

// Whether an event returned neither its address's initial contents nor a value stored there.
pub spec fn is_unwritten(trace: Trace, id: Int) -> Bool {
  some(event) = trace.events.get(id) else return false
  some(history) = trace.histories.get(event.address) else return false
  id < trace.mentions.size
    and event.loads()
    and returned_value(trace, id) != initial_of(history)
    and not is_stored(trace, event.address, returned_value(trace, id))
}

// Whether the trace says that a value is this version of an address.
spec fn is_version(trace: Trace, address: Int, version: Int, value: u64) -> Bool {
  some(history) = trace.histories.get(address) else return false
  if version == 0 { return value == initial_of(history) }
  if history.order.is_empty() { return version == 1 and is_stored(trace, address, value) }
  history.order.get(version - 1)?.value == value
}

// Whether an address's order lists its stores exactly, so that no value has two meanings.
spec fn is_unambiguous(trace: Trace, address: Int) -> Bool {
  some(history) = trace.histories.get(address) else return false
  order = history.order
  (every j in 0..order.size {
    every i in 0..j { order[i].value != order[j].value }
  })
    and (every listed in order { is_stored(trace, address, listed.value) })
    and not is_stored(trace, address, initial_of(history))
    and every b in 0..trace.events.size {
      every a in 0..b {
        if is_store(trace, a, address) and is_store(trace, b, address) {
          not order.is_empty() and trace.mentions[a].value != trace.mentions[b].value
        }
      }
    }
}

// Whether an access has the version that each of its values is, if anybody wrote that.
spec fn is_matched(trace: Trace, id: Int, event: Event) -> Bool {
  some(mention) = trace.mentions.get(id) else return false
  (not event.stores() or is_version(trace, event.address, event.version, mention.value))
    and (not event.loads()
      or is_unwritten(trace, id)
      or is_version(trace, event.address, event.returned(), returned_value(trace, id)))
}

spec fn are_same_but_for_versions(events: [Event], others: [Event]) -> Bool {
  events.size == others.size
    and every id, event in events { event.is_same_but_for_versions(others[id]) }
}

// Whether these are a trace's events with the versions that their values have in it.
pub spec fn are_events_of(events: [Event], trace: Trace) -> Bool {
  are_same_but_for_versions(events, trace.events)
    and (every address in 0..trace.histories.size { is_unambiguous(trace, address) })
    and every id, event in events {
      if event.action is :access(_) { is_matched(trace, id, event) }
    }
}

// No load is ever matched with a store of another value, or kept from the store of its own.
pub proof fn versions_follow_values(events: [Event], trace: Trace, a: Id, b: Id) {
  require are_events_of(events, trace), a < events.size, b < events.size
  require is_at(events[a], events[b].address), is_at(events[b], events[a].address)
  require not is_unwritten(trace, a), not is_unwritten(trace, b)
  claim (events[a].version == events[b].version)
    == (trace.mentions[a].value == trace.mentions[b].value)
  claim (events[a].returned() == events[b].version)
    == (returned_value(trace, a) == trace.mentions[b].value)
}

// Whether each atomic's OLD is the value just before its NEW, as the trace's own lines have them.
pub spec fn has_atomics_in_one_step(trace: Trace) -> Bool {
  every id, event in trace.events {
    if event.action is :access(:atomic) { is_one_step(trace, id, event.address) }
  }
}

spec fn is_one_step(trace: Trace, id: Int, address: Int) -> Bool {
  some(mention) = trace.mentions.get(id) else return false
  some(history) = trace.histories.get(address) else return false
  if history.order.is_empty() { return returned_value(trace, id) == initial_of(history) }
  every at, listed in history.order {
    if listed.value == mention.value {
      returned_value(trace, id)
        == if at == 0 { initial_of(history) } else { history.order[at - 1].value }
    }
  }
}

// No model permits any other trace.
pub proof fn atomics_are_one_step(events: [Event], trace: Trace, model: Model) {
  require are_events_of(events, trace), every id in 0..events.size { not is_unwritten(trace, id) }
  require any time: [Int] { explains(time, events, model) }
  claim has_atomics_in_one_step(trace)
}

// Sets the version of each access, and returns the loads of values that nobody wrote, in order.
// Fails unless each address's order lists its stores exactly, with no value that's ambiguous.
pub fn assign(edit trace: Trace) -> List<Id> {
  require trace.mentions.size == trace.events.size

  // A trace that's incomplete or ambiguous is refused, and any other gets the right versions.
  claim if succeeds { are_events_of(trace.events, old trace) }

  // Each load of a value that nobody wrote is returned, and nothing else is.
  claim if succeeds {
    every id: Id { result.has(id) == is_unwritten(old trace, id) }
  }

  claim identical(trace, Trace { ..old trace, events: trace.events })

  by_address = ByAddress.new(trace.events, trace.histories.size)
  var versions = Versions {}, unwritten = List<Id>()
  for address in 0..trace.histories.size {
    // No value has two meanings at the addresses so far.
    invariant every a in 0..address { is_unambiguous(old trace, a) }
    invariant every id, event in trace.events {
      if event.action is :access(_) and event.address < address { is_matched(old trace, id, event) }
    }

    invariant every id: Id {
      unwritten.has(id) == (is_unwritten(old trace, id) and trace.events[id].address < address)
    }

    assign_address(by_address, address, edit trace, edit versions, edit unwritten)
  }

  unwritten.sort()
  unwritten
}

fn assign_address(
  by_address: ByAddress,
  address: Size,
  edit trace: Trace,
  edit versions: Versions,
  edit unwritten: List<Id>,
) {
  require trace.mentions.size == trace.events.size
  proved require address < trace.histories.size
    and by_address.groups(trace.events, trace.histories.size)
  claim identical(trace, Trace { ..old trace, events: trace.events })
  claim are_same_but_for_versions(trace.events, (old trace).events)
  claim if succeeds { is_unambiguous(old trace, address) }
  claim if succeeds {
    every id, event in trace.events {
      if is_at(event, address) {
        is_matched(old trace, id, event)
      } else {
        event == (old trace).events[id]
      }
    }
  }

  claim if succeeds {
    every id: Id {
      unwritten.has(id)
        == ((old unwritten).has(id)
          or (is_unwritten(old trace, id) and trace.events[id].address == address))
    }
  }

  spec given = trace
  accesses = by_address.accesses(address)
  versions.list(accesses, address, trace)
  (name, order) = (trace.addresses.spellings[address][..], trace.histories[address].order[..])
  spec listed = versions.by_value
  for at, id in accesses {
    invariant every i, event in trace.events { is_at(event, address) or event == given.events[i] }
    invariant every i in 0..at {
      accesses[i] < given.mentions.size
        and if listed.get(given.mentions[accesses[i]].value) is some(version) {
          trace.events[accesses[i]].version == version
        }
    }

    invariant every i in 0..at {
      if listed.get(returned_value(given, accesses[i])) is some(version) {
        trace.events[accesses[i]].returned() == version
      }
    }

    invariant every i in 0..at {
      if is_store(given, accesses[i], address) {
        listed.get(given.mentions[accesses[i]].value) is some(version)
          and version > 0
          and versions.stores.get(version) == some(accesses[i])
      }
    }

    invariant every version, store in versions.stores {
      if store is some(i) {
        is_store(given, i, address) and listed.get(given.mentions[i].value) == version
      }
    }

    invariant every load: Id {
      unwritten.has(load)
        == ((old unwritten).has(load)
          or (accesses[..at].has(load) and not listed.has(returned_value(given, load))))
    }

    trace.events.prefetch(by_address.upcoming(address, at))
    trace.mentions.prefetch(by_address.upcoming(address, at))
    returned = trace.returned(id).value
    edit event = trace.events[id]
    if event.stores() {
      event.version = versions.note_store(id, trace.mentions, name)
    }

    if not event.loads() { continue }
    match versions.by_value.get(returned) {
      some(version) if event.stores() => event.old_version = version
      some(version) => event.version = version
      none => unwritten.push(id)
    }
  }

  for at, value in order {
    invariant every i in 0..at { is_stored(given, address, order[i].value) }

    if versions.stores[at + 1] is none {
      fail Mistake {
        line: value.line,
        message: "the order of {name} lists {value}, but nothing stores it there",
      }
    }
  }
}

// The versions of one address.
type Versions {
  by_value: Map<u64, u32> = Map(),
  stores: List<Id?> = [],  // For each version, its store, once that's been seen.
}

// Starts over with an address's initial contents and its order.
fn Versions.list(edit self, accesses: [Id], address: Size, trace: Trace) {
  proved require address < trace.histories.size and are_accesses(accesses, trace.events, address)
  claim every store in @stores { store is none }
  claim if succeeds {
    every value, version in @by_value { is_version(trace, address, version, value) }
  }

  claim if succeeds { @by_value.get(initial_of(trace.histories[address])) == 0 }
  claim if succeeds {
    every at, listed in trace.histories[address].order { @by_value.get(listed.value) == at + 1 }
  }

  claim if succeeds and trace.histories[address].order.is_empty() {
    every value, version in @by_value {
      every other, same in @by_value { same != version or other == value }
    }
  }

  @by_value.clear()
  @stores.clear()
  (history, name) = (trace.histories[address], trace.addresses.spellings[address][..])
  @by_value[history.initial?.value else 0] = 0
  @stores.push(none)
  for at, value in history.order {
    invariant @stores.size == at + 1 and every store in @stores { store is none }
    invariant every known, version in @by_value {
      version <= at and is_version(trace, address, version, known)
    }

    invariant every i in 0..at { @by_value.get(history.order[i].value) == i + 1 }

    @add(value, name)
  }

  // An address with one store needs no order. If it has a second, that one will be missed.
  if history.order.is_empty()
      and accesses.first_where(id => trace.events[id].stores()) is some(id) {
    @add(trace.mentions[id], name)
  }
}

fn Versions.add(edit self, value: Mention, name: Str) {
  next = u32(@stores.size)
  version = @by_value.get_or_insert(value.value, next)
  if version == 0 { fail same_as_initial(value, name) }
  if version != next {
    fail Mistake { line: value.line, message: "the order of {name} lists {value} twice" }
  }

  @stores.push(none)
}

// Returns the store's version.
fn Versions.note_store(edit self, id: Id, mentions: [Mention], name: Str) -> u32 {
  value = mentions[id]
  version = @by_value.get(value.value) else fail Mistake {
    line: value.line,
    message: "no order line places this store of {value} to {name}",
  }

  if version == 0 { fail same_as_initial(value, name) }
  if @stores[version] is some(earlier) {
    fail Mistake {
      line: value.line,
      message: "line {mentions[earlier].line} already stores {value} to {name}",
    }
  }

  @stores[version] = id
  version
}

fn same_as_initial(value: Mention, name: Str) -> Mistake {
  Mistake {
    line: value.line,
    message: "{name} starts as {value}, so a store has to have another value",
  }
}
