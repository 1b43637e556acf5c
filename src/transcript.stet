// What it means for a trace's lines to keep the promise. A replay never numbers addresses or
// versions, so its claims are about these. Lines count from 0, and a value's version is the number
// of its `order` line.
import ./lines { Line }
import ./model { Event, Kind, Model, explains, explains_pair }

// The version of an address's initial contents.
pub const initial = -1

pub type Version = Int where it >= initial

// The keys are an address and a value.
pub type VersionsByValue = Map<(u64, u64), Version>

pub spec fn is_initial(lines: [Line], address: u64, value: u64) -> Bool {
  (every line in lines {
    if line.op is :init and line.address == address { line.value == value }
  }) and (value == 0 or any line in lines { line.op is :init and line.address == address })
}

// Whether the trace says that an access's value is this version of its address.
pub spec fn is_version(lines: [Line], access: Line, version: Int) -> Bool {
  if version == initial {
    return access.op is :load and is_initial(lines, access.address, access.value)
  }

  0 <= version < lines.size
    and lines[version].op is :drain
    and lines[version].address == access.address
    and lines[version].value == access.value
}

// For each line, the version that it stored and the one that it returned, if it has that role.
pub spec data Versions { stored: List<Int>, loaded: List<Int> }

pub spec fn Versions.fit(self, lines: [Line]) -> Bool {
  @stored.size == lines.size and @loaded.size == lines.size
}

// Each access has a version for each role, and each `order` line is for just one store.
pub spec fn are_versions(versions: Versions, lines: [Line]) -> Bool {
  versions.fit(lines)
    and (every a, line in lines {
      if line.op.stores() { is_version(lines, line, versions.stored[a]) }
    })
    and (every a, line in lines {
      if line.op.loads() { is_version(lines, line.as_load(), versions.loaded[a]) }
    })
    and (every version, line in lines {
      if line.op is :drain {
        any a, store in lines { store.op.stores() and versions.stored[a] == version }
      }
    })
    and every b in 0..lines.size {
      every a in 0..b {
        if lines[a].op.stores() and lines[b].op.stores() {
          versions.stored[a] != versions.stored[b]
        }
      }
    }
}

pub spec fn is_fenced(lines: [Line], a: Int, b: Int, earlier: Kind, later: Kind) -> Bool {
  require 0 <= a < lines.size, 0 <= b < lines.size

  any between in a + 1..b {
    lines[between].core == lines[a].core and lines[between].keeps(earlier, later)
  }
}

// This is `explains_pair` of model.stet, as `agrees_with_model` shows.
pub spec fn explains_lines(
  time: [Int],
  versions: Versions,
  lines: [Line],
  model: Model,
  a: Int,
  b: Int,
) -> Bool {
  require time.size == lines.size, versions.fit(lines), 0 <= a < lines.size, 0 <= b < lines.size

  some(first_kind) = lines[a].kind() else return true
  some(second_kind) = lines[b].kind() else return true
  is_sooner = time[a] < time[b]
  in_program_order = lines[a].core == lines[b].core and a < b
  same_address = lines[a].address == lines[b].address
  is_kept = model.keeps.orders(first_kind, second_kind)
    or (same_address and model.keeps_at_one_address(first_kind, second_kind))
    or is_fenced(lines, a, b, first_kind, second_kind)

  if a != b and time[a] == time[b] { return false }
  if in_program_order and is_kept and not is_sooner { return false }
  if not same_address or first_kind is :load { return true }
  if second_kind.stores() and versions.stored[a] < versions.stored[b] and not is_sooner {
    return false
  }

  if second_kind is :store { return true }
  if is_sooner or in_program_order {
    versions.stored[a] <= versions.loaded[b]
  } else {
    versions.stored[a] != versions.loaded[b]
  }
}

pub spec fn is_explained(time: [Int], versions: Versions, lines: [Line], model: Model) -> Bool {
  time.size == lines.size and are_versions(versions, lines) and every a in 0..lines.size {
    every b in 0..lines.size { explains_lines(time, versions, lines, model, a, b) }
  }
}

pub spec fn is_valid(lines: [Line], model: Model) -> Bool {
  any time: [Int] {
    any versions: Versions { is_explained(time, versions, lines, model) }
  }
}

// Whether there's an event for each line, however they number its addresses and versions. A line
// that's neither an access nor a fence has a fence that keeps nothing.
pub spec fn stand_for(events: [Event], versions: Versions, lines: [Line]) -> Bool {
  events.size == lines.size
    and versions.fit(lines)
    and (every a, line in lines { stands_for(events[a], line) })
    and every a in 0..lines.size {
      every b in 0..lines.size {
        if lines[a].kind() is not none and lines[b].kind() is not none {
          (events[a].address == events[b].address) == (lines[a].address == lines[b].address)
            and (lines[a].address != lines[b].address or are_ranked_alike(events, versions, a, b))
        }
      }
    }
}

// Whether what one access stored, if anything, compares in the same way with another's values.
spec fn are_ranked_alike(events: [Event], versions: Versions, a: Int, b: Int) -> Bool {
  require 0 <= a < events.size, 0 <= b < events.size
  require versions.stored.size == events.size, versions.loaded.size == events.size

  (first, second, stored) = (events[a], events[b], versions.stored[a])
  if not first.stores() { return true }
  (not second.stores() or (first.version < second.version) == (stored < versions.stored[b]))
    and (not second.loads()
      or ((first.version < second.returned()) == (stored < versions.loaded[b])
        and (first.version > second.returned()) == (stored > versions.loaded[b])))
}

spec fn stands_for(event: Event, line: Line) -> Bool {
  event.core == line.core and match event.action {
    :access(kind) => line.kind() == kind
    :fence(pairs) => line.kind() is none
      and pairs.bits == if line.op is :fence { line.value } else { 0 }
  }
}

// Lines keep the promise just if their events do, so there's only one promise.
pub proof fn agrees_with_model(
  time: [Int],
  versions: Versions,
  lines: [Line],
  events: [Event],
  model: Model,
) {
  require are_versions(versions, lines), stand_for(events, versions, lines), time.size == lines.size
  claim is_explained(time, versions, lines, model) == explains(time, events, model)
}

// A trace that loads a value that nobody wrote isn't valid in any model.
pub proof fn loads_were_written(lines: [Line], model: Model, load: Line) {
  require is_valid(lines, model), lines.has(load), load.op.loads()
  claim is_initial(lines, load.address, load.returned()) or any store in lines {
    store.op.stores() and store.address == load.address and store.value == load.returned()
  }
}

// Nor is one unless each atomic returned the value just before its own in its address's order.
pub proof fn atomics_are_one_step(lines: [Line], model: Model, update: Line) {
  require is_valid(lines, model), lines.has(update), update.op is :atomic
  claim any own in 0..lines.size {
    is_version(lines, update, own) and any source in initial..own {
      is_version(lines, update.as_load(), source) and every between in source + 1..own {
        lines[between].op is not :drain or lines[between].address != update.address
      }
    }
  }
}
