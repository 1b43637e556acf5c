// Lines can be put in another order without changing what a trace says, if each core's stay in
// order and so do each address's `order` lines. This checks that, and proves that it keeps a broken
// trace broken.
import ./buffers { Row }
import ./lines { Line, Lines }
import ./model { Model }
import ./transcript { Versions, explains_lines, initial, is_explained, is_valid }

// A core's lines or an address's `order` lines.
type Strand = core(u16) | address(u64)

fn strand_of(line: Line) -> Strand? {
  match line.op {
    :load | :store | :atomic | :fence => :core(line.core)
    :drain => :address(line.address)
    :init | :blank => none
  }
}

// Whether each line moves to a place of its own, and each strand stays in order. `origins` undoes
// `places`.
spec fn is_reshuffle(places: [Int], origins: [Int], lines: [Line], moved: [Line]) -> Bool {
  places.size == lines.size
    and origins.size == lines.size
    and moved.size == lines.size
    and (every row, place in places {
      0 <= place < lines.size and origins[place] == row and moved[place] == lines[row]
    })
    and (every place, row in origins { 0 <= row < lines.size and places[row] == place })
    and every b in 0..lines.size {
      every a in 0..b {
        strand_of(lines[a]) is none
          or strand_of(lines[a]) != strand_of(lines[b])
          or places[a] < places[b]
      }
    }
}

proof fn keeps_broken(places: [Int], origins: [Int], lines: [Line], moved: [Line], model: Model) {
  require is_reshuffle(places, origins, lines, moved)
  claim if is_valid(moved, model) { is_valid(lines, model) }

  prove every time: [Int] {
    every versions: Versions {
      if is_explained(time, versions, moved, model) { is_valid(lines, model) }
    }
  } by {
    explanation_moves_back(places, origins, lines, moved, time, versions, model)
  }
}

spec fn version_before(version: Int, origins: [Int]) -> Int { origins.get(version) else initial }

proof fn explanation_moves_back(
  places: [Int],
  origins: [Int],
  lines: [Line],
  moved: [Line],
  time: [Int],
  versions: Versions,
  model: Model,
) {
  require is_reshuffle(places, origins, lines, moved), is_explained(time, versions, moved, model)
  claim is_valid(lines, model)

  old_time = places.map(place => time.get(place) else 0)
  stored = places.map(place => version_before(versions.stored.get(place) else initial, origins))
  loaded = places.map(place => version_before(versions.loaded.get(place) else initial, origins))
  old_versions = Versions { stored, loaded }
  prove every row, place in places {
    old_time[row] == time[place]
      and stored[row] == version_before(versions.stored[place], origins)
      and loaded[row] == version_before(versions.loaded[place], origins)
  }

  prove every row, line in lines {
    if line.op.stores() { transcript.is_version(lines, line, stored[row]) }
  }

  prove every row, line in lines {
    if line.op.loads() { transcript.is_version(lines, line.as_load(), loaded[row]) }
  }

  prove every row, line in lines {
    if line.op is :drain {
      any a, store in lines { store.op.stores() and stored[a] == row }
    }
  }

  prove transcript.are_versions(old_versions, lines)
  prove every a in 0..lines.size {
    every b in 0..lines.size { explains_lines(old_time, old_versions, lines, model, a, b) }
  }

  // Each access takes its time and its version back to where it was.
  prove is_explained(old_time, old_versions, lines, model)
}

spec fn are_in_order(order: [Row], lines: [Line]) -> Bool {
  (every row in order { row < lines.size }) and every j in 0..order.size {
    every i in 0..j {
      (a, b) = (lines[order[i]], lines[order[j]])
      order[i] != order[j]
        and (strand_of(a) is none or strand_of(a) != strand_of(b) or order[i] < order[j])
    }
  }
}

// Whether `order` has each row once, with each strand's in order.
pub spec fn is_harmless(order: [Row], lines: [Line]) -> Bool {
  order.size == lines.size and are_in_order(order, lines) and every row in 0..lines.size {
    any moved in order { moved == row }
  }
}

pub fn keeps_strands(order: [Row], lines: Lines) -> Bool {
  claim if result { is_harmless(order, lines.all()) }

  if order.size != lines.size() { return false }
  var is_met = List.filled(order.size, false), latest = Map<Strand, Row>()
  for at, row in order {
    invariant every i in 0..at { is_met[order[i]] }
    invariant every other, met in is_met {
      if met {
        any i in 0..at { order[i] == other }
      }
    }

    invariant every i in 0..at {
      if strand_of(lines.all()[order[i]]) is some(strand) {
        latest.get(strand) is some(last) and order[i] <= last
      }
    }

    if is_met.get(row) != false { return false }
    is_met[row] = true
    if strand_of(lines.row(row)) is some(strand)
        and latest.put(strand, row) is some(last)
        and last > row {
      return false
    }
  }

  not is_met.has(false)
}

spec fn origin_of(place: Int, start: Int, order: [Row]) -> Int {
  if order.get(place - start) is some(row) { start + row } else { place }
}

spec fn place_of(origin: Int, start: Int, order: [Row]) -> Int {
  if order.find_where(row => start + row == origin) is some(at) { start + at } else { origin }
}

// If a trace is valid once a window of it has been put in such an order, it was valid before. The
// window may number its cores in its own way.
pub proof fn window_keeps_broken(
  whole: [Line],
  moved: [Line],
  start: Int,
  window: [Line],
  order: [Row],
  model: Model,
) {
  require is_harmless(order, window),
    0 <= start,
    start + window.size <= whole.size,
    moved.size == whole.size
  require every b in 0..window.size {
    every a in 0..b {
      if strand_of(whole[start + a]) is some(strand) and strand_of(whole[start + b]) == strand {
        strand_of(window[a]) is not none and strand_of(window[a]) == strand_of(window[b])
      }
    }
  }

  require every place, line in moved { line == whole[origin_of(place, start, order)] }
  claim if is_valid(moved, model) { is_valid(whole, model) }

  origins = range_list(0, whole.size).map(place => origin_of(place, start, order))
  places = range_list(0, whole.size).map(origin => place_of(origin, start, order))

  // Going to a place and back finds the same line.
  prove every at in 0..whole.size {
    0 <= places[at] < whole.size and origin_of(places[at], start, order) == at
  }

  // So does going the other way.
  prove every at in 0..whole.size {
    0 <= origins[at] < whole.size and place_of(origins[at], start, order) == at
  }

  keeps_broken(places, origins, whole, moved, model)
}
