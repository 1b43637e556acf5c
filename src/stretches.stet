// Why a trace can be replayed a stretch at a time. All that a stretch needs of the lines before it
// is those that are outstanding. None of this is compiled.
import ./buffers { Row, pending }
import ./lines { Line }

import ./memory { Memory }
import ./model { Model }
import ./suggested {
  are_prompt, drains_have_stores, holds, last_drain, is_forwarded, is_forwarded_from, is_orderly,
  is_orderly_at, is_paired, is_paired_at, overtakes,
}
import ./transcript { initial, is_initial }

// Whether these are, in order, all of the stores that are pending and their cores' later fences.
// They may have other fences too.
pub spec fn are_outstanding(rows: [Row], lines: [Line], times: [Row]) -> Bool {
  times.size == lines.size
    and (every b in 0..rows.size {
      every a in 0..b { rows[a] < rows[b] }
    })
    and (every row in rows {
      row < lines.size and (times[row] == pending or lines[row].op is :fence)
    })
    and every row, line in lines {
      every store in 0..=row {
        if times[store] == pending
            and (store == row or (line.op is :fence and line.core == lines[store].core)) {
          any kept in rows { kept == row }
        }
      }
    }
}

// Some lines, with the times that they have as far as they go.
pub spec data Stretch { lines: List<Line>, times: List<Row> }

// Whether `joined` has the outstanding rows of `past` and then some more lines, and `whole` has all
// of the rows of `past` and then the same lines.
pub spec fn continues(whole: Stretch, past: Stretch, kept: [Row], joined: Stretch) -> Bool {
  is_paired(past.lines, past.times)
    and is_paired(joined.lines, joined.times)
    and are_outstanding(kept, past.lines, past.times)
    and kept.size <= joined.lines.size
    and whole.times.size == whole.lines.size < pending
    and whole.lines.size == past.lines.size + joined.lines.size - kept.size
    and (every row, line in past.lines {
      whole.lines[row] == line
        and (past.times[row] == pending or whole.times[row] == past.times[row])
    })
    and every row, line in joined.lines {
      place = place_of(row, kept, past.lines.size)
      whole.lines[place] == line
        and whole.times[place] == place_of(joined.times[row], kept, past.lines.size)
    }
}

// Where a joined row is in the whole.
pub spec fn place_of(row: Int, kept: [Row], start: Int) -> Int {
  if row == pending { pending } else { kept.get(row) else (start + row - kept.size) }
}

// The joined row for a row of the whole, if it has one.
spec fn row_of(place: Int, kept: [Row], start: Int) -> Int {
  claim place < start or result == place - start + kept.size
  claim if place < start and any row in kept { row == place } {
    0 <= result < kept.size and kept[result] == place
  }

  if place < start {
    kept.find_where(row => row == place) else 0
  } else {
    place - start + kept.size
  }
}

pub spec fn extended(past: Stretch, kept: [Row], joined: Stretch) -> Stretch {
  require kept.size <= joined.lines.size

  lines = past.lines + joined.lines[kept.size..]
  times = range_list(0, lines.size).map(place => time_at(place, past, kept, joined))
  Stretch { lines, times }
}

spec fn time_at(place: Int, past: Stretch, kept: [Row], joined: Stretch) -> Row {
  if past.times.get(place) is some(time) and time != pending { return time }
  start = past.lines.size
  time = place_of(joined.times.get(row_of(place, kept, start)) else pending, kept, start)
  if 0 <= time < pending { Row(time) } else { pending }
}

pub proof fn extended_continues(past: Stretch, kept: [Row], joined: Stretch) {
  require is_paired(past.lines, past.times), is_paired(joined.lines, joined.times)
  require are_outstanding(kept, past.lines, past.times), kept.size <= joined.lines.size
  require every row, place in kept { joined.lines[row] == past.lines[place] }
  require past.lines.size + joined.lines.size - kept.size < pending
  claim continues(extended(past, kept, joined), past, kept, joined)
}

// Each row of the whole is settled in the past, or is a joined one.
proof fn has_row(whole: Stretch, past: Stretch, kept: [Row], joined: Stretch, place: Int) {
  require continues(whole, past, kept, joined), 0 <= place < whole.lines.size
  claim if place >= past.lines.size or past.times[place] == pending {
    row = row_of(place, kept, past.lines.size)
    0 <= row < joined.lines.size
      and place_of(row, kept, past.lines.size) == place
      and whole.lines[place] == joined.lines[row]
      and whole.times[place] == place_of(joined.times[row], kept, past.lines.size)
      and (place >= past.lines.size or whole.times[place] >= past.lines.size)
  } else {
    whole.lines[place] == past.lines[place]
      and whole.times[place] == past.times[place] < past.lines.size
  }
}

pub proof fn stays_paired(whole: Stretch, past: Stretch, kept: [Row], joined: Stretch) {
  require continues(whole, past, kept, joined)
  require drains_have_stores(past.lines, past.times), drains_have_stores(joined.lines, joined.times)
  claim is_paired(whole.lines, whole.times) and drains_have_stores(whole.lines, whole.times)

  prove every place in 0..whole.lines.size {
    is_paired_at(whole.lines, whole.times, place)
      and (whole.lines[place].op is not :drain or whole.times[place] != place)
  } by {
    has_row(whole, past, kept, joined, place)
  }
}

// An access that took effect in the past overtook just what it did there.
pub proof fn past_stands(
  whole: Stretch,
  past: Stretch,
  kept: [Row],
  joined: Stretch,
  model: Model,
  place: Int,
) {
  require continues(whole, past, kept, joined),
    0 <= place < past.lines.size,
    past.times[place] != pending
  claim if is_orderly_at(past.lines, past.times, model, place) {
    is_orderly_at(whole.lines, whole.times, model, place)
  }

  claim if is_forwarded(past.lines, past.times, place) {
    is_forwarded(whole.lines, whole.times, place)
  }
}

// Any other access overtakes only joined rows.
pub proof fn joined_stands(
  whole: Stretch,
  past: Stretch,
  kept: [Row],
  joined: Stretch,
  model: Model,
  row: Int,
) {
  require continues(whole, past, kept, joined), 0 <= row < joined.lines.size
  claim if is_orderly_at(joined.lines, joined.times, model, row) {
    is_orderly_at(whole.lines, whole.times, model, place_of(row, kept, past.lines.size))
  }

  claim if is_forwarded(joined.lines, joined.times, row) {
    is_forwarded(whole.lines, whole.times, place_of(row, kept, past.lines.size))
  }

  start = past.lines.size
  place = place_of(row, kept, start)
  prove is_paired_at(joined.lines, joined.times, row)
  prove every store in 0..place {
    if overtakes(whole.lines, whole.times, place, store) {
      overtakes(joined.lines, joined.times, row, row_of(store, kept, start))
        and place_of(row_of(store, kept, start), kept, start) == store
    }
  }

  prove every store in 0..row {
    if is_forwarded_from(joined.lines, joined.times, row, store) {
      is_forwarded_from(whole.lines, whole.times, place, place_of(store, kept, start))
    }
  }

  prove every store in 0..place {
    every fence in store + 1..place {
      if overtakes(whole.lines, whole.times, place, store)
          and whole.lines[fence].op is :fence
          and whole.lines[fence].core == whole.lines[store].core {
        row_of(store, kept, start) < row_of(fence, kept, start) < row
          and joined.lines[row_of(fence, kept, start)] == whole.lines[fence]
      }
    }
  }
}

pub proof fn stays_orderly(
  whole: Stretch,
  past: Stretch,
  kept: [Row],
  joined: Stretch,
  model: Model,
) {
  require continues(whole, past, kept, joined)
  require is_orderly(past.lines, past.times, model), is_orderly(joined.lines, joined.times, model)
  claim is_orderly(whole.lines, whole.times, model)

  prove every place in 0..whole.lines.size {
    is_orderly_at(whole.lines, whole.times, model, place)
  } by {
    // An access is among the joined lines, unless it took effect in the past.
    if place >= past.lines.size or past.times[place] == pending {
      joined_stands(whole, past, kept, joined, model, row_of(place, kept, past.lines.size))
    } else {
      past_stands(whole, past, kept, joined, model, place)
    }
  }
}

pub proof fn stay_outstanding(
  whole: Stretch,
  past: Stretch,
  kept: [Row],
  joined: Stretch,
  rows: [Row],
  places: [Row],
) {
  require continues(whole, past, kept, joined), are_outstanding(rows, joined.lines, joined.times)
  require places.size == rows.size,
    every at, row in rows { places[at] == place_of(row, kept, past.lines.size) }
  claim are_outstanding(places, whole.lines, whole.times)

  start = past.lines.size
  prove every place, line in whole.lines {
    every store in 0..=place {
      if whole.times[store] == pending
          and (store == place or (line.op is :fence and line.core == whole.lines[store].core)) {
        any other in places { other == place }
      }
    }
  } by {
    has_row(whole, past, kept, joined, store)
    has_row(whole, past, kept, joined, place)
    prove place >= start or any other in kept { other == place }
    (first, row) = (row_of(store, kept, start), row_of(place, kept, start))
    prove is_paired_at(joined.lines, joined.times, first)
    prove first <= row and joined.times[first] == pending and joined.lines[row] == line
    prove any other in rows { other == row }
  }
}

// Whether memory is as some lines leave it. It knows each address whose initial contents have been
// given or relied on, and so won't take an `init` for one.
pub spec fn is_left_by(memory: Memory, past: Stretch) -> Bool {
  (every address: u64 {
    holds(past.lines, past.lines.size, address, memory.value(address))
  })
    and (every line in past.lines {
      if line.op is :drain | :init { memory.knows(line.address) }
    })
    and every row, line in past.lines {
      if line.op.loads() {
        is_forwarded(past.lines, past.times, row) or memory.knows(line.address)
      }
    }
}

// Whether some lines end with a block's, however it numbers its cores.
pub spec fn ends_with(lines: [Line], start: Int, block: [Line]) -> Bool {
  start >= 0 and lines.size == start + block.size and every row in start..lines.size {
    line = block[row - start]
    lines[row].op == line.op
      and lines[row].address == line.address
      and lines[row].value == line.value
      and lines[row].old_value == line.old_value
  }
}

spec fn leads_on(
  lines: [Line],
  past: Stretch,
  block: [Line],
  before: Memory,
  after: Memory,
) -> Bool {
  ends_with(lines, past.lines.size, block)
    and (every row, line in past.lines { lines[row] == line })
    and is_left_by(before, past)
    and before.leads_to(after, block)
}

proof fn still_holds(
  lines: [Line],
  past: Stretch,
  block: [Line],
  before: Memory,
  after: Memory,
  row: Int,
  address: u64,
  value: u64,
) {
  require leads_on(lines, past, block, before, after), 0 <= row <= past.lines.size
  require holds(past.lines, row, address, value)
  require every line in block { line.op is not :init or line.address != address }
  claim holds(lines, row, address, value)
}

proof fn comes_to_hold(
  lines: [Line],
  past: Stretch,
  block: [Line],
  before: Memory,
  after: Memory,
  row: Int,
  address: u64,
  value: u64,
) {
  require leads_on(lines, past, block, before, after), 0 <= row <= block.size
  require before.comes_to(block, row, address, value)
  claim holds(lines, past.lines.size + row, address, value)

  start = past.lines.size
  drain = last_drain(block, row, address)

  prove last_drain(lines, start + row, address)
    == if drain == initial { last_drain(past.lines, start, address) } else { start + drain }
}

// If the joined lines are orderly, and memory explains the loads that they don't forward, the
// suggested order still explains the whole.
pub proof fn stays_sound(
  whole: Stretch,
  past: Stretch,
  kept: [Row],
  joined: Stretch,
  block: [Line],
  before: Memory,
  after: Memory,
  model: Model,
) {
  require continues(whole, past, kept, joined), ends_with(joined.lines, kept.size, block)
  require suggested.is_sound(past.lines, past.times, model),
    is_left_by(before, past),
    before.leads_to(after, block)
  require drains_have_stores(joined.lines, joined.times),
    are_prompt(joined.lines, joined.times),
    is_orderly(joined.lines, joined.times, model)
  require every row, line in block {
    if line.op.loads() {
      is_forwarded(joined.lines, joined.times, kept.size + row)
        or (after.knows(line.address)
          and before.comes_to(block, row, line.address, line.returned()))
    }
  }

  claim suggested.is_sound(whole.lines, whole.times, model) and is_left_by(after, whole)

  (lines, start) = (whole.lines, past.lines.size)
  stays_paired(whole, past, kept, joined)
  stays_orderly(whole, past, kept, joined, model)
  prove every row in start..lines.size { lines[row] == joined.lines[row - start + kept.size] }

  prove every address: u64 { holds(lines, lines.size, address, after.value(address)) } by {
    comes_to_hold(lines, past, block, before, after, block.size, address, after.value(address))
  }

  prove every row, line in lines {
    if line.op.loads() {
      is_forwarded(lines, whole.times, row)
        or (after.knows(line.address) and holds(lines, row, line.address, line.returned()))
    }
  } by {
    if row < start {
      past_stands(whole, past, kept, joined, model, row)
      if not is_forwarded(past.lines, past.times, row) {
        still_holds(lines, past, block, before, after, row, line.address, line.returned())
      }
    } else if is_forwarded(joined.lines, joined.times, row - start + kept.size) {
      // It's forwarded in the whole too.
      joined_stands(whole, past, kept, joined, model, row - start + kept.size)
    } else {
      comes_to_hold(lines, past, block, before, after, row - start, line.address, line.returned())
    }
  }
}
