// The order that a trace suggests, with each load at its own line and each store at its `order`
// line. This says what a replay has to find true of that order, and proves that the trace is then
// valid. None of it is compiled.
//
// An atomic is a store whose `order` line comes next, so that nothing can change memory between its
// two roles, and nothing can overtake it.
import ./buffers { Row, pending }
import ./lines { Line }
import ./model { Model }
import ./transcript { initial, is_fenced, is_initial }

spec fn is_drain_of(lines: [Line], drain: Int, store: Int) -> Bool {
  0 <= store < drain < lines.size
    and lines[store].op.stores()
    and lines[drain].op is :drain
    and lines[store].address == lines[drain].address
    and lines[store].value == lines[drain].value
}

// A store and its drain have each other's rows for their times. A store with no drain is pending,
// and any other line has its own row.
pub spec fn is_paired_at(lines: [Line], times: [Row], row: Int) -> Bool {
  require times.size == lines.size, 0 <= row < lines.size

  time = times[row]
  if lines[row].op.stores() {
    time == pending or (is_drain_of(lines, time, row) and times[time] == row)
  } else {
    time == row or (is_drain_of(lines, row, time) and times[time] == row)
  }
}

pub spec fn is_paired(lines: [Line], times: [Row]) -> Bool {
  times.size == lines.size < pending
    and every row in 0..lines.size { is_paired_at(lines, times, row) }
}

pub spec fn drains_have_stores(lines: [Line], times: [Row]) -> Bool {
  times.size == lines.size and every row, line in lines {
    if line.op is :drain { times[row] != row }
  }
}

// Whether each atomic drains on the next line, unless it's the last.
pub spec fn are_prompt(lines: [Line], times: [Row]) -> Bool {
  times.size == lines.size and every row, line in lines {
    if line.op is :atomic and row + 1 < lines.size { times[row] == row + 1 }
  }
}

// Whether an access takes effect while an earlier store of its core is still buffered.
pub spec fn overtakes(lines: [Line], times: [Row], row: Int, store: Int) -> Bool {
  0 <= store < row < lines.size
    and times.size == lines.size
    and lines[store].op.stores()
    and lines[row].op is :load | :store | :atomic
    and lines[store].core == lines[row].core
    and times[row] < times[store]
}

pub spec fn overtakes_own(lines: [Line], times: [Row], row: Int, store: Int) -> Bool {
  overtakes(lines, times, row, store) and lines[store].address == lines[row].address
}

// Whether a store is the newest at a load's address in its core's buffer, and has the load's value.
pub spec fn is_forwarded_from(lines: [Line], times: [Row], load: Int, store: Int) -> Bool {
  overtakes_own(lines, times, load, store)
    and lines[load].op is :load
    and lines[load].value == lines[store].value
    and every newer in store + 1..load { not overtakes_own(lines, times, load, newer) }
}

pub spec fn is_forwarded(lines: [Line], times: [Row], load: Int) -> Bool {
  any store in 0..load { is_forwarded_from(lines, times, load, store) }
}

// Whether the model or a fence keeps a store before a later access of its core.
pub spec fn must_wait(lines: [Line], model: Model, row: Int, store: Int) -> Bool {
  0 <= store < row < lines.size
    and lines[row].kind() is some(kind)
    and (model.keeps.orders(:store, kind) or is_fenced(lines, store, row, :store, kind))
}

pub spec fn is_orderly_at(lines: [Line], times: [Row], model: Model, row: Int) -> Bool {
  every store in 0..row {
    if overtakes(lines, times, row, store) {
      not must_wait(lines, model, row, store)
        and (lines[store].address != lines[row].address
          or (model.forwards and is_forwarded(lines, times, row)))
    }
  }
}

// No access overtakes a store that it should have waited for or read.
pub spec fn is_orderly(lines: [Line], times: [Row], model: Model) -> Bool {
  every row in 0..lines.size { is_orderly_at(lines, times, model, row) }
}

// The last drain to an address before a row, or else `initial`.
pub spec fn last_drain(lines: [Line], row: Int, address: u64) -> Int {
  require 0 <= row <= lines.size
  claim initial <= result < row
  claim result == initial or (lines[result].op is :drain and lines[result].address == address)
  claim every later in result + 1..row {
    lines[later].op is not :drain or lines[later].address != address
  }

  if row == 0 { return initial }
  if lines[row - 1].op is :drain and lines[row - 1].address == address { return row - 1 }
  last_drain(lines, row - 1, address)
}

// Whether memory holds a value at an address just before a row.
pub spec fn holds(lines: [Line], row: Int, address: u64, value: u64) -> Bool {
  require 0 <= row <= lines.size

  drain = last_drain(lines, row, address)
  if drain == initial { is_initial(lines, address, value) } else { lines[drain].value == value }
}

// Whether the suggested order explains the lines so far, though stores may still be buffered.
pub spec fn is_sound(lines: [Line], times: [Row], model: Model) -> Bool {
  is_paired(lines, times)
    and drains_have_stores(lines, times)
    and are_prompt(lines, times)
    and is_orderly(lines, times, model)
    and every row, line in lines {
      if line.op.loads() {
        is_forwarded(lines, times, row) or holds(lines, row, line.address, line.returned())
      }
    }
}

// The version that a load or an atomic returned.
spec fn version_at(lines: [Line], times: [Row], row: Int) -> Int {
  require times.size == lines.size, 0 <= row < lines.size

  if range_list(0, row).first_where(store => is_forwarded_from(lines, times, row, store))
      is some(store) {
    return times[store]
  }

  last_drain(lines, row, lines[row].address)
}

// Once every store has drained, lines that the suggested order explains are valid.
pub proof fn sound_is_valid(lines: [Line], times: [Row], model: Model) {
  require is_sound(lines, times, model), every time in times { time != pending }
  claim transcript.is_valid(lines, model)

  time = times.map(row => Int(row))
  loaded = range_list(0, lines.size).map(row => version_at(lines, times, row))
  versions = transcript.Versions { stored: time, loaded }
  prove every row in 0..lines.size {
    loaded[row] == version_at(lines, times, row) and initial <= loaded[row] < lines.size
  }

  prove every row, line in lines {
    if line.op is :drain { lines[times[row]].op.stores() and time[times[row]] == row }
  }

  prove transcript.are_versions(versions, lines)
  prove every a in 0..lines.size {
    every b in 0..lines.size {
      transcript.explains_lines(time, versions, lines, model, a, b)
    }
  }

  prove transcript.is_explained(time, versions, lines, model)
}
