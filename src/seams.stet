// Why it's enough to replay a block alone, and then its opening after the outstanding lines.
import ./buffers { Row, pending }
import ./lines { Lines }
import ./model { Model }
import ./stretches { Stretch, are_outstanding }
import ./suggested {
  drains_have_stores, is_forwarded, is_forwarded_from, is_orderly, is_orderly_at, is_paired,
  is_paired_at, overtakes,
}

// Whether an opening drains all of the earlier stores, and pairs its own as its block did alone.
// That's so unless a value is repeated.
pub fn agree(opening: Lines, times: [Row], alone: [Row]) -> Bool {
  require alone.size <= times.size == opening.size()
  claim if result {
    are_alike(Stretch { lines: opening.all(), times }, alone, times.size - alone.size)
  }

  earlier = times.size - alone.size
  (every row in 0..earlier { times[row] != pending }) and every row, time in alone {
    not opening.ops[earlier + row].stores()
      or times[earlier + row] == if time < alone.size { earlier + time } else { pending }
  }
}

spec fn are_alike(opening: Stretch, alone: [Row], earlier: Int) -> Bool {
  size = opening.lines.size - earlier
  0 <= earlier
    and 0 <= size <= alone.size
    and opening.times.size == opening.lines.size
    and every row, line in opening.lines {
      if row < earlier {
        opening.times[row] != pending
      } else if line.op.stores() {
        opening.times[row]
          == if alone[row - earlier] < size { earlier + alone[row - earlier] } else { pending }
      } else {
        true
      }
    }
}

// A block's row, once there are earlier ones before it.
pub spec fn moved(row: Int, earlier: Int) -> Row {
  if 0 <= row + earlier < pending and row != pending { Row(row + earlier) } else { pending }
}

spec fn time_across(opening: Stretch, block: Stretch, earlier: Int, row: Int) -> Row {
  if opening.times.get(row) is some(time) and time != pending { return time }
  moved(block.times.get(row - earlier) else pending, earlier)
}

pub spec fn times_across(opening: Stretch, block: Stretch, earlier: Int) -> [Row] {
  claim result.size == max(earlier + block.lines.size, 0)
  claim every row, time in result { time == time_across(opening, block, earlier, row) }

  range_list(0, earlier + block.lines.size).map(row => time_across(opening, block, earlier, row))
}

// Whether `whole` has some earlier lines and then a block's, and `opening` is the start of it.
pub spec fn is_seam(whole: Stretch, opening: Stretch, block: Stretch, earlier: Int) -> Bool {
  stretches.ends_with(whole.lines, earlier, block.lines)
    and whole.lines.size < pending
    and opening.lines.is_prefix_of(whole.lines)
    and (every a in earlier..whole.lines.size {
      every b in earlier..whole.lines.size {
        (whole.lines[a].core == whole.lines[b].core)
          == (block.lines[a - earlier].core == block.lines[b - earlier].core)
      }
    })
    and is_paired(opening.lines, opening.times)
    and drains_have_stores(opening.lines, opening.times)
    and is_paired(block.lines, block.times)
    and (every row, line in block.lines {
      if line.op is :drain and earlier + row >= opening.lines.size { block.times[row] != row }
    })
    and are_alike(opening, block.times, earlier)
    and whole.times == times_across(opening, block, earlier)
}

// An access takes effect in the opening just if the opening has its time. If it's the block's, it
// keeps its time there too.
proof fn has_time(whole: Stretch, opening: Stretch, block: Stretch, earlier: Int, row: Int) {
  require is_seam(whole, opening, block, earlier), 0 <= row < whole.lines.size
  claim whole.times.size == whole.lines.size
  claim row >= opening.lines.size or whole.lines[row] == opening.lines[row]
  claim if row < opening.lines.size and opening.times[row] != pending {
    whole.times[row] == opening.times[row] < opening.lines.size
  } else {
    row >= earlier
      and whole.times[row] == moved(block.times[row - earlier], earlier)
      and (whole.lines[row].op is :drain or whole.times[row] >= opening.lines.size)
  }

  claim if row >= earlier and whole.lines[row].op is not :drain {
    whole.times[row] == moved(block.times[row - earlier], earlier)
  }
}

pub proof fn stays_paired(whole: Stretch, opening: Stretch, block: Stretch, earlier: Int) {
  require is_seam(whole, opening, block, earlier)
  claim is_paired(whole.lines, whole.times) and drains_have_stores(whole.lines, whole.times)
}

// An access that takes effect in the opening overtakes just what it does there.
pub proof fn opening_stands(
  whole: Stretch,
  opening: Stretch,
  block: Stretch,
  earlier: Int,
  model: Model,
  row: Int,
) {
  require is_seam(whole, opening, block, earlier),
    0 <= row < opening.lines.size,
    opening.times[row] != pending
  claim if is_orderly_at(opening.lines, opening.times, model, row) {
    is_orderly_at(whole.lines, whole.times, model, row)
  }

  claim if is_forwarded(opening.lines, opening.times, row) {
    is_forwarded(whole.lines, whole.times, row)
  }

  has_time(whole, opening, block, earlier, row)
}

// An access overtakes the same stores of its own block as it did alone, and after the opening, no
// others.
pub proof fn block_stands(
  whole: Stretch,
  opening: Stretch,
  block: Stretch,
  earlier: Int,
  model: Model,
  row: Int,
) {
  require is_seam(whole, opening, block, earlier), earlier <= row < whole.lines.size
  claim if is_forwarded(block.lines, block.times, row - earlier) {
    is_forwarded(whole.lines, whole.times, row)
  }

  claim if whole.times[row] >= opening.lines.size
      and is_orderly_at(block.lines, block.times, model, row - earlier) {
    is_orderly_at(whole.lines, whole.times, model, row)
  }
}

pub proof fn stays_orderly(
  whole: Stretch,
  opening: Stretch,
  block: Stretch,
  earlier: Int,
  model: Model,
) {
  require is_seam(whole, opening, block, earlier)
  claim if is_orderly(opening.lines, opening.times, model)
      and is_orderly(block.lines, block.times, model) {
    is_orderly(whole.lines, whole.times, model)
  }

  if is_orderly(opening.lines, opening.times, model)
      and is_orderly(block.lines, block.times, model) {
    prove every row in 0..whole.lines.size {
      is_orderly_at(whole.lines, whole.times, model, row)
    } by {
      // An access takes effect either in the opening, or once all of the earlier stores have
      // drained.
      if row < opening.lines.size and opening.times[row] != pending {
        opening_stands(whole, opening, block, earlier, model, row)
      } else {
        block_stands(whole, opening, block, earlier, model, row)
      }
    }
  }
}

pub proof fn stay_outstanding(
  whole: Stretch,
  opening: Stretch,
  block: Stretch,
  earlier: Int,
  rows: [Row],
  kept: [Row],
) {
  require is_seam(whole, opening, block, earlier), are_outstanding(rows, block.lines, block.times)
  require kept.size == rows.size, every at, row in rows { kept[at] == earlier + row }
  claim are_outstanding(kept, whole.lines, whole.times)
}
