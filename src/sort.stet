// Orders some lines of a trace that a replay has no doubts about. The order is the one that
// `Graph.sort` gives: each access in turn, after whatever has to be brought forward for it.
//
// A store's turn is at its own line, and not at its drain. So it may need the later loads of the
// value that it overwrites, and the store of that value, and those need what comes before them.
import ./bins { Bins, HashBits }
import ./buffers { Drains, Row }
import ./lines { Lines, rows_in }
import ./model { Kind, Model, Pairs, Role }

// A load and a store. Row 0 is a blank line, which stands for a missing one.
type ByRole = [Row; 2]

const load = Int(Role.load)
const store = Int(Role.store)

// The links that depend on an address are made by its bin, and so may lead to another address's
// row. That's checked only when one is followed, and the row has a like link to try next.
data Links {
  latest: ByRole = [0, 0],      // The core's last before this.
  fence: u32 = 0,               // The core's last, as a position in `Graph.fences`.
  forward: Row = 0,             // For a forwarded load, its store. For a store, its last such load.
  at_address: ByRole = [0, 0],  // The core's last at this address.
  in_memory: ByRole = [0, 0],   // The last that had taken effect at this address when this did.
}

type Graph {
  links: List<Links>,
  // What a core's fences so far keep before its next load, and before its next store.
  fences: List<[ByRole; 2]>,
}

// Returns the accesses that come when rows `from..to` have their turns. The lines have to begin
// with a blank one, and to have all of the stores that are buffered at `from` and the drains of all
// that are buffered at `to`.
pub fn order(lines: Lines, from: Size, to: Size, model: Model) -> List<Row> {
  require 1 <= from <= to <= lines.size()

  times = Drains.new(lines).times
  forwards = buffers.check(lines, times, lines.core_names.spellings.size, model).forwards
  var graph = link(lines, times)
  for forward in forwards {
    graph.links[forward.load].forward = forward.store
    graph.links[forward.store].forward = forward.load
  }

  var sort = Sort {
    lines,
    times,
    graph,
    model,
    states: first_states(lines, times, graph.links),
    order: List.filled(lines.size() + 1, 0),
  }

  // Earlier turns have taken the rows before `from`, and what those brought forward.
  sort.states[..from].fill(taken)
  for row in 0..from {
    if times[row] >= from { _ = sort.bring(Row(row), Row(from), 0) }
  }

  count = sort.take_turns(from, to)
  sort.order.truncate(count)
  take sort.order
}

// Where each op writes in a table's entry. The third place is a spare, which saves a branch. An
// atomic is a store here, and is noted as one of its core's loads separately.
const as_access: [u8; 7] = [0, 1, 1, 2, 2, 2, 2]
const as_effect: [u8; 7] = [0, 2, 2, 1, 2, 2, 2]

type Entry = [Row; 4]

const last_fence = 3

simd fn link(lines: Lines, times: [Row]) -> Graph {
  require times.size < buffers.pending

  size = times.size
  (ops, cores) = (lines.ops[..size], lines.cores[..size])

  // Only links to nearby rows are followed, so there can be fewer bins than rows.
  bits = HashBits((size / 8).bit_width() + 1)
  address_bins = Bins.new(lines, times, :address, bits)
  own_bins = Bins.new(lines, times, :core_and_address, bits)
  var by_address = List<Entry>.filled(address_bins.count, [0; 4])
  var by_both = List<Entry>.filled(own_bins.count, [0; 4])
  var by_core = List<Entry>.filled(lines.core_names.spellings.size + 1, [0; 4])
  var links = List.filled(size, Links {}), fences: List<[ByRole; 2]> = [[[0, 0], [0, 0]]]
  for row in 0..size {
    op = ops[row]
    edit core = by_core[cores[row]]
    if op is :fence { add_fence(edit fences, edit core, lines.values[row]) }
    links[row].latest = [core[load], core[store]]
    links[row].fence = core[last_fence]
    core[as_access[Int(op)]] = Row(row)

    edit own = by_both[own_bins.of_row[row]]
    links[row].at_address = [own[load], own[store]]
    own[as_access[Int(op)]] = Row(row)
    if op is :atomic { (core[load], own[load]) = (Row(row), Row(row)) }

    // A drain acts for its store.
    subject = min(Row(row), times[row])
    edit memory = by_address[address_bins.of_row[row]]
    links[subject].in_memory = [memory[load], memory[store]]
    memory[as_effect[Int(op)]] = subject
  }

  Graph { links, fences }
}

fn add_fence(edit fences: List<[ByRole; 2]>, edit core: Entry, bits: u64) {
  pairs = Pairs.of_bits(u8(bits))
  var kept = fences[core[last_fence]]
  for earlier in Role.all {
    for later in Role.all {
      if pairs.has(earlier, later) { kept[Int(later)][Int(earlier)] = core[Int(earlier)] }
    }
  }

  core[last_fence] = u32(fences.size)
  fences.push(kept)
}

// A row's state has these bits.
const taken: u8 = 1        // It's in the order or on its way there, or isn't an access.
const looks_ahead: u8 = 2  // It may need a later row.

// For each role, it and its core's earlier accesses with that role are all taken.
const prefix_taken: [u8; 2] = [4, 8]

simd fn first_states(lines: Lines, times: [Row], links: [Links]) -> List<u8> {
  // An atomic drains at once, so like a load it needs no later row.
  var states = lines.ops.map(op => if op is :load | :store | :atomic { 0 } else { taken })
  for first in 0..lines.size() by 64 {
    for row in rows_in(lines.mask(first, :store), first) {
      [reader, writer] = links[row].in_memory
      states[row] = if max(reader, times[writer]) > row { looks_ahead } else { 0 }
    }
  }

  states
}

type Sort {
  lines: read Lines,
  times: [Row],
  graph: read Graph,
  model: Model,
  states: List<u8>,
  order: List<Row>,
  stack: List<Int> = List.filled(64, 0),  // Each item is a row times 4, plus a task.
}

const visit = 0
const finish = 1
const visit_prefix = 2  // Plus the role.

// Returns the length of the order.
fn Sort.take_turns(edit self, from: Size, to: Size) -> Size {
  var row = from, count: Size = 0
  loop {
    (row, count) = take_simple_turns(edit @states[..to], edit @order, row, count)
    if row == to { return count }
    count = @bring(Row(row), Row(row + 1), count)
  }
}

// Stops at a row that may need a later one.
inline fn take_simple_turns(
  edit states: [u8],
  edit order: [Row],
  from: Size,
  start: Size,
) -> (Size, Size) {
  require states.size < buffers.pending

  var count = start
  for row in from..states.size {
    state = states[row]
    if state == looks_ahead { return (row, count) }
    states[row] = taken
    order[count] = Row(row)
    count += Int(~state & taken)
  }

  (states.size, count)
}

// Adds a row to the order after all that it needs, and returns the order's new length. Every row
// below `floor` has been taken. Whether a link is needed is hard to predict, so each is written to
// the stack, and then kept or not. The last that's kept is the first to be visited.
simd fn Sort.bring(edit self, root: Row, floor: Row, start: Size) -> Size {
  size = @times.size
  (ops, cores, addresses) = (@lines.ops[..size], @lines.cores[..size], @lines.addresses[..size])
  (times, links) = (@times, @graph.links[..size])
  edit states = @states[..size]
  var top: Size = 0, row = root, count = start
  loop {
    if top + 8 > @stack.size { @stack.grow_by(top, 0) }
    edit room = @stack[top..top + 8]
    room[0] = 4 * Int(row) + finish
    var pushed = 1
    states[row] |= taken
    (core, address, link) = (cores[row], addresses[row], links[row])
    kind: Kind = if ops[row] is :load {
      :load
    } else if ops[row] is :store {
      :store
    } else {
      :atomic
    }

    fences = @graph.fences[link.fence]
    var fenced = fences[Int(kind.stores())]
    if kind is :atomic {
      fenced = [max(fenced[load], fences[load][load]), max(fenced[store], fences[load][store])]
    }

    for earlier in Role.all {
      kept = if @model.keeps.holds_back(earlier, kind) {
        link.latest[Int(earlier)]
      } else {
        fenced[Int(earlier)]
      }

      if @model.keeps.has(earlier, earlier) {
        room[pushed] = 4 * Int(kept) + visit
        pushed += is_open(states[kept])
      } else {
        room[pushed] = 4 * Int(kept) + visit_prefix + Int(earlier)
        pushed += Int(kept >= floor)
      }
    }

    for earlier in Role.all {
      var own = link.at_address[Int(earlier)]
      while is_other(own, floor, (addresses[own] ^ address) | u64(cores[own] ^ core)) {
        own = links[own].at_address[Int(earlier)]
      }

      room[pushed] = 4 * Int(own) + visit
      pushed += is_open(states[own]) & Int(@model.keeps_at_one_address(earlier.kind(), kind))
    }

    var writer = link.in_memory[store]
    while is_other(times[writer], floor, addresses[writer] ^ address) {
      writer = links[writer].in_memory[store]
    }

    room[pushed] = 4 * Int(writer) + visit
    if kind is :load {
      top += pushed
        + (is_open(states[writer]) & Int(link.forward == 0) & Int(cores[writer] != core))
    } else {
      top += pushed + is_open(states[writer])
      var reader = link.in_memory[load]
      while reader >= max(floor, times[writer]) {
        if top + 8 > @stack.size { @stack.grow_by(top, 0) }
        @stack[top] = 4 * Int(reader) + visit
        top += is_open(states[reader])
          & Int(addresses[reader] == address)
          & Int(links[reader].forward == 0)
        reader = links[reader].in_memory[load]
      }

      // The loads that the old value was forwarded to are one core's, so the last leads to the
      // rest.
      @stack[top] = 4 * Int(links[writer].forward) + visit
      top += is_open(states[links[writer].forward])
    }

    loop {
      if top == 0 { return count }
      top -= 1
      row = Row(@stack[top] >> 2)
      task = @stack[top] & 3
      if task >= visit_prefix {
        role = task - visit_prefix
        if row < floor or states[row] & prefix_taken[role] != 0 { continue }
        if top + 8 > @stack.size { @stack.grow_by(top, 0) }
        states[row] |= prefix_taken[role]
        @stack[top] = 4 * Int(row) + visit
        @stack[top + 1] = 4 * Int(links[row].latest[role]) + task
        top += 2
        continue
      }

      if states[row] & taken == 0 { break }
      @order[count] = row
      count += Int(task == finish)
    }
  }
}

inline fn is_open(state: u8) -> Int { Int(~state & taken) }

// Whether a link that's recent enough to matter leads to another key. That's rare, but either half
// alone is hard to predict.
inline fn is_other(time: Row, floor: Row, difference: u64) -> Bool {
  (time >= floor) & (difference != 0)
}
