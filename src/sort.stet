// Orders some lines of a trace that a replay has no doubts about. The order is the one that
// `Graph.sort` gives: each access in turn, after whatever has to be brought forward for it.
//
// A store is at its own line here, and not at its drain. So it may need the later loads of the
// value that it overwrites, and the store of that value, and those need what comes before them.
import ./buffers { Drains, Row }
import ./lines { Lines, Op }
import ./model { Kind, Model }

// Row 0 is a blank line, which stands for a missing link.
//
// The links are those of graph.stet. But those that depend on an address are made by its hash, and
// so may lead to another address's row. That's checked only when one is followed, and the row has a
// link of the same kind to try next.
data Links {
  kept: [Row; 2] = [0, 0],
  at_address: [Row; 2] = [0, 0],
  // As this took effect, the address's last load, and its last store to have drained.
  in_memory: [Row; 2] = [0, 0],
  previous: Row = 0,
  forward: Row = 0,  // For a forwarded load, its store. For a store, its last such load.
}

const load = Int(Kind.load)
const store = Int(Kind.store)

// Returns the accesses that come when rows `from..to` have their turns. The lines have to begin
// with a blank one, and to have all of the stores that are buffered at `from` and the drains of all
// that are buffered at `to`.
pub fn order(lines: Lines, from: Size, to: Size, model: Model) -> List<Row> {
  require 1 <= from <= to <= lines.size()

  (stores, times) = (lines.rows_of(:store), Drains.new(lines).times)
  var links = link(lines, stores, times, model)
  for forward in buffers.check(lines, times, lines.core_names.spellings.size, model).forwards {
    links[forward.load].forward = forward.store
    links[forward.store].forward = forward.load
  }

  var sort = Sort {
    lines,
    links,
    times,
    model,
    states: first_states(lines, links, stores, times),
    order: List.filled(lines.size() + 1, 0),
  }

  // Earlier turns have taken the rows before `from`, and what those brought forward.
  sort.states[..from].fill(taken)
  for row in stores {
    if row >= from { break }
    if times[row] >= from { sort.bring(row, Row(from)) }
  }

  sort.count = 0
  sort.take_turns(from, to)
  sort.order.truncate(sort.count)
  take sort.order
}

// A core's latest load and store, and then those that a fence keeps before its next load, and
// before its next store. The last two are spare.
type Core = [Row; 8]

inline fn fenced(earlier: Int, later: Int) -> Int { 2 + 2 * later + earlier }

const spare = 6

// What a row does to the tables, by its op.
data Role {
  kind: u8 = spare,
  kept: [u8; 2] = [spare, spare],  // Where its core has its `kept` links.
  in_memory: u8 = 2,
}

fn roles(model: Model) -> [Role; 8] {
  var roles = [Role {}; 8]
  for later in Kind.all {
    edit role = roles[Int(if later is :load { Op.load } else { Op.store })]
    role.kind = u8(Int(later))
    for earlier in Kind.all {
      is_kept = model.keeps.has(earlier, later)
      role.kept[Int(earlier)] =
        u8(if is_kept { Int(earlier) } else { fenced(Int(earlier), Int(later)) })
    }
  }

  roles[Int(Op.load)].in_memory = u8(load)
  roles[Int(Op.drain)].in_memory = u8(store)
  roles
}

simd fn link(lines: Lines, stores: [Row], times: [Row], model: Model) -> List<Links> {
  size = lines.size()
  (ops, cores, addresses) = (lines.ops[..], lines.cores[..size], lines.addresses[..size])

  // A drain acts for its store.
  var subjects = List.filled_by(size, row => Row.wrap(row))
  for row in stores {
    if times[row] != buffers.pending { subjects[times[row]] = row }
  }

  bits = (size / 4).bit_width() + 1
  var by_address = List.filled(1 << bits, [Row(0); 4])
  var by_both = List.filled(1 << bits, [Row(0); 4])
  var states = List<Core>.filled(lines.core_names.spellings.size + 1, [0; 8])
  var links = List.filled(size, Links {})
  role_of = roles(model)
  for row in 0..size {
    role = role_of[Int(ops[row])]
    edit core = states[cores[row]]
    if ops[row] is :fence { keep(edit core, lines.values[row]) }
    hash = addresses[row] *% 0x9e37_79b9_7f4a_7c15
    edit own = by_both[(hash +% u64(cores[row]) *% 0x5851_f42d_4c95_7f2d) >> (64 - bits)]
    links[row].kept = [core[role.kept[0] & 7], core[role.kept[1] & 7]]
    links[row].previous = core[role.kind & 7]
    links[row].at_address = [own[load], own[store]]
    core[role.kind & 7] = Row.wrap(row)
    own[role.kind & 3] = Row.wrap(row)

    edit memory = by_address[hash >> (64 - bits)]
    subject = subjects[row]
    links[subject].in_memory = [memory[load], memory[store]]
    memory[role.in_memory & 3] = subject
  }

  links
}

inline fn keep(edit core: Core, bits: u64) {
  pairs = model.Pairs.of_bits(u8(bits))
  for earlier in Kind.all {
    for later in Kind.all {
      if pairs.has(earlier, later) { core[fenced(Int(earlier), Int(later))] = core[Int(earlier)] }
    }
  }
}

// A row's state has these bits.
const taken: u8 = 1         // It's in the order or on its way there, or isn't an access.
const looks_ahead: u8 = 2   // It may need a later row.
const prefix_taken: u8 = 4  // So are it and its core's earlier accesses of its kind.

simd fn first_states(lines: Lines, links: [Links], stores: [Row], times: [Row]) -> List<u8> {
  var states = lines.ops.map(op => if op is :load | :store { 0 } else { taken })
  for row in stores {
    [reader, writer] = links[row].in_memory
    states[row] = if max(reader, times[writer]) > row { looks_ahead } else { 0 }
  }

  states
}

type Sort {
  lines: read Lines,
  links: [Links],
  times: [Row],
  model: Model,
  states: List<u8>,
  order: List<Row>,
  count: Size = 0,
  stack: List<Int> = List.filled(64, 0),  // Each item is a row times 4, plus one of these.
}

const visit = 0
const visit_prefix = 1
const finish = 2

fn Sort.take_turns(edit self, from: Size, to: Size) {
  for row in from..to {
    state = @states[row] & (taken | looks_ahead)
    @states[row] |= taken
    if state == looks_ahead {
      @bring(Row(row), Row(row + 1))
    } else {
      @order[@count] = Row.wrap(row)
      @count += Int(~state & taken)
    }
  }
}

// Adds a row to the order after all that it needs. Every row below `floor` has been taken.
simd fn Sort.bring(edit self, root: Row, floor: Row) {
  (cores, addresses, times, links) = (@lines.cores[..], @lines.addresses[..], @times, @links)
  visit_kept = [Int(not @model.keeps.has(:load, :load)), Int(not @model.keeps.has(:store, :store))]
  var top: Size = 0, row = root
  loop {
    // The last that's pushed is the first to be visited.
    if top + 8 > @stack.size { @stack.grow_by(top, 0) }
    top = @push(top, row, finish, true)
    @states[row] |= taken
    (core, address, link) = (cores[row], addresses[row], links[row])
    for kind in 0..2 {
      mark = if visit_kept[kind] == visit { taken } else { prefix_taken }
      top = @push(
        top,
        link.kept[kind],
        visit_kept[kind],
        (link.kept[kind] >= floor) & (@states[link.kept[kind]] & mark == 0),
      )
    }

    is_load = @lines.ops[row] is :load
    for kind in 0..2 {
      var own = link.at_address[kind]
      while (own >= floor) & ((addresses[own] != address) | (cores[own] != core)) {
        own = links[own].at_address[kind]
      }

      may_pass = kind == store and (@model.forwards & is_load)
      top = @push(top, own, visit, @is_open(own) & (not may_pass))
    }

    var writer = link.in_memory[store]
    while (times[writer] >= floor) & (addresses[writer] != address) {
      writer = links[writer].in_memory[store]
    }

    reads_own = is_load & ((link.forward != 0) | (cores[writer] == core))
    top = @push(top, writer, visit, @is_open(writer) & (not reads_own))

    if not is_load {
      var reader = link.in_memory[load]
      while reader >= max(floor, times[writer]) {
        if top + 8 > @stack.size { @stack.grow_by(top, 0) }
        needed = (addresses[reader] == address) & (links[reader].forward == 0)
        top = @push(top, reader, visit, needed & @is_open(reader))
        reader = links[reader].in_memory[load]
      }

      // The loads that the old value was forwarded to are one core's, so the last leads to the
      // rest.
      top = @push(top, links[writer].forward, visit, @is_open(links[writer].forward))
    }

    loop {
      if top == 0 { return }
      top -= 1
      row = Row.wrap(@stack[top] >> 2)
      task = @stack[top] & 3
      if task == visit_prefix {
        if row >= floor and @states[row] & prefix_taken == 0 {
          if top + 8 > @stack.size { @stack.grow_by(top, 0) }
          @states[row] |= prefix_taken
          top = @push(top, row, visit, true)
          top = @push(top, links[row].previous, visit_prefix, true)
        }

        continue
      }

      @order[@count] = row
      @count += Int(task == finish)
      if @is_open(row) { break }
    }
  }
}

inline fn Sort.is_open(self, row: Row) -> Bool { @states[row] & taken == 0 }

// Always writes, so that it takes no branch.
inline fn Sort.push(edit self, top: Size, row: Row, task: Int, is_needed: Bool) -> Size {
  @stack[top] = 4 * Int(row) + task
  top + Int(is_needed)
}
