// Orders some lines of a trace that a replay has no doubts about. The order is the one that the
// whole graph gives (graph.stet): each access in turn, after whatever has to be brought forward.
//
// A store's turn is at its own line, and not at its drain. So it may need the later loads of the
// value that it overwrites, and the store of that value, and those need what comes before them.
//
// That the two orders agree is only tested: in sort.tests, and across pieces in answer.tests and
// test/same.sh.
import ./bins { Bins, HashBits }
import ./buffers { Drains, Row }
import ./lines { Lines, Op, rows_in }
import ./model { Kind, Model, Pairs, Role }

// A load and a store. Row 0 is a blank line, which stands for a missing one.
type ByRole = [Row; 2]

const load = Int(Role.load)
const store = Int(Role.store)

// The links that depend on an address are made by its bin, and so may lead to another address's
// row. That's checked only when one is followed, and the row has a like link to try next.
data Links {
  latest: ByRole = [0, 0],      // The core's last before this.
  fence: u32 = 0,               // The core's last, as a position in `Chains.fences`.
  forward: Row = 0,             // For a forwarded load, its store. For a store, its last such load.
  at_address: ByRole = [0, 0],  // The core's last at this address.
  in_memory: ByRole = [0, 0],   // The last that had taken effect at this address when this did.
}

type Chains {
  links: List<Links>,
  // What a core's fences so far keep before its next load, and before its next store.
  fences: List<[ByRole; 2]>,
}

// Returns the accesses that come when rows `from..to` have their turns. The lines have to begin
// with a blank one, and to have all of the stores that are buffered at `from` and the drains of all
// that are buffered at `to`.
pub fn order(lines: Lines, from: Size, to: Size, model: Model) -> List<Row> {
  require 1 <= from <= to <= lines.size()

  times = Drains.new(lines).times
  forwards = buffers.check(lines, times, lines.core_names.spellings.size, model).forwards
  var chains = link(lines, times)
  for forward in forwards {
    chains.links[forward.load].forward = forward.store
    chains.links[forward.store].forward = forward.load
  }

  take_turns(lines, times, chains, first_states(lines, times, chains.links), model, from, to)
}

// The latest rows of a core or a bin. It has a slot for each role, and then these two.
type Entry = [Row; 4]

const spare = 2  // A row that isn't wanted is written here, which saves a branch.
const last_fence = 3

// Where an op is noted among its core's accesses. An atomic is noted as a load separately.
table access_slot(op: Op) -> Int {
  :load                               => load
  :store or :atomic                   => store
  :drain or :fence or :init or :blank => spare
}

// Where it's noted among what has taken effect in memory. A drain acts for its store or atomic.
table effect_slot(op: Op) -> Int {
  :load  => load
  :drain => store
  :store or :atomic or :fence or :init or :blank => spare
}

// The same by an op's position. Calling a table would take a jump that's hard to predict.
const access_slots = Op.all.map(op => u8(access_slot(op)))
const effect_slots = Op.all.map(op => u8(effect_slot(op)))

simd fn link(lines: Lines, times: [Row]) -> Chains {
  require times.size < buffers.pending

  size = times.size
  (ops, cores) = (lines.ops[..size], lines.cores[..size])

  // Only links to nearby rows are followed, so there can be fewer bins than rows.
  bits = HashBits((size / 8).bit_width() + 1)
  address_bins = Bins.new(lines, times, :address, bits)
  own_bins = Bins.new(lines, times, :core_and_address, bits)
  var by_address = List<Entry>.filled(address_bins.count, [0; 4])
  var by_both = List<Entry>.filled(own_bins.count, [0; 4])
  var by_core = List<Entry>.filled(lines.core_names.spellings.size + 1, [0; 4])
  var links = List.filled(size, Links {}), fences: List<[ByRole; 2]> = [[[0, 0], [0, 0]]]
  for row in 0..size {
    op = ops[row]
    edit core = by_core[cores[row]]
    if op is :fence { add_fence(edit fences, edit core, lines.values[row]) }
    links[row].latest = [core[load], core[store]]
    links[row].fence = core[last_fence]
    core[access_slots[Int(op)]] = Row(row)

    edit own = by_both[own_bins.of_row[row]]
    links[row].at_address = [own[load], own[store]]
    own[access_slots[Int(op)]] = Row(row)
    if op is :atomic { (core[load], own[load]) = (Row(row), Row(row)) }

    // A drain acts for its store.
    subject = min(Row(row), times[row])
    edit memory = by_address[address_bins.of_row[row]]
    links[subject].in_memory = [memory[load], memory[store]]
    memory[effect_slots[Int(op)]] = subject
  }

  Chains { links, fences }
}

fn add_fence(edit fences: List<[ByRole; 2]>, edit core: Entry, bits: u64) {
  pairs = Pairs.of_bits(u8(bits))
  var kept = fences[core[last_fence]]
  for earlier in Role.all {
    for later in Role.all {
      if pairs.has(earlier, later) { kept[Int(later)][Int(earlier)] = core[Int(earlier)] }
    }
  }

  core[last_fence] = u32(fences.size)
  fences.push(kept)
}

// A row's state has these bits.
const taken: u8 = 1        // It's in the order or on its way there, or isn't an access.
const looks_ahead: u8 = 2  // It may need a later row.

// For each role, it and its core's earlier accesses with that role are all taken.
const prefix_taken: [u8; 2] = [4, 8]

simd fn first_states(lines: Lines, times: [Row], links: [Links]) -> List<u8> {
  // An atomic drains at once, so like a load it needs no later row.
  var states = lines.ops.map(op => if op is :load | :store | :atomic { 0 } else { taken })
  for first in 0..lines.size() by 64 {
    for row in rows_in(lines.mask(first, :store), first) {
      [reader, writer] = links[row].in_memory
      states[row] = if max(reader, times[writer]) > row { looks_ahead } else { 0 }
    }
  }

  states
}

// The columns are cut to one size, so that one bounds check serves for them all. The methods are
// inline, so that the fields can stay in registers.
type Sort {
  ops: [Op],
  cores: [u16],
  addresses: [u64],
  times: [Row],
  links: [Links],
  states: List<u8>,
  fences: [[ByRole; 2]],
  model: Model,
  floor: Row,        // Every row below this has been taken.
  order: List<Row>,  // It has a place for every row, and the first `count` are filled.
  count: Size = 0,
  jobs: List<Job> = List.filled(64, Job {}),  // The first `top` of them are a stack.
  top: Size = 0,
}

simd fn take_turns(
  lines: Lines,
  times: [Row],
  chains: Chains,
  take states: List<u8>,
  model: Model,
  from: Size,
  to: Size,
) -> List<Row> {
  require states.size == times.size

  size = times.size
  var sort = Sort {
    ops: lines.ops[..size],
    cores: lines.cores[..size],
    addresses: lines.addresses[..size],
    times,
    links: chains.links[..size],
    states,
    fences: chains.fences,
    model,
    floor: Row(from),
    order: List.filled(size + 1, 0),
  }

  sort.skip_earlier_turns()
  var row = from
  loop {
    (row, sort.count) = take_simple_turns(edit sort.states[..to], edit sort.order, row, sort.count)
    if row == to { break }
    sort.floor = Row(row + 1)
    sort.bring(Row(row))
  }

  sort.order.truncate(sort.count)
  take sort.order
}

// Earlier turns have taken the rows below the floor, and what their buffered stores brought
// forward. None of those belongs in this order.
inline fn Sort.skip_earlier_turns(edit self) {
  @states[..@floor].fill(taken)
  for row in 0..@floor {
    if @times[row] >= @floor { @bring(Row(row)) }
  }

  @count = 0
}

// Stops at a row that may need a later one.
inline fn take_simple_turns(
  edit states: [u8],
  edit order: [Row],
  from: Size,
  start: Size,
) -> (Size, Size) {
  require states.size < buffers.pending

  var count = start
  for row in from..states.size {
    state = states[row]
    if state == looks_ahead { return (row, count) }
    states[row] = taken
    order[count] = Row(row)
    count += Int(~state & taken)
  }

  (states.size, count)
}

type Task =
  | visit               // Take the row unless it's been taken, and push all that it needs.
  | finish              // All that it needs is in the order now, so add it.
  | visit_prefix(Role)  // Visit its core's earlier accesses with this role, and then it.

data Job { task: Task = :finish, row: Row = 0 }

// Whether a job is needed is hard to predict, so it's always written, and then kept or not. The
// callers join their tests with `&` for the same reason.
inline fn Sort.push_if(edit self, is_needed: Bool, task: Task, row: Row) {
  if @top >= @jobs.size { @jobs.grow_by(@top, Job {}) }
  @jobs[@top] = Job { task, row }
  @top += Int(is_needed)
}

inline fn Sort.push(edit self, task: Task, row: Row) { @push_if(true, task, row) }

inline fn Sort.pop(edit self) -> Job? {
  if @top == 0 { return none }
  @top -= 1
  @jobs[@top]
}

// Adds a row to the order after all that it needs, by a depth-first walk.
inline fn Sort.bring(edit self, root: Row) {
  var row = root
  loop {
    @visit(row)
    row = @next_to_visit() else return
  }
}

// Does the stack's jobs until it comes to a row that has yet to be taken.
inline fn Sort.next_to_visit(edit self) -> Row? {
  loop {
    Job { task, row } = try @pop()
    if task is :visit_prefix(role) {
      @push_prefix(row, role)
    } else if @is_open(row) {
      return row
    } else {
      // A visit to a row that was taken in the meantime is written too, but isn't counted.
      @order[@count] = row
      @count += Int(task is :finish)
    }
  }
}

// Takes a row, and pushes what each of README.md's rules puts before it. They have to be pushed in
// the order of `Graph.predecessors`, since both sorts visit the last one first.
inline fn Sort.visit(edit self, row: Row) {
  kind = @ops[row].kind() else panic("only an access is visited")
  @states[row] |= taken
  @push(:finish, row)
  @push_kept(row, kind)
  @push_same_address(row, kind)
  writer = @writer_before(row)
  if kind is :load { @push_source(row, writer) } else { @push_overwritten(row, writer) }
}

// Program order and fence: for each role, the core's last access that either keeps before this one.
inline fn Sort.push_kept(edit self, row: Row, kind: Kind) {
  link = @links[row]
  fenced = kept_before(kind, @fences[link.fence])
  for earlier in Role.all {
    kept = if @model.keeps.holds_back(earlier, kind) {
      link.latest[Int(earlier)]
    } else {
      fenced[Int(earlier)]
    }

    // If the model keeps accesses with this role in order, the last of them leads to the rest.
    if @model.keeps.has(earlier, earlier) {
      @push_if(@is_open(kept), :visit, kept)
    } else {
      @push_if(kept >= @floor, :visit_prefix(earlier), kept)
    }
  }
}

inline fn kept_before(kind: Kind, fenced: [ByRole; 2]) -> ByRole {
  if kind is not :atomic { return fenced[Int(kind.stores())] }
  [max(fenced[load][load], fenced[store][load]), max(fenced[load][store], fenced[store][store])]
}

inline fn Sort.push_prefix(edit self, row: Row, role: Role) {
  if row < @floor or @states[row] & prefix_taken[Int(role)] != 0 { return }
  @states[row] |= prefix_taken[Int(role)]
  @push(:visit, row)
  @push(:visit_prefix(role), @links[row].latest[Int(role)])
}

// Same address: the core's last load and last store there. The rule of own store never applies,
// since a replay has doubts about any load that missed one.
inline fn Sort.push_same_address(edit self, row: Row, kind: Kind) {
  (core, address) = (@cores[row], @addresses[row])
  for earlier in Role.all {
    var own = @links[row].at_address[Int(earlier)]
    while is_other(own, @floor, (@addresses[own] ^ address) | u64(@cores[own] ^ core)) {
      own = @links[own].at_address[Int(earlier)]
    }

    @push_if(@is_open(own) & @model.keeps_at_one_address(earlier.kind(), kind), :visit, own)
  }
}

// The store whose value memory held when this row took effect, unless that drained below the floor.
inline fn Sort.writer_before(self, row: Row) -> Row {
  var writer = @links[row].in_memory[store]
  while is_other(@times[writer], @floor, @addresses[writer] ^ @addresses[row]) {
    writer = @links[writer].in_memory[store]
  }

  writer
}

// Reads from: the store that a load read from memory, if that's another core's.
inline fn Sort.push_source(edit self, row: Row, writer: Row) {
  is_source = (@links[row].forward == 0) & (@cores[writer] != @cores[row])
  @push_if(@is_open(writer) & is_source, :visit, writer)
}

// Write order and overwritten: the store that this one replaced, and the loads of its value. With
// no doubts, an atomic returned the value that it replaced, so that covers its other rules too.
inline fn Sort.push_overwritten(edit self, row: Row, writer: Row) {
  @push_if(@is_open(writer), :visit, writer)
  var reader = @links[row].in_memory[load]
  while reader >= max(@floor, @times[writer]) {
    read_it = (@addresses[reader] == @addresses[row]) & (@links[reader].forward == 0)
    @push_if(@is_open(reader) & read_it, :visit, reader)
    reader = @links[reader].in_memory[load]
  }

  // The loads that the old value was forwarded to are one core's, so the last leads to the rest.
  forwarded = @links[writer].forward
  @push_if(@is_open(forwarded), :visit, forwarded)
}

inline fn Sort.is_open(self, row: Row) -> Bool { @states[row] & taken == 0 }

// Whether a link that's recent enough to matter leads to another key. That's rare, but either half
// alone is hard to predict.
inline fn is_other(time: Row, floor: Row, difference: u64) -> Bool {
  (time >= floor) & (difference != 0)
}
