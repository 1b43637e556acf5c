// Prints traces as a simulator does, with its cores' lines mixed and an `order` line for each store
// as it drains. Its cores may have any design, and may make mistakes.
import random

pub data Design {
  cores: Int,
  addresses: Int,
  buffer_size: Int,
  drain_chance: F64,  // At each step, that some core drains a store.
  is_one_queue: Bool,
  fence_waits: Bool,   // Or else a fence's line comes first, and then its core's stores drain.
  slip_chance: F64,    // That a store drains out of order, a load is stale or a wait is skipped.
  atomic_chance: F64,  // That a step is an atomic.
  style: Int,
}

pub fn any_design(edit rng: random.Rng, slip_chance: F64) -> Design {
  Design {
    cores: rng.between(1, 4),
    addresses: rng.choice([1, 2, 4, 12]) else 1,
    buffer_size: rng.choice([1, 2, 4, 8]) else 1,
    drain_chance: rng.choice([0.05, 0.4, 0.9]) else 0.0,
    is_one_queue: rng.chance(0.7),
    fence_waits: rng.chance(0.5),
    slip_chance,
    atomic_chance: rng.choice([0.0, 0.0, 0.05, 0.3]) else 0.0,
    style: rng.below(4),
  }
}

data Store { address: Int, value: Int }

type Simulator {
  design: Design,
  rng: random.Rng,
  buffers: List<List<Store>>,
  histories: List<List<Int>>,  // What each address has held.
  lines: List<Text> = [],
}

pub fn simulate_cores(design: Design, events: Int, seed: Int) -> List<Text> {
  var it = Simulator {
    design,
    rng: random.new(seed),
    buffers: List.filled(design.cores, []),
    histories: List.filled(design.addresses, [0]),
  }

  if it.rng.chance(0.3) {
    it.histories[0] = [7]
    it.lines = ["# A comment.", "init {it.spelled(Store { address: 0, value: 7 })}", ""]
  }

  for event in 0..events { it.step(10 + 5 * event) }
  for core in 0..design.cores { it.drain_all(core) }
  it.lines
}

fn Simulator.spelled(self, store: Store) -> Text {
  "{@number(10 * store.address, 4)} {@number(store.value, 16)}"
}

fn Simulator.number(self, number: Int, width: Size) -> Text {
  match @design.style {
    0 => "{number}"
    1 => "0x{number.hex(width).upper_ascii()}"
    else => "0x{number.hex(1)}"
  }
}

fn Simulator.slips(edit self) -> Bool { @rng.chance(@design.slip_chance) }

fn Simulator.step(edit self, value: Int) {
  (core, address) = (@rng.below(@design.cores), @rng.below(@design.addresses))
  match @rng.below(12) {
    _ if @rng.chance(@design.atomic_chance) => @update(core, Store { address, value })
    0 => @fence(core)
    1..=5 => {
      if @buffers[core].size == @design.buffer_size { @drain(core) }
      @buffers[core].push(Store { address, value })
      @lines.push("c{core} store {@spelled(Store { address, value })}")
    }
    else => @load(core, address)
  }

  draining = @rng.below(@design.cores)
  if @rng.chance(@design.drain_chance) and not @buffers[draining].is_empty() { @drain(draining) }
}

fn Simulator.load(edit self, core: Int, address: Int) {
  own = @buffers[core].filter(store => store.address == address).map(store => store.value)
  var values = @histories[address] + own
  if @slips() {
    anyones = @buffers.flatten().filter(store => store.address == address)
    values = @histories[address].last_items(3) + anyones.map(store => store.value)
    @rng.shuffle(edit values)
  }

  @lines.push("c{core} load {@spelled(Store { address, value: values[values.size - 1] })}")
}

// An atomic waits for its queue to empty, and then works on memory.
fn Simulator.update(edit self, core: Int, store: Store) {
  while @buffers[core].any(own => @design.is_one_queue or own.address == store.address)
      and not @slips() {
    @drain(core)
  }

  history = copy @histories[store.address].last_items(3)
  var old_value = history[history.size - 1]
  if @slips() and @rng.chance(0.3) {
    buffered = @buffers.flatten().filter(other => other.address == store.address) + [store]
    old_value = @rng.choice(history + buffered.map(other => other.value)) else 0
  }

  returned = Store { ..store, value: old_value }
  @lines.push("c{core} atomic {@spelled(returned)} {@number(store.value, 16)}")
  @histories[store.address].push(store.value)
  @lines.push("order {@spelled(store)}")
}

fn Simulator.fence(edit self, core: Int) {
  pairs = @rng.choice(["", " store-load", " store-store", " load-load,load-store"]) else ""
  drains = not pairs.contains("load-") and not @slips()
  if drains and @design.fence_waits { @drain_all(core) }
  @lines.push("c{core} fence{pairs}")
  if drains { @drain_all(core) }
}

fn Simulator.drain_all(edit self, core: Int) {
  while not @buffers[core].is_empty() { @drain(core) }
}

fn Simulator.drain(edit self, core: Int) {
  var at = @rng.below(@buffers[core].size)
  if not @slips() {
    address = @buffers[core][at].address
    at = @buffers[core].find_where(store => @design.is_one_queue or store.address == address) else 0
  }

  store = @buffers[core].remove(at)
  @histories[store.address].push(store.value)
  @lines.push("order {@spelled(store)}")
}
