// Cores with real store buffers, as a second opinion on the presets that describe such cores.
import random
import ./judge
import ./plain { Run }
import ./samples { events_of, model_of }

type Buffer =
  | absent     // A store goes straight to memory.
  | one_queue  // Stores leave in the order they came.
  | queue_per_address

table Design | preset: Str | buffer: Buffer {
  strict     | "strict"    | :absent
  queued     | "queued"    | :one_queue
  banked     | "banked"    | :queue_per_address
}

data Machine {
  next: List<Int>,           // For each core, the first step that it hasn't run or passed over.
  buffered: List<Int> = [],  // The stores in all the buffers, in the order of their steps.
  written: List<Int>,        // How many stores have reached each address.
}

// Runs a core's next step. Returns none if it has to wait, or would load another value.
fn Machine.after_step(self, run: Run, core: Int, buffer: Buffer, forwards: Bool) -> Machine? {
  at = @next[core] + try run.steps[@next[core]..].find_where(step => step.core == core)
  step = run.steps[at]
  own = @buffered.map(i => run.steps[i]).filter(store => store.core == core)
  if (buffer is :absent or step.op is :fence(_)) and not own.is_empty() { return none }
  if step.op is :load {
    value = match own.last_where(store => store.address == step.address) {
      some(store) => if forwards { store.value } else { return none }
      none => ([0] + run.orders[step.address])[@written[step.address]]
    }

    if value != step.value { return none }
  }

  var after = copy self
  after.next[core] = at + 1

  // An atomic waits for its queue to empty, and then works on memory.
  if step.op is :atomic(loaded) {
    if own.any(store => buffer is :one_queue or store.address == step.address) { return none }
    values = ([0] + run.orders[step.address])[@written[step.address]..]
    if not values.starts_with([loaded, step.value]) { return none }
    after.written[step.address] += 1
  }

  if step.op is :store { after.buffered = (@buffered + [at]).sorted() }
  after
}

// Moves a buffered store to memory. Returns none if it has to wait, or is out of the run's order.
fn Machine.after_drain(self, run: Run, position: Int, buffer: Buffer) -> Machine? {
  store = run.steps[@buffered[position]]
  for i in @buffered[..position] {
    older = run.steps[i]
    if older.core == store.core and (buffer is :one_queue or older.address == store.address) {
      return none
    }
  }

  if run.orders[store.address][@written[store.address]] != store.value { return none }
  var after = copy self
  after.buffered.remove(position)
  after.written[store.address] += 1
  after
}

fn can_produce(run: Run, buffer: Buffer, forwards: Bool) -> Bool {
  var open: List<Machine> = [Machine { next: [0, 0, 0], written: [0, 0, 0] }], seen = Set<Machine>()
  while open.pop() is some(machine) {
    if seen.has(machine) { continue }
    seen.add(machine)
    has_run_all = every i in 0..run.steps.size { i < machine.next[run.steps[i].core] }
    if has_run_all and machine.buffered.is_empty() { return true }
    for core in 0..3 {
      if machine.after_step(run, core, buffer, forwards) is some(after) { open.push(after) }
    }

    for position in 0..machine.buffered.size {
      if machine.after_drain(run, position, buffer) is some(after) { open.push(after) }
    }
  }

  false
}

test "a run is valid just if cores with store buffers can produce it" (seed: u32) {
  has_atomics = each(false, true)
  var rng = random.new(seed), produced = 0
  for _ in 0..60 {
    var run = plain.random_run(edit rng, has_atomics)

    // These cores have only one kind of fence, which waits for the buffer to empty.
    for edit step in run.steps {
      if step.op is :fence(_) { step.op = :fence([0, 1, 2, 3]) }
    }

    events = events_of(run.text())
    for design in Design.all {
      for forwards in [true, false] {
        is_possible = can_produce(run, design.buffer, forwards)
        expect (judge.judge(events, model_of(design.preset, forwards)) is :valid(_)) == is_possible
        produced += Int(is_possible)
      }
    }
  }

  expect produced >= 10
}
