// A slow judge of small runs, written from README.md's words. It works on values and tries every
// order, and uses none of the program's code.
import random

// A pair is a number from 0 to 3, for these words.
const pair_words: List<Text> = ["load-load", "load-store", "store-load", "store-store"]

pub data Promise { pairs: List<Int>, forwards: Bool }

// An atomic has its OLD here, and its NEW is its step's value.
pub type Op = load | store | atomic(Int) | fence(List<Int>)
pub data Step { core: Int, op: Op, address: Int = 0, value: Int = 0 }

pub fn Step.stores(self) -> Bool { @op is :store | :atomic(_) }

pub fn Step.loaded(self) -> Int? {
  match @op {
    :load => @value
    :atomic(value) => value
    :store | :fence(_) => none
  }
}

pub fn Step.set_loaded(edit self, value: Int) {
  if @op is :load { @value = value } else if @op is :atomic(_) { @op = :atomic(value) }
}

// The pairs that two steps make, in the order in which a reason would name them.
fn pairs_made(first: Step, second: Step) -> List<Int> {
  [0, 1, 2, 3].filter(
    pair => (if pair < 2 { first.loaded() is not none } else { first.stores() })
      and (if pair % 2 == 0 { second.loaded() is not none } else { second.stores() })
  )
}

// Each address starts as 0, and has a list of the values that are written to it.
pub data Run { steps: List<Step>, orders: List<List<Int>> }

fn pair_list(pairs: [Int]) -> Text { pairs.map(pair => pair_words[pair]).join(",") }

pub fn Promise.model_text(self) -> Text {
  if @pairs.is_empty() { "loose" } else { pair_list(@pairs) }
}

// Step i is on line i + 1.
pub fn Run.text(self) -> Text {
  var text = ""
  for step in @steps {
    text.add(match step.op {
      :load => "c{step.core} load a{step.address} {step.value}\n"
      :store => "c{step.core} store a{step.address} {step.value}\n"
      :atomic(loaded) => "c{step.core} atomic a{step.address} {loaded} {step.value}\n"
      :fence(pairs) => "c{step.core} fence {pair_list(pairs)}\n"
    })
  }

  for address, order in @orders {
    for value in order { text.add("order a{address} {value}\n") }
  }

  text
}

pub fn Run.accesses(self) -> List<Int> {
  List.filled_by(@steps.size, i => i).filter(i => @steps[i].op is not :fence(_))
}

// The steps on lines 1 to `line`. The orders still have the later stores, so the rules can place
// any value that's loaded.
pub fn Run.up_to(self, line: Int) -> Run { Run { ..self, steps: copy @steps.first_items(line) } }

fn Run.writes(self, address: Int, value: Int) -> Bool {
  @steps.any(step => step.stores() and step.address == address and step.value == value)
}

// The stores that are left keep their order.
pub fn Run.without_missing_stores(self) -> Run {
  Run {
    ..self,
    orders: List.filled_by(
      @orders.size,
      address => @orders[address].filter(value => @writes(address, value)),
    ),
  }
}

// The steps that loaded neither the initial contents nor a value that a step stores there.
pub fn Run.unexplained_loads(self) -> List<Int> {
  @accesses().filter(
    i => @steps[i].loaded() is some(value) and value != 0 and not @writes(@steps[i].address, value)
  )
}

// Whether access a is earlier in b's program, and has to stay that way.
pub fn Run.keeps(self, promise: Promise, a: Int, b: Int) -> Bool {
  (first, second) = (@steps[a], @steps[b])
  if a >= b or first.core != second.core or first.op is :fence(_) { return false }
  pairs_made(first, second).any(
    pair => promise.pairs.has(pair)
      or (first.address == second.address and not (pair == 2 and promise.forwards))
      or @steps[a..b].any(
        step => step.core == first.core and step.op is :fence(pairs) and pairs.has(pair)
      )
  )
}

// What the load returns if it takes effect just after those that are done.
fn Run.value_seen(self, done: [Int], load: Int) -> Int {
  step = @steps[load]
  for i in reverse 0..load {
    own = @steps[i]
    if own.stores() and own.core == step.core and own.address == step.address and not done.has(i) {
      return own.value
    }
  }

  last =
    done.last_where(i => @steps[i].stores() and @steps[i].address == step.address) else return 0
  @steps[last].value
}

fn Run.can_be_next(self, promise: Promise, done: [Int], next: Int) -> Bool {
  step = @steps[next]
  if done.has(next) { return false }
  for i in 0..next {
    if @keeps(promise, i, next) and not done.has(i) { return false }
  }

  if step.loaded() is some(value) and value != @value_seen(done, next) { return false }
  if step.op is :load { return true }
  written = done.count(i => @steps[i].stores() and @steps[i].address == step.address)
  @orders[step.address][written] == step.value
}

pub fn Run.is_explained_by(self, promise: Promise, order: [Int]) -> Bool {
  order.sorted() == @accesses()
    and every i in 0..order.size { @can_be_next(promise, order[..i], order[i]) }
}

pub fn Run.is_permitted(self, promise: Promise) -> Bool {
  var tried = Set<List<Int>>()
  @can_finish(promise, [], edit tried)
}

fn Run.can_finish(self, promise: Promise, done: [Int], edit tried: Set<List<Int>>) -> Bool {
  accesses = @accesses()
  if done.size == accesses.size { return true }

  // Since the stores go in one order, what's left depends only on which accesses are done.
  if tried.has(done.sorted()) { return false }
  tried.add(done.sorted())
  for next in accesses {
    if @can_be_next(promise, done, next) and @can_finish(promise, done + [next], edit tried) {
      return true
    }
  }

  false
}

// The place of a value in an address's order, or -1 for the initial contents.
fn Run.place(self, address: Int, value: Int) -> Int { @orders[address].find(value) else -1 }

fn pair_in_words(pair: Int) -> Text { "a {pair_words[pair].replace("-", " before a later ")}" }

// The rules that put step a before step b, with their reasons. The first is the one to cite.
pub fn Run.rules_between(self, promise: Promise, a: Int, b: Int) -> List<Text> {
  (first, second) = (@steps[a], @steps[b])
  made = if first.core == second.core and a < b { pairs_made(first, second) } else { [] }
  var rules = List<Text>()
  if made.first_where(pair => promise.pairs.has(pair)) is some(pair) {
    rules.push("program order: the model keeps {pair_in_words(pair)}")
  }

  if first.address == second.address {
    if made.first_where(pair => not (pair == 2 and promise.forwards)) is some(pair) {
      rules.push("same address: the model keeps {pair_in_words(pair)} at one address")
    }

    rules.append(@rules_of_values(a, b))
  }

  for i in a..b {
    if @steps[i].core == first.core
        and @steps[i].op is :fence(pairs)
        and made.first_where(pair => pairs.has(pair)) is some(pair) {
      rules.push("fence on line {i + 1}: it keeps {pair_in_words(pair)}")
    }
  }

  rules
}

fn Run.rules_of_values(self, a: Int, b: Int) -> List<Text> {
  (first, second) = (@steps[a], @steps[b])
  (address, is_earlier) = (first.address, first.core == second.core and a < b)
  var rules = List<Text>()
  if is_earlier
      and first.stores()
      and second.loaded() is some(value)
      and @place(address, value) < @place(address, first.value) {
    rules.push(
      "own store: a core sees its earlier stores, but that load returned the older {value}"
    )
  }

  if first.stores()
      and second.stores()
      and @place(address, first.value) < @place(address, second.value) {
    rules.push("write order: a{address} gets {first.value} before {second.value}")
  }

  if not is_earlier and first.stores() and second.loaded() == first.value {
    rules.push("reads from: that load returned this store's value")
  }

  if a != b
      and second.stores()
      and first.loaded() is some(value)
      and @place(address, value) < @place(address, second.value) {
    rules.push(
      if first.op is :load {
        "overwritten: a{address} held {value} only before that store of {second.value}"
      } else {
        step = "a{address} went from {value} to {first.value} in one step"
        "atomicity: {step}, with no room for that store of {second.value}"
      }
    )
  }

  rules
}

pub fn Run.shortest_cycle_size(self, promise: Promise) -> Int? {
  size = @steps.size
  var distance = List.filled_by(
    size,
    a => List.filled_by(size, b => if @rules_between(promise, a, b).is_empty() {
      size + 1
    } else {
      1
    }),
  )
  for via in 0..size {
    for a in 0..size {
      for b in 0..size {
        distance[a][b] = min(distance[a][b], distance[a][via] + distance[via][b])
      }
    }
  }

  List.filled_by(size, i => distance[i][i]).filter(length => length <= size).min()
}

fn random_pairs(edit rng: random.Rng, fewest: Int) -> List<Int> {
  rng.sample([0, 1, 2, 3], rng.between(fewest, 4))
}

pub fn random_promise(edit rng: random.Rng) -> Promise {
  Promise { pairs: random_pairs(edit rng, 0), forwards: rng.chance(0.7) }
}

// Makes a run in which nearly any accesses may have been reordered. Values that were picked at
// random would almost always fail at one address, and leave the other rules untried, so few runs
// get one.
fn any_run(edit rng: random.Rng, size: Size, has_atomics: Bool) -> Run {
  core_count = rng.between(2, 3)
  var run = Run { steps: [], orders: List.filled(rng.between(2, 3), []) }
  for i in 0..size {
    op: Op = match rng.below(5) {
      0 => :fence(random_pairs(edit rng, 1))
      1..=4 if has_atomics and rng.chance(0.3) => :atomic(0)
      1 | 2 => :load
      else => :store
    }

    run.steps.push(Step {
      core: rng.below(core_count),
      op,
      address: rng.below(run.orders.size),
      value: i + 1,
    })
  }

  var left = run.accesses(), done = List<Int>()
  weakest = Promise { pairs: [], forwards: true }
  while not left.is_empty() {
    at = if rng.chance(0.5) { left.size - 1 } else { rng.below(left.size) }
    next = left[at]
    address = run.steps[next].address
    if left.any(i => run.steps[i].address == address and run.keeps(weakest, i, next))
        and rng.chance(0.9995) {
      continue
    }

    seen = run.value_seen(done, next)
    run.steps[next].set_loaded(seen)
    if run.steps[next].stores() { run.orders[address].push(run.steps[next].value) }
    done.push(left.remove(at))
  }

  if rng.chance(0.03) {
    edit step = run.steps[rng.below(size)]
    step.set_loaded(rng.choice(run.orders[step.address] + [0]) else 0)
  }

  run
}

// Gives each plain load and each atomic, by its chance, a value that's drawn from all that its
// address ever holds and these strays.
pub fn Run.spoil_loads(
  edit self,
  edit rng: random.Rng,
  load_chance: F64 = 0.0,
  atomic_chance: F64 = 0.0,
  strays: [Int] = [],
) {
  for edit step in @steps {
    if not rng.chance(if step.op is :atomic(_) { atomic_chance } else { load_chance }) { continue }
    values = [0] + @orders[step.address] + strays
    step.set_loaded(values[rng.below(values.size)])
  }
}

// Has each atomic return the value just before its own.
pub fn Run.with_right_atomics(take self) -> Run {
  for edit step in @steps {
    values = [0] + @orders[step.address]
    if step.op is :atomic(_) and values.find(step.value) is some(at) {
      step.set_loaded(values[at - 1])
    }
  }

  self
}

// Makes a run that needs some reordering, since one that doesn't is permitted by every model.
pub fn random_run(edit rng: random.Rng, has_atomics: Bool) -> Run {
  loop {
    run = any_run(edit rng, rng.between(6, 12), has_atomics)
    if not run.is_permitted(Promise { pairs: [0, 1, 2, 3], forwards: false }) { return run }
  }
}
