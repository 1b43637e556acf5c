// The memory models, and what it means for a run to keep a model's promise.

pub type Kind = load | store | atomic

// A load and a store each have one of these, and an atomic has both.
pub type Role = load | store

pub fn Kind.loads(self) -> Bool { self is not :store }

pub fn Kind.stores(self) -> Bool { self is not :load }

pub fn Kind.has(self, role: Role) -> Bool {
  if role is :load { @loads() } else { @stores() }
}

// The kind that has only this role.
pub fn Role.kind(self) -> Kind {
  if self is :load { :load } else { :store }
}

// An earlier access and a later one on the same core.
pub table Pair | word: Str     | earlier: Role | later: Role {
  load_load    | "load-load"   | :load         | :load
  load_store   | "load-store"  | :load         | :store
  store_load   | "store-load"  | :store        | :load
  store_store  | "store-store" | :store        | :store
}

pub table pair_of(earlier: Role, later: Role) -> Pair {
  :load  | :load  => :load_load
  :load  | :store => :load_store
  :store | :load  => :store_load
  :store | :store => :store_store
}

// The pairs that a model or a fence keeps in order. It's one byte, since each event has room for
// one.
pub type Pairs { pub readonly bits: u8 } where bits < 16

pub const no_pairs = Pairs { bits: 0 }
pub const all_pairs = Pairs { bits: 15 }

pub fn Pairs.of(pairs: [Pair]) -> Pairs {
  var bits = u8(0)
  for pair in pairs { bits |= u8(1) << Int(pair) }
  Pairs { bits }
}

pub fn Pairs.of_bits(bits: u8) -> Pairs {
  require bits < 16

  Pairs { bits }
}

pub fn Pairs.has(self, earlier: Role, later: Role) -> Bool {
  (@bits >> Int(pair_of(earlier, later))) & 1 == 1
}

// Whether it has any of the pairs that two accesses make.
pub fn Pairs.orders(self, earlier: Kind, later: Kind) -> Bool {
  claim result == any first: Role {
    any second: Role {
      earlier.has(first) and later.has(second) and @has(first, second)
    }
  }

  (earlier.loads() and @holds_back(:load, later))
    or (earlier.stores() and @holds_back(:store, later))
}

pub fn Pairs.holds_back(self, earlier: Role, later: Kind) -> Bool {
  (later.loads() and @has(earlier, :load)) or (later.stores() and @has(earlier, :store))
}

// Reads a list such as "load-load,store-store".
pub fn Pairs.parse(text: [u8]) -> Pairs? {
  var pairs = List<Pair>()
  for word in text.split(',') {
    pairs.push(try Pair.all.first_where(pair => pair.word.bytes == word))
  }

  Pairs.of(pairs)
}

pub data Model {
  keeps: Pairs,    // These stay in order without a fence, whatever their addresses.
  forwards: Bool,  // A core may read its own store before the other cores can.
}

pub table Preset | keeps: Pairs {
  strict         | all_pairs
  queued         | Pairs.of([:load_load, :load_store, :store_store])
  banked         | Pairs.of([:load_load, :load_store])
  loose          | no_pairs
}

// Reads a preset's name, or a list of the pairs to keep.
pub fn parse_keeps(text: Str) -> Pairs? {
  if Preset.from_name(text) is some(preset) { preset.keeps } else { Pairs.parse(text) }
}

// Accesses of one core to one address stay in order, except that forwarding lets a load pass a
// store. An atomic always makes some other pair too.
pub fn Model.keeps_at_one_address(self, earlier: Kind, later: Kind) -> Bool {
  not (@forwards and earlier is :store and later is :load)
}

pub type Action = access(Kind) | fence(Pairs)

// A run is a list of events, in which each core's are in program order. Cores and addresses are
// numbered from 0. An address's initial contents are its version 0, and its stores write versions
// 1, 2 and so on. A load has the version that it returned. A fence has no address or version.
pub data Event {
  action: Action,
  core: u32,
  address: u32 = 0,
  version: u32 = 0,
  old_version: u32 = 0,  // An atomic returned this, and stored `version`.
}

// An event's position in its run.
pub type Id = u32

pub fn Event.kind(self) -> Kind? {
  if @action is :access(kind) { kind } else { none }
}

pub fn Event.loads(self) -> Bool { @action is :access(:load | :atomic) }

pub fn Event.stores(self) -> Bool { @action is :access(:store | :atomic) }

// The version that a load or an atomic returned.
pub fn Event.returned(self) -> u32 {
  if @action is :access(:atomic) { @old_version } else { @version }
}

// The store or the atomic that wrote a version of an address. It has to be among the events.
pub fn store_of(address: u32, version: u32, events: [Event]) -> Id {
  found = events.find_where(
    event => event.stores() and event.address == address and event.version == version
  )
  Id(found else panic("each version has a store"))
}

pub spec fn Event.is_same_but_for_versions(self, other: Event) -> Bool {
  @action == other.action and @core == other.core and @address == other.address
}

// The promise itself. A run keeps it if each access can be given a time at which it takes effect,
// such that this holds. It shares nothing with the graph, or with the rules that a cycle cites.
pub spec fn explains(time: [Int], events: [Event], model: Model) -> Bool {
  time.size == events.size and every a in 0..events.size {
    every b in 0..events.size { explains_pair(time, events, model, a, b) }
  }
}

pub spec fn explains_pair(time: [Int], events: [Event], model: Model, a: Int, b: Int) -> Bool {
  require time.size == events.size, 0 <= a < events.size, 0 <= b < events.size

  first = events[a]
  second = events[b]
  :access(first_kind) = first.action else return true
  :access(second_kind) = second.action else return true
  is_sooner = time[a] < time[b]
  in_program_order = first.core == second.core and a < b
  same_address = first.address == second.address

  // No two accesses take effect at once.
  if a != b and time[a] == time[b] { return false }

  // A core's accesses stay in order where the model or a fence says so.
  is_kept = model.keeps.orders(first_kind, second_kind)
    or (same_address and model.keeps_at_one_address(first_kind, second_kind))
    or any between in a + 1..b {
      events[between].core == first.core
        and events[between].action is :fence(pairs)
        and pairs.orders(first_kind, second_kind)
    }

  if in_program_order and is_kept and not is_sooner { return false }
  if not same_address or first_kind is :load { return true }

  // The stores to an address take effect in the given order.
  if second_kind.stores() and first.version < second.version and not is_sooner { return false }
  if second_kind is :store { return true }

  // A load sees the stores that have taken effect and its own core's, and returns the newest. An
  // atomic has one time for both of its roles, so it doesn't see its own store.
  is_seen = is_sooner or in_program_order
  if is_seen { first.version <= second.returned() } else { first.version != second.returned() }
}

// Whether some store comes between what an atomic returned and what it stored.
pub spec fn loses_update(events: [Event]) -> Bool {
  any update in events {
    update.action is :access(:atomic) and any store in events {
      store.stores()
        and store.address == update.address
        and update.old_version < store.version < update.version
    }
  }
}

// No model permits that.
pub proof fn no_update_is_lost(time: [Int], events: [Event], model: Model) {
  require explains(time, events, model)
  claim not loses_update(events)
}
