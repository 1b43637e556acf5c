// Judges a trace that has been read, and words the answer.
import io
import ./cycle { Edge }
import ./gaps
import ./judge
import ./model { Id, Model, Pair, Pairs, explains, loses_update }
import ./timing
import ./trace { LineNumber, NoAccesses, Trace }
import ./versions

pub type Finding = judged(judge.Verdict) | unwritten(List<Id>)

pub type Report {
  pub readonly trace: Trace,
  pub readonly finding: Finding,
  model: Model,
  pub readonly until: LineNumber? = none,  // The events on later lines weren't judged.
}

// The trace has no fault, but can't be judged just up to the line that was asked for.
pub type TooSoon =
  | before_any_access
  // That load returned that store's value.
  | before_store(load_line: LineNumber, store_line: LineNumber)

// A load of a value that nobody wrote has no place in the graph, and is an error in every model.
pub fn Report.new(take trace: Trace, model: Model, until: LineNumber? = none) -> Report {
  // The events that are judged. With no `until`, that's all of them.
  spec judged = (old trace).count_up_to(until)

  // Each judged load of a value that nobody wrote is listed, and no other.
  claim if succeeds {
    every id: Id {
      (id < judged and versions.is_unwritten(old trace, id))
        == (result.finding is :unwritten(ids) and ids.has(id))
    }
  }

  claim if succeeds and result.finding is :unwritten(ids) { ids.size > 0 }

  // There's no finding unless a load or a store was judged.
  claim if succeeds {
    any event in result.trace.events[..judged] { event.action is :access(_) }
  }

  // What's judged and printed is the trace that was read, with its values' own versions.
  claim if succeeds { versions.are_events_of(result.trace.events, old trace) }
  claim if succeeds {
    identical(result.trace, Trace { ..old trace, events: result.trace.events })
  }

  claim if succeeds { result.until == until }

  // An ordering has just the judged accesses, and keeps the promise. It has the store of each value
  // that they loaded, and no update is lost among them.
  claim if succeeds and result.finding is :judged(:valid(order)) {
    timing.is_explained_by(order, result.trace.events[..judged], model)
      and not loses_update(result.trace.events[..judged])
      and every id: Id { not gaps.is_early(result.trace.events[..judged], id) }
  }

  // A cycle has only judged events, and shows that no ordering of the whole trace keeps the
  // promise.
  claim if succeeds and result.finding is :judged(:broken(edges)) {
    cycle.is_cycle(edges, result.trace.events[..judged], model)
      and every time: [Int] { not explains(time, result.trace.events, model) }
  }

  // No whole trace is valid if any store comes between an atomic's OLD and its NEW.
  claim if succeeds and result.finding is :judged(:valid(_)) and judged == (old trace).events.size {
    versions.has_atomics_in_one_step(old trace)
  }

  spec given = trace
  var unwritten = versions.assign(edit trace)
  first_access = trace.events.find_where(event => event.action is :access(_))
    else fail NoAccesses {}
  count = trace.count_up_to(until)
  if first_access >= count { fail TooSoon.before_any_access }
  unwritten.retain(id => id < count)

  finding: Finding = if not unwritten.is_empty() {
    :unwritten(unwritten)
  } else if count == trace.events.size {
    :judged(judge.judge(trace.events, model))
  } else {
    :judged(judge.judge_first(trace.events[..count], model) catch early {
      fail before_store(early.load, trace)
    })
  }

  if finding is :judged(:valid(_)) and count == trace.events.size {
    proof versions.atomics_are_one_step(trace.events, given, model)
  }

  if finding is :judged(:broken(edges)) {
    proof cycle.cycle_stays(edges, trace.events, count, model)
    prove every time: [Int] { not explains(time, trace.events, model) } by {
      cycle.cycle_breaks_promise(edges, time, trace.events, model)
    }
  }

  Report { trace, finding, model, until }
}

fn before_store(load: Id, trace: Trace) -> TooSoon {
  store = model.store_of(trace.events[load].address, trace.events[load].returned(), trace.events)
  :before_store(trace.mentions[load].line, trace.mentions[store].line)
}

// Judges events that have their versions already.
pub fn Report.of_excerpt(take trace: Trace, model: Model) -> Report {
  Report { finding: :judged(judge.judge(trace.events, model)), trace, model }
}

pub fn Report.is_valid(self) -> Bool { @finding is :judged(:valid(_)) }

pub fn Report.headline(self) -> Text {
  match @finding {
    :judged(:valid(order)) => valid_headline(order.size, @until)
    :judged(:broken(edges)) =>
      "broken: {edges.size.with_noun("access forms", "accesses form")} a cycle"
    :unwritten(loads) =>
      "broken: {loads.size.with_noun("load", "loads")} returned a value that nobody wrote"
  }
}

pub fn valid_headline(access_count: Size, until: LineNumber?) -> Text {
  extent = if until is some(line) { " up to line {line}" } else { "" }
  "valid{extent}: an ordering of {access_count.with_noun("access", "accesses")} keeps the promise"
}

const piece_bytes = 1 << 16

// Writes the lines that follow the headline.
pub fn Report.write_details(self, write: fn([u8]) fails io.Error) {
  match @finding {
    :judged(:valid(ids)) | :unwritten(ids) => {
      var piece = List<u8>()
      for at, id in ids {
        if ids.get(at + 16) is some(far) { @trace.addresses.spellings.prefetch(@address_of(far)) }
        if ids.get(at + 8) is some(near) {
          @trace.addresses.spellings[@address_of(near)].bytes.prefetch(0)
        }

        @add_access(id, edit piece)
        if piece.size >= piece_bytes {
          write(piece)
          piece.clear()
        }
      }

      write(piece)
    }
    :judged(:broken(edges)) => for edge in edges {
      var piece = List<u8>()
      @add_access(edge.from, edit piece)
      piece.extend("  before line {@line_of(edge.to)} by {@citation(edge)}\n")
      write(piece)
    }
  }
}

fn Report.line_of(self, id: Id) -> Int { @trace.mentions[id].line }

fn Report.address_of(self, id: Id) -> Int { @trace.events[id].address }

fn Report.kind_of(self, id: Id) -> model.Kind {
  @trace.events[id].kind() else panic("a fence isn't an access")
}

fn Report.add_access(self, id: Id, edit out: List<u8>) {
  event = @trace.events[id]
  out.extend("line ")
  out.extend_number(@line_of(id), 10)
  out.extend(": ")
  out.extend(@trace.cores.spellings[event.core])
  match @kind_of(id) {
    :load => out.extend(" load ")
    :store => out.extend(" store ")
    :atomic => out.extend(" atomic ")
  }

  out.extend(@trace.addresses.spellings[event.address])
  out.push(' ')
  if @kind_of(id) is :atomic { out.extend("{@trace.returned(id)} ") }
  out.extend(@trace.mentions[id].text())
  out.push('\n')
}

// Words the first pair that an edge's two accesses make, of those that its rule keeps.
fn Report.kept_pair(self, edge: Edge, kept: Pairs) -> Text {
  (first, second) = (@kind_of(edge.from), @kind_of(edge.to))
  pair = Pair.all.first_where(
    made => first.has(made.earlier)
      and second.has(made.later)
      and kept.has(made.earlier, made.later)
  ) else panic("the rule keeps some pair")
  "a {pair.earlier.name} before a later {pair.later.name}"
}

// The rule's name, and then what it says about these two.
fn Report.citation(self, edge: Edge) -> Text {
  address = @trace.addresses.spellings[@address_of(edge.from)]
  (first, second) = (@trace.mentions[edge.from], @trace.mentions[edge.to])
  match edge.rule {
    :program_order => "program order: the model keeps {@kept_pair(edge, @model.keeps)}"
    :fence(fence) => {
      :fence(pairs) = @trace.events[fence].action else panic("the rule cites a fence")
      "fence on line {@line_of(fence)}: it keeps {@kept_pair(edge, pairs)}"
    }
    :same_address => {
      pairs = Pairs.of(
        Pair.all.filter(pair => @model.keeps_at_one_address(pair.earlier.kind(), pair.later.kind()))
      )
      "same address: the model keeps {@kept_pair(edge, pairs)} at one address"
    }
    :own_store =>
      "own store: a core sees its earlier stores, but that load returned the older {second}"
    :write_order => "write order: {address} gets {first} before {second}"
    :reads_from => "reads from: that load returned this store's value"
    :atomicity => {
      step = "{address} went from {@trace.returned(edge.from)} to {first} in one step"
      "atomicity: {step}, with no room for that store of {second}"
    }
    :overwritten => "overwritten: {address} held {first} only before that store of {second}"
  }
}
