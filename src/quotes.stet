// Shows from a few of a trace's lines that a cycle holds in the whole of it. Those are the lines
// that the cycle cites, and the `order` or `init` lines of their values.
import ./cycle { Edge }
import ./lines { Line }
import ./model { Event, Id, Model }
import ./transcript { Versions, initial }

// A line, with the versions of any values that it stored and returned.
pub data Quote { line: Line, stored: Int = initial, loaded: Int = initial }

// The keys are the lines' numbers.
pub type Quotes = Map<Id, Quote>

// Whether a trace has these lines, and has the values' `order` or `init` lines where they say.
pub spec fn has_quotes(lines: [Line], quotes: Quotes) -> Bool {
  every number, quote in quotes {
    lines.get(number) == quote.line
      and (not quote.line.op.stores() or has_version(lines, quote.line, quote.stored))
      and (not quote.line.op.loads() or has_version(lines, quote.line.as_load(), quote.loaded))
  }
}

spec fn has_version(lines: [Line], access: Line, version: Int) -> Bool {
  (address, value) = (access.address, access.value)
  if version == initial {
    value == 0 or any line in lines {
      line.op is :init and line.address == address and line.value == value
    }
  } else {
    transcript.is_version(lines, access, version)
  }
}

// A replay refuses any other trace.
pub spec fn has_unique_values(lines: [Line]) -> Bool {
  every a, drain in lines {
    if drain.op is :drain {
      drain.value != 0 and every b, other in lines {
        if other.op is :drain | :init and a != b {
          other.address != drain.address or other.value != drain.value
        }
      }
    }
  }
}

// Whether each edge's rule applies to two of the lines, and the edges form a cycle.
pub spec fn is_cycle_of(edges: [Edge], lines: [Line], model: Model) -> Bool {
  not transcript.is_valid(lines, model) and every versions: Versions {
    every events: [Event] {
      if transcript.are_versions(versions, lines)
          and transcript.stand_for(events, versions, lines) {
        cycle.is_cycle(edges, events, model)
      }
    }
  }
}

// Here an edge has the numbers of lines.
pub fn bear_out(edges: [Edge], quotes: Quotes, model: Model) -> Bool {
  // The cycle holds in every trace that has these lines, whatever its others are.
  claim every lines: [Line] {
    if result and has_quotes(lines, quotes) and has_unique_values(lines) {
      is_cycle_of(edges, lines, model)
    }
  }

  if not is_borne_out(edges, quotes, model) { return false }
  prove every lines: [Line] {
    if has_quotes(lines, quotes) and has_unique_values(lines) { is_cycle_of(edges, lines, model) }
  } by {
    prove every time: [Int] {
      every versions: Versions { not transcript.is_explained(time, versions, lines, model) }
    } by {
      if transcript.is_explained(time, versions, lines, model) {
        time_rises(edges, edges.size - 1, quotes, time, versions, lines, model)
      }
    }

    prove every versions: Versions {
      every events: [Event] {
        if transcript.are_versions(versions, lines)
            and transcript.stand_for(events, versions, lines) {
          cycle.is_cycle(edges, events, model)
        }
      }
    } by {
      prove every edge in edges { cycle.is_required(edge, events, model) } by {
        rule_is_cited(edge, quotes, events, versions, lines, model)
      }
    }
  }

  true
}

fn is_borne_out(edges: [Edge], quotes: Quotes, model: Model) -> Bool {
  edges.size > 0
    and (edges.all(edge => applies(edge, quotes, model)))
    and (every i in 1..edges.size { edges[i - 1].to == edges[i].from })
    and edges[edges.size - 1].to == edges[0].from
}

// This is `is_required` of cycle.stet, for lines.
fn applies(edge: Edge, quotes: Quotes, model: Model) -> Bool {
  first = quotes.get(edge.from) else return false
  second = quotes.get(edge.to) else return false
  first_kind = first.line.kind() else return false
  second_kind = second.line.kind() else return false
  in_program_order = first.line.core == second.line.core and edge.from < edge.to
  same_address = first.line.address == second.line.address
  is_store_then_load = same_address and first_kind.stores() and second_kind.loads()
  is_then_store = same_address and second_kind.stores() and edge.from != edge.to

  match edge.rule {
    :program_order => in_program_order and model.keeps.orders(first_kind, second_kind)
    :same_address =>
      in_program_order and same_address and model.keeps_at_one_address(first_kind, second_kind)
    :own_store => in_program_order and is_store_then_load and second.loaded < first.stored
    :write_order => is_then_store and first_kind.stores() and first.stored < second.stored
    :reads_from => is_store_then_load and first.stored == second.loaded and not in_program_order
    :atomicity => is_then_store and first_kind is :atomic and first.loaded < second.stored
    :overwritten => is_then_store and first_kind is :load and first.loaded < second.stored
    :fence(number) => in_program_order
      and edge.from < number < edge.to
      and quotes.get(number) is some(fence)
      and fence.line.core == first.line.core
      and fence.line.keeps(first_kind, second_kind)
  }
}

proof fn versions_are_quoted(quotes: Quotes, versions: Versions, lines: [Line]) {
  require has_quotes(lines, quotes),
    has_unique_values(lines),
    transcript.are_versions(versions, lines)
  claim every number, quote in quotes {
    (not quote.line.op.stores() or versions.stored[number] == quote.stored)
      and (not quote.line.op.loads() or versions.loaded[number] == quote.loaded)
  }
}

proof fn rule_is_cited(
  edge: Edge,
  quotes: Quotes,
  events: [Event],
  versions: Versions,
  lines: [Line],
  model: Model,
) {
  require applies(edge, quotes, model), has_quotes(lines, quotes), has_unique_values(lines)
  require transcript.are_versions(versions, lines), transcript.stand_for(events, versions, lines)
  claim cycle.is_required(edge, events, model)
}

proof fn time_rises(
  edges: [Edge],
  last: Int,
  quotes: Quotes,
  time: [Int],
  versions: Versions,
  lines: [Line],
  model: Model,
) {
  require is_borne_out(edges, quotes, model), has_quotes(lines, quotes), has_unique_values(lines)
  require transcript.is_explained(time, versions, lines, model), 0 <= last < edges.size
  claim edges[0].from < time.size
    and edges[last].to < time.size
    and time[edges[0].from] < time[edges[last].to]

  versions_are_quoted(quotes, versions, lines)
  edge = edges[last]
  prove applies(edge, quotes, model)
  if last > 0 {
    time_rises(edges, last - 1, quotes, time, versions, lines, model)
  }
}
