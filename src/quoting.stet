// Checks an excerpt's cycle against the whole trace before it's printed. The lines that it rests on
// are read again by their numbers, so neither the excerpt's windows nor its versions are trusted.
import cores
import ./cycle { Edge }
import ./input { Input }
import ./lines { Line }
import ./model { Id, Model }
import ./names { Names }
import ./quotes { Quote, Quotes }
import ./replay { Replayed }
import ./trace { Trace }
import ./transcript { Version, VersionsByValue, initial }
import ./writes

pub fn holds_in_whole(
  edges: [Edge],
  excerpt: Trace,
  input: Input,
  replayed: Replayed,
  model: Model,
) -> Bool {
  claim if succeeds and result { quotes.bear_out returned true }

  var ids = edges.map(edge => edge.from)
  for edge in edges {
    if edge.rule is :fence(id) { ids.push(id) }
  }

  numbers = ids.map(id => number_of(id, excerpt))
  line_count = replayed.marks[replayed.marks.size - 1].start.line
  if numbers.any(number => number >= line_count) { return false }

  var core_names = Names.new()
  cited = lines_at(numbers, input, replayed, edit core_names)
  versions = versions_of(cited.values(), input, replayed)
  var quoted = Quotes()
  for id in ids {
    line = cited[number_of(id, excerpt)]
    if not is_shown_as(line, core_names, id, excerpt) { return false }
    quoted[number_of(id, excerpt)] = quote_of(line, versions) else return false
  }

  quotes.bear_out(edges.map(edge => by_line(edge, excerpt)), quoted, model)
}

// Returns none if an access has a value other than 0 that no line gives.
fn quote_of(line: Line, versions: VersionsByValue) -> Quote? {
  if line.kind() is none { return Quote { line } }
  Quote {
    line,
    stored: try version_of(line.address, line.value, versions),
    loaded: try version_of(line.address, line.returned(), versions),
  }
}

fn version_of(address: u64, value: u64, versions: VersionsByValue) -> Version? {
  if versions.get((address, value)) is some(version) { return version }
  if value == 0 { initial } else { none }
}

// Here lines count from 0.
fn number_of(id: Id, excerpt: Trace) -> Id { excerpt.mentions[id].line - 1 }

fn by_line(edge: Edge, excerpt: Trace) -> Edge {
  Edge {
    from: number_of(edge.from, excerpt),
    to: number_of(edge.to, excerpt),
    rule: if edge.rule is :fence(id) { :fence(number_of(id, excerpt)) } else { edge.rule },
  }
}

// Whether what would be printed for an event is what its line says.
fn is_shown_as(line: Line, core_names: Names, id: Id, excerpt: Trace) -> Bool {
  event = excerpt.events[id]
  if event.kind() != line.kind() { return false }
  line.kind() is none
    or (excerpt.cores.spellings[event.core] == core_names.spellings[line.core - 1]
      and names.parse_number(excerpt.addresses.spellings[event.address]) == line.address
      and excerpt.mentions[id].value == line.value
      and excerpt.returned(id).value == line.returned())
}

data Cited { number: Id, line: Line, core: Text? }

fn lines_at(
  numbers: [Id],
  input: Input,
  replayed: Replayed,
  edit core_names: Names,
) -> Map<Id, Line> {
  marks = replayed.marks[..]
  groups = numbers.group_by(number => replay.block_of(number, marks)).entry_list()
  found = cores.map(groups, group => {
    block = replayed.scan_block(group.key, input)
    group.value.map(number => {
      line = block.row(number - marks[group.key].start.line)
      Cited { number, line, core: block.core_names.spellings.get(Int(line.core) - 1) }
    })
  })

  // Each block has numbered the cores in its own way.
  var by_number = Map<Id, Line>()
  for cited in found.flatten() {
    core = if cited.core is some(name) { lines.number_core(edit core_names, name) } else { 0 }
    by_number[cited.number] = Line {
      ..cited.line,
      core: core else panic("a replay took this core"),
    }
  }

  by_number
}

// Finds the versions of the accesses' values, by address and value, for those that a line gives.
fn versions_of(cited: [Line], input: Input, replayed: Replayed) -> VersionsByValue {
  prints = Set.of(
    cited.flat_map(
      line => [line.value, line.returned()].map(value => writes.print_of(line.address, value))
    )
  )
  found = replayed.writes_among(writes.blocks_with(replayed.writes, prints), prints, input)
  Map.of(found, write => ((write.address, write.value), write.version))
}
