// Helpers for the other tests.
import random
import ./input { BlockBytes, Input }
import ./lines { Lines, Passage }
import ./model { Event, Model }
import ./trace { Trace }
import ./versions

// Reads a trace whose lines are separated by semicolons or line breaks.
pub fn read(text: Str) -> Trace {
  var trace = Trace {}
  for line in text.replace(";", "\n").lines() { trace.add_line(line) }
  trace
}

pub fn text_of<T: Shown>(lines: [T], ending: Str = "\n") -> Text {
  lines.map(line => "{line}{ending}").join("")
}

pub fn events_of(text: Str) -> List<Event> {
  var trace = read(text)
  unwritten = versions.assign(edit trace)
  expect unwritten.is_empty()
  trace.events
}

pub fn model_of(name: Str, forwards: Bool = true) -> Model {
  Model { keeps: model.parse_keeps(name) else panic("no such model"), forwards }
}

// The text is kept, as a pipe's would be.
pub fn input_of(text: Str, block_bytes: BlockBytes = 64) -> Input {
  Input.of_kept(:pipe, text, block_bytes)
}

// The margins have line breaks and digits, which mustn't be taken for the passage's own.
pub fn passage_of(text: Str) -> Passage {
  before = "1\n".repeat(lines.margin_before / 2)
  after = "1\n".repeat(lines.margin_after / 2)
  Passage { bytes: concat([before, text, after]), start: before.size, end: before.size + text.size }
}

// Lines are separated by semicolons.
pub fn scanned(text: Str) -> Lines {
  Lines.scan(passage_of(text.replace(";", "\n") + "\n")) else panic("it takes these lines")
}

pub fn any_model(edit rng: random.Rng) -> Model {
  if rng.chance(0.5) {
    return model_of(if rng.chance(0.5) { "queued" } else { "banked" })
  }

  Model { keeps: model.Pairs.of_bits(u8(rng.below(16))), forwards: rng.chance(0.8) }
}
