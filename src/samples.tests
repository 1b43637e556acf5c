// Helpers for the other tests.
import ./trace { Trace }

// Reads a trace whose lines are separated by semicolons or line breaks.
pub fn read(text: Str) -> Trace {
  var trace = Trace {}
  for line in text.replace(";", "\n").lines() { trace.add_line(line) }
  trace
}
