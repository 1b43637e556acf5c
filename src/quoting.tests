import ./excerpt
import ./replay { Replay }
import ./report { Report }
import ./samples { input_of, model_of }

const busy = "z load 7 0\n".repeat(20)

// The value that `b` loads last was written long before the cycle.
const text = """
  init 9 5
  z store 8 3
  order 8 3
  {busy}a store 8 1
  a fence store-store
  a store 9 1
  order 9 1
  b load 9 1
  b fence
  b load 8 3
  order 8 1

  """

// Cuts an excerpt from one text, and checks its cycle against another.
fn holds(cut_from: Str, whole: Str) -> Bool {
  model = model_of("loose")
  source = input_of(cut_from)
  found = Report.of_excerpt(excerpt.around_doubts(source, Replay.new(model).finish(source)), model)
  :judged(:broken(edges)) = found.finding else panic("the excerpt has a cycle")
  input = input_of(whole)
  holds_in_whole(edges, found.trace, input, Replay.new(model).finish(input), model)
}

test "a cycle holds whether its oldest value was stored, given by an init or left as 0" {
  start = each("z store 8 3\norder 8 3", "init 8 3")
  stored = text.replace("z store 8 3\norder 8 3", start)
  expect holds(stored, stored)

  zero = text.replace("z store 8 3\norder 8 3\n", "").replace("load 8 3", "load 8 0")
  expect holds(zero, zero)
}

test "an excerpt that misquotes its trace is caught" {
  (right, wrong) = each(
    ("b load 8 3", "b load 8 1"),
    ("b load 8 3", "c load 8 3"),
    ("b fence\n", "c fence\n"),
    ("b fence\n", "b fence store-load\n"),
    ("init 9 5\n", "\ninit 9 5\n"),
  )
  expect not holds(text, text.replace(right, wrong))
}

test "an excerpt whose versions aren't in the whole trace's order is caught" {
  later = text.replace("z store 8 3\norder 8 3", "z store 8 3\n") + "order 8 3\n"
  expect not holds(text, later)
}

test "an excerpt that misquotes what an atomic returned is caught" {
  lost = "a store 8 1\norder 8 1\na store 8 2\norder 8 2\nb atomic 8 1 3\norder 8 3\n"
  expect holds(lost, lost)
  expect not holds(lost, lost.replace("atomic 8 1", "atomic 8 0"))
}

test "an excerpt that cites a line past the trace's end is caught" {
  expect not holds(text, each("", "init 9 5\n"))
}
