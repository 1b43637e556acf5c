import ./samples

fn outcome(text: Str) -> Text {
  var trace = samples.read(text)
  unwritten = assign(edit trace) catch e { return "{e.line}: {e.message}" }
  if unwritten.is_empty() {
    "{trace.events.map(event => event.version)}"
  } else {
    "unwritten {unwritten}"
  }
}

test "a version is a value's place in its address's order" {
  expect outcome("") == "[]"
  expect outcome("a load x 5; a store x 5; b store x 9; b load x 0; order x 9; order x 5")
    == "[2, 2, 1, 0]"
  expect outcome("a load x 5; a fence; b store x 5; b store y 5") == "[1, 0, 1, 1]"
  expect outcome("a load x 7; a store x 0; a load x 0; init x 7") == "[0, 1, 1]"
}

test "every load of a value that nobody wrote to its address is found" {
  expect outcome("a load x 1") == "unwritten [0]"
  expect outcome("init x 1; a load x 0") == "unwritten [0]"
  expect outcome("a store x 1; a load y 1; a load x 1; b load x 2") == "unwritten [1, 3]"
  expect outcome("a store x 1; a load x 0x100000001") == "unwritten [1]"
}

test "an atomic has a version for each of its values, and may return one that nobody wrote" {
  events = samples.events_of("a atomic x 9 5; b atomic x 0 9; a atomic y 3 3; order x 9 5")
  expect events.map(event => (event.old_version, event.version)) == [(1, 2), (0, 1), (1, 1)]
  expect outcome("a atomic x 1 2; a load x 2; init y 1; a atomic y 0 2") == "unwritten [0, 2]"
}

test outcome {
  "a store x 1; a atomic x 1 2"                   => "2: no order line places this store of 2 to x"
  "a store x 1; a atomic x 1 1"                   => "2: line 1 already stores 1 to x"
  "a atomic x 0 0"                                => "1: x starts as 0, so a store has to have another value"
  "a store x 1; a store x 2"                      => "2: no order line places this store of 2 to x"
  "a store x 1; a store x 2; order x 2"           => "1: no order line places this store of 1 to x"
  "a store x 1; b store x 0x1"                    => "2: line 1 already stores 0x1 to x"
  "a store x 1; b store x 1; order x 1"           => "2: line 1 already stores 1 to x"
  "a store x 1; order x 1 1"                      => "2: the order of x lists 1 twice"
  "a store x 1; a load x 2; order x 1 2"          => "3: the order of x lists 2, but nothing stores it there"
  "a store x 0"                                   => "1: x starts as 0, so a store has to have another value"
  "init x 4; a store x 1; a store x 4; order x 1" => "3: x starts as 4, so a store has to have another value"
  "a store x 1; order x 0 1"                      => "2: x starts as 0, so a store has to have another value"
}
