import ./samples { read }

test "each kind of line is read" {
  trace = read("""
    # A comment, and then a blank line.

    init 0x10 7
    c0 store 16 0xFF  # The same address.
    \t1   load flag 0#
    c0 fence
    0x1 fence store-load
    order 16 255 3
    order 16 4
    """)
  expect trace.events == [
    Event { action: :access(:store), core: 0, address: 0 },
    Event { action: :access(:load), core: 1, address: 1 },
    Event { action: :fence(model.all_pairs), core: 0 },
    Event { action: :fence(Pairs.of([:store_load])), core: 1 },
  ]
  expect trace.mentions.map(mention => "{mention.line}:{mention}")
    == ["4:0xff", "5:0", "6:0", "7:0"]
  expect trace.histories[0].initial == Mention { line: 3, value: 7 }
  expect trace.histories[0].order.map(mention => mention.value) == [255, 3, 4]
  expect trace.histories[1] == History {}
}

fn complaint(text: Str) -> Text {
  _ = read(text) catch e { return "{e.line}: {e.message}" }
  "accepted"
}

test complaint {
  ""                              => "accepted"
  ";c0"                           => "2: expected load, store, atomic or fence, but the line ends"
  "c0 swap x 1"                   => `1: expected load, store, atomic or fence, but found "swap"`
  "0: load x 1"                   => `1: expected a core, init or order, but found "0:"`
  "c0 load"                       => "1: expected an address, but the line ends"
  "c0 load 1f 0"                  => `1: expected an address, but found "1f"`
  "c0 load x # 1"                 => "1: expected a value, but the line ends"
  "c0 store x -1"                 => `1: expected an unsigned 64-bit value, but found "-1"`
  "c0 store x 1 2"                => `1: expected the end of the line, but found "2"`
  "c0 atomic x 1"                 => "1: expected a value, but the line ends"
  "c0 atomic x y 1"               => `1: expected an unsigned 64-bit value, but found "y"`
  "c0 atomic x 1 2 3"             => `1: expected the end of the line, but found "3"`
  "c0 fence full"                 => `1: expected pairs such as load-load,store-load, but found "full"`
  "c0 fence load-load store-load" => `1: expected the end of the line, but found "store-load"`
  "init x 1 2"                    => `1: expected the end of the line, but found "2"`
  "init x 1; init x 1"            => "2: line 1 already gave the initial contents of x"
  "c0 load x #\r1"                => "1: a carriage return in a comment is followed by text that isn't a comment"
  "order x"                       => "1: expected a value, but the line ends"
  "order x 1 y"                   => `1: expected an unsigned 64-bit value, but found "y"`
}

test "a complaint shows only the start of a long word" {
  expect complaint("c0 {"a".repeat(41)}").ends_with("\"{"a".repeat(40)}...\"")
}

test "the billionth line is the last" {
  var trace = Trace { line_count: 999_999_999 }
  trace.add_line("c0 load x 0")
  expect trace.add_line("c0 load x 0") fails Mistake { line: 1_000_000_001, .. }
}
