import random
import ./samples { scanned }

// Blocks are separated by slashes. Returns the last one's rows.
fn Memory.misread(edit self, blocks: Str) -> List<Row>? {
  var rows = List<Row>()
  for text in blocks.split('/') {
    lines = scanned(text)
    loads = try @replay(try Traffic.of(lines, []))
    for load in loads {
      expect (load.address, load.value)
        == (lines.addresses[load.row], lines.row(load.row).returned())
    }

    rows = loads.map(load => load.row)
  }

  rows
}

fn misread(blocks: Str) -> List<Row>? {
  var memory = Memory.new()
  memory.misread(blocks)
}

test misread {
  "a load 8 0; a store 8 1; b load 8 0; order 8 1; b load 8 1" => []
  "a load 8 1; order 8 1; a load 8 0; a load 9 1"              => [0, 2, 3]
  "# First.; init 0 5; a load 0 5; a fence; a load 0 0"        => [4]
  "a load 8 0; a load 8 5; init 8 5"                           => [0]
  "a atomic 8 0 1; order 8 1; b atomic 8 1 2; order 8 2"       => []
  "a atomic 8 0 1 / order 8 1; b atomic 8 0 2; order 8 2"      => [1]
  "a atomic 8 1 1; order 8 1"                                  => [0]
  "a load 8 0 / init 8 5"                                      => none
  "init 8 5; init 8 5"                                         => none
  "a load 0xa5c3000000000000 0"                                => none
}

test "it agrees with a Map as it grows" (seed: u32) {
  var rng = random.new(seed), memory = Memory.new(), held = Map<Int, Int>()
  for _ in 0..3 {
    var text = List<Text>(), expected = List<Row>()
    for row in 0..300 {
      (address, value) = (rng.below(200) << rng.below(40), rng.below(3))
      if rng.chance(0.5) {
        text.push("order {address} {value}")
        held[address] = value
      } else {
        text.push("a load {address} {value}")
        if value != (held.get(address) else 0) { expected.push(Row(row)) }
      }
    }

    expect memory.misread(text.join(";")) == expected
  }
}

test "it gives up on addresses that all want one slot" {
  addresses = List.filled_by(300, i => address_of(u64(i + 1)))
  expect misread(addresses.map(address => "a load {address} 0").join(";")) is none
}
