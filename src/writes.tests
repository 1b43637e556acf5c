fn writes_of(values: [Int]) -> Writes {
  Writes.of(values.map(value => buffers.fingerprint(8, u64(value))))
}

test "the suspects are the values that are repeated or wanted, and their blocks" (
  blocks: List<List<u8>>,
  wanted: List<u8>,
) {
  all = blocks.flatten()
  expected = all.filter(value => all.count(other => other == value) > 1) + wanted
  found = suspects(
    blocks.map(values => writes_of(values.map(value => Int(value)))),
    wanted.map(value => print_of(8, value)),
  )
  expect found.prints == Set.of(expected.map(value => print_of(8, value)))
  expect found.blocks
    == List.filled_by(blocks.size, i => i).filter(i => blocks[i].any(value => expected.has(value)))
  expect blocks_with(blocks.map(values => writes_of(values.map(value => Int(value)))), found.prints)
    == found.blocks
}

test "one repeat is found among many values" {
  blocks = List.filled_by(20, block => writes_of(List.filled_by(1000, i => 1000 * block + i)))
  expect suspects(blocks, []) == Suspects {}
  expect suspects(blocks + [writes_of([12_345])], []).blocks == [12, 20]
}
