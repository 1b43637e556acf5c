import ./samples { scanned }

fn is_kept(order: List<Row>) -> Bool {
  keeps_strands(
    order,
    scanned("a store 8 1; a fence; b store 8 2; order 8 1; order 8 2; order 9 1"),
  )
}

test is_kept {
  [0, 1, 2, 3, 4, 5]    => true
  [5, 3, 2, 4, 0, 1]    => true
  [1, 0, 2, 3, 4, 5]    => false
  [0, 1, 2, 4, 3, 5]    => false
  [0, 1, 2, 3, 4]       => false
  [0, 1, 2, 3, 4, 4]    => false
  [0, 1, 2, 3, 4, 6]    => false
  [0, 1, 2, 3, 4, 5, 5] => false
}
