import ./replay { Place }
import ./samples { passage_of }

test "a line is worded with its number and its value's own digits, however it was spaced" {
  skipped = each(0, 7, 96, 996, 9996, 19_996, 99_996, 999_999_994)
  passage = passage_of("""
    core_12 store 0xFEDCBA9876543210 0x1
    core_12 store 0xFEDCBA9876543210 0xFFFFFFFFFFFFFFFF
    core_12 store 0xFEDCBA9876543210 0x00A0
    core_12 store 0xFEDCBA9876543210 0x00
    \tc1  load 0x8 0X0B # A comment.
    c1 load 0x8 007\r
    c1 atomic 0x8 0x0B 012

    """)
  lines = Lines.scan_after_blank(passage)
  expect worded([4, 1, 3, 2, 6, 5, 7], lines, passage.bytes, skipped).utf8_lossy() == """
    line {skipped + 4}: core_12 store 0xFEDCBA9876543210 0x0
    line {skipped + 1}: core_12 store 0xFEDCBA9876543210 0x1
    line {skipped + 3}: core_12 store 0xFEDCBA9876543210 0xa0
    line {skipped + 2}: core_12 store 0xFEDCBA9876543210 0xffffffffffffffff
    line {skipped + 6}: c1 load 0x8 7
    line {skipped + 5}: c1 load 0x8 0xb
    line {skipped + 7}: c1 atomic 0x8 0xb 12

    """
}

fn mark(oldest: Size, start: Size, settled: Size) -> Mark {
  Mark { oldest: Place { offset: oldest }, start: Place { offset: start }, settled }
}

test "the blocks that one store stays buffered across are one piece" {
  marks = [
    mark(0, 0, 0),
    mark(5, 10, 45),
    mark(5, 20, 45),
    mark(5, 30, 45),
    mark(5, 40, 45),
    mark(48, 50, 52),
    mark(60, 60, 60),
  ]
  expect plan(marks, 60).map(piece => piece.after.start.offset) == [10, 50, 60]
}

test "a store that stays buffered across a large trace leaves it to the graph" {
  size = 1 << 28
  marks = [mark(0, 0, 0), mark(0, 1 << 18, size), mark(size, size, size)]
  expect plan(marks, size) fails Unsuited {}
}
