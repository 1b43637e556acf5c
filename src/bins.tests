import ./buffers { Drains }
import ./samples { scanned }

fn bins_of(text: Str, key: Key) -> Bins {
  lines = scanned(text)
  Bins.new(lines, Drains.new(lines).times, key, 1)
}

test "once a store has waited long, drained or not, no two keys share a bin" {
  start = "a store 8 1; a load 9 0; b load 9 0; a load 8 1"
  ending = each("; order 8 1", "")
  expect bins_of("{start}{";".repeat(max_hashed_wait - 4)}{ending}", :address).count == 2

  long = "{start}{";".repeat(max_hashed_wait - 3)}{ending}"
  expect bins_of(long, :address).of_row[..5] == [0, 1, 1, 0, 2]
  expect bins_of(long, :core_and_address).of_row[..5] == [0, 1, 2, 0, 3]
}
