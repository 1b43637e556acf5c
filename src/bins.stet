// Puts each of some lines in a bin by its key, for the tables that chain an access to earlier ones.
//
// A hash is quickest, but a chain then has other keys' rows too. A search passes over those for as
// far back as a store has waited. So if any waits long, each key gets a bin of its own.
import cpu/simd512
import ./buffers { Row }
import ./lines { Line, Lines }

pub type Key = address | core_and_address

// With waits of this many rows, the unluckiest replay takes about as long as the whole graph.
const max_hashed_wait = 4096

pub type Bins { pub readonly of_row: List<u32>, pub readonly count: Size }
  claim every bin in @of_row { bin < @count }

inline fn Key.of(self, core: u16, address: u64) -> (u16, u64) {
  (if self is :address { 0 } else { core }, address)
}

// Whether each line has a bin, and those with one key have the same.
pub spec fn Bins.are_of(self, lines: [Line], key: Key) -> Bool {
  @of_row.size == lines.size and every a, first in lines {
    every b, second in lines {
      if key.of(first.core, first.address) == key.of(second.core, second.address) {
        @of_row[a] == @of_row[b]
      }
    }
  }
}

pub type HashBits = Int where 1 <= it <= 30

// `times` has when each row takes effect.
pub fn Bins.new(lines: Lines, times: [Row], key: Key, bits: HashBits) -> Bins {
  claim result.are_of(lines.all(), key)

  if longest_wait(times) > max_hashed_wait { exact(lines, key) } else { hashed(lines, key, bits) }
}

// A store that's pending waits until the last row.
simd fn longest_wait(times: [Row]) -> Row {
  require times.size < buffers.pending

  simd512.enable()
  var longest: Row = 0
  for row, time in times {
    longest = max(longest, min(time, Row(times.size)).saturating_sub(Row(row)))
  }

  longest
}

inline fn hash_of(key: (u16, u64), bits: HashBits) -> u32 {
  u32.wrap(((key.1 ^ (u64(key.0) << 40)) *% 0x9e37_79b9_7f4a_7c15) >> (64 - bits))
}

simd fn hashed(lines: Lines, key: Key, bits: HashBits) -> Bins {
  claim result.are_of(lines.all(), key)

  simd512.enable()
  size = lines.size()
  (cores, addresses) = (lines.cores[..size], lines.addresses[..size])
  of_row = List.filled_by(size, row => hash_of(key.of(cores[row], addresses[row]), bits))
  Bins { of_row, count: 1 << bits }
}

fn exact(lines: Lines, key: Key) -> Bins {
  claim result.are_of(lines.all(), key)

  var by_key = Map<(u16, u64), u32>(), of_row = List<u32>()
  for row in 0..lines.size() {
    invariant every _, bin in by_key { bin < by_key.size }
    invariant every at, bin in of_row {
      by_key.get(key.of(lines.all()[at].core, lines.all()[at].address)) == bin
    }

    next = u32(by_key.size)
    of_row.push(by_key.get_or_insert(key.of(lines.cores[row], lines.addresses[row]), next))
  }

  Bins { of_row, count: by_key.size }
}
