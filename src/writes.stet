// Remembers 40 bits of the fingerprint of each value that's written, in four bytes. That shows that
// nearly all of the values are unique, and says which blocks of the trace to read again for the
// rest, or for one that a load returned out of turn.
import parallel
import ./buffers

// Its top eight bits choose a bucket, and the rest are the tag that's kept there.
pub type Print = Int where 0 <= it < 1 << 40

const bucket_count = 256

pub inline fn print_of(address: u64, value: u64) -> Print {
  Print(buffers.fingerprint(address, value) >> 24)
}

// The writes of one block, sorted by bucket.
pub type Writes { starts: [u16; bucket_count + 1], tags: List<u32> }

pub fn Writes.of(fingerprints: [u64]) -> Writes {
  require fingerprints.size <= u16.max_value()

  var starts = [u16(0); bucket_count + 1]
  for hash in fingerprints { starts[hash >> 56] += 1 }
  for bucket in 1..=bucket_count { starts[bucket] += starts[bucket - 1] }

  // Each start is now its bucket's end, and moves back as the bucket is filled.
  var tags = List.filled(fingerprints.size, u32(0))
  for hash in fingerprints {
    starts[hash >> 56] -= 1
    tags[starts[hash >> 56]] = u32.wrap(hash >> 24)
  }

  Writes { starts, tags }
}

fn Writes.bucket(self, bucket: Size) -> [u32] { @tags[@starts[bucket]..@starts[bucket + 1]] }

pub data Suspects {
  prints: Set<Print> = Set(),
  blocks: List<Size> = [],  // In order, those that have any of the prints.
}

// Finds the prints that are repeated or wanted.
pub fn suspects(blocks: [Writes], wanted: [Print]) -> Suspects {
  var found = parallel.filled_by(bucket_count, bucket => repeated_tags(blocks, Size(bucket)))
  for print in wanted { found[print >> 32].add(u32.wrap(print)) }

  var suspects = Suspects {}
  for bucket, tags in found {
    if tags.is_empty() { continue }
    for tag in tags { suspects.prints.add(Print((bucket << 32) + tag)) }
    for number, block in blocks {
      if block.bucket(bucket).any(tag => tags.has(tag)) { suspects.blocks.push(number) }
    }
  }

  suspects.blocks.sort()
  suspects.blocks.dedup()
  suspects
}

fn repeated_tags(blocks: [Writes], bucket: Size) -> Set<u32> {
  var tags = List<u32>()
  for number, block in blocks {
    if blocks.get(number + 8) is some(later) { later.tags.prefetch(later.starts[bucket]) }
    tags.extend(block.bucket(bucket))
  }

  // Few tags share a bit of a sparse bitmap, and only those need a closer look.
  bits = min((64 * tags.size).bit_width() + 1, 32)
  var seen = List.filled((1 << bits).ceil_div(64), u64(0)), shared_bits = List<Int>()
  for tag in tags {
    bit = Int(tag) >> (32 - bits)
    if seen[bit / 64] & (1 << (bit % 64)) != 0 { shared_bits.push(bit) }
    seen[bit / 64] |= 1 << (bit % 64)
  }

  seen.fill(0)
  for bit in shared_bits { seen[bit / 64] |= 1 << (bit % 64) }
  var met = Set<u32>(), repeated = Set<u32>()
  for tag in tags {
    bit = Int(tag) >> (32 - bits)
    if seen[bit / 64] & (1 << (bit % 64)) == 0 { continue }
    if met.has(tag) { repeated.add(tag) } else { met.add(tag) }
  }

  repeated
}
