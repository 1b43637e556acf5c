// Remembers 40 bits of the fingerprint of each value that's written, in four bytes. That shows that
// nearly all of the values are unique, and says which blocks of the trace to read again for the
// rest, or for one that a load returned out of turn.
import cores
import ./buffers

// Its top eight bits choose a bucket, and the rest are the tag that's kept there.
pub type Print = Int where 0 <= it < 1 << 40

const bucket_count = 256

pub inline fn print_of(address: u64, value: u64) -> Print {
  Print(buffers.fingerprint(address, value) >> 24)
}

// The writes of one block, sorted by bucket.
pub type Writes { starts: [u16; bucket_count + 1], tags: List<u32> }

pub fn Writes.of(fingerprints: [u64]) -> Writes {
  require fingerprints.size <= u16.max_value()

  var starts = [u16(0); bucket_count + 1]
  for hash in fingerprints { starts[hash >> 56] += 1 }
  for bucket in 1..=bucket_count { starts[bucket] += starts[bucket - 1] }

  // Each start is now its bucket's end, and moves back as the bucket is filled.
  var tags = List.filled(fingerprints.size, u32(0))
  for hash in fingerprints {
    starts[hash >> 56] -= 1
    tags[starts[hash >> 56]] = u32.wrap(hash >> 24)
  }

  Writes { starts, tags }
}

fn Writes.bucket(self, bucket: Size) -> [u32] { @tags[@starts[bucket]..@starts[bucket + 1]] }

// Returns, in order, the blocks that have any of these prints.
pub fn blocks_with(blocks: [Writes], prints: Set<Print>) -> List<Size> {
  buckets = Set.of(prints.map(print => Size(print >> 32)))
  List
    .filled_by(blocks.size, number => Size(number))
    .filter(
      number => buckets.any(
        bucket => blocks[number].bucket(bucket).any(tag => prints.has(Print((bucket << 32) + tag)))
      )
    )
}

pub data Suspects {
  prints: Set<Print> = Set(),
  blocks: List<Size> = [],  // In order, those that have any of the prints.
}

// A job has several buckets, since they're side by side in each block.
const job_buckets = 8

// Finds the prints that are repeated or wanted.
pub fn suspects(blocks: [Writes], wanted: [Print]) -> Suspects {
  firsts = List.filled_by(bucket_count / job_buckets, job => Size(job * job_buckets))

  // A `cores.map` of pure work would make every loop in the program poll for a time limit.
  var all = cores.fold(
    firsts,
    :any_order,
    Suspects {},
    first => suspects_from(first, blocks, wanted),
    (edit found, take more) => {
      found.prints.add_all(more.prints)
      found.blocks.extend(more.blocks)
    },
  )

  all.blocks.sort()
  all.blocks.dedup()
  all
}

fn suspects_from(first: Size, blocks: [Writes], wanted: [Print]) -> Suspects {
  var gathered = List.filled(job_buckets, List<u32>())
  for number, block in blocks {
    if blocks.get(number + 16) is some(later) { later.starts.prefetch(first) }
    if blocks.get(number + 8) is some(later) {
      for at in later.starts[first]..later.starts[first + job_buckets] by 16 {
        later.tags.prefetch(at)
      }
    }

    for k, edit tags in gathered { tags.extend(block.bucket(first + k)) }
  }

  var found = Suspects {}
  for k, all_tags in gathered {
    bucket = first + k
    var tags = repeated(all_tags)
    for print in wanted {
      if print >> 32 == bucket { tags.add(u32.wrap(print)) }
    }

    if tags.is_empty() { continue }
    for tag in tags { found.prints.add(Print((bucket << 32) + tag)) }
    for number, block in blocks {
      if block.bucket(bucket).any(tag => tags.has(tag)) { found.blocks.push(number) }
    }
  }

  found
}

// Few tags share a bit of a sparse bitmap, and only those need a closer look.
simd fn repeated(tags: [u32]) -> Set<u32> {
  shift = max(32 - (64 * tags.size + 64).bit_width(), 0)
  var seen = List.filled(1 << (26 - shift), u64(0)), shared_bits = List<u32>()
  for tag in tags {
    bit = tag >> shift
    if has_bit(seen, bit) { shared_bits.push(bit) }
    seen[bit / 64] |= 1 << (bit % 64)
  }

  seen.fill(0)
  for bit in shared_bits { seen[bit / 64] |= 1 << (bit % 64) }
  var met = Set<u32>(), twice = Set<u32>()
  for tag in tags {
    if not has_bit(seen, tag >> shift) { continue }
    if met.has(tag) { twice.add(tag) } else { met.add(tag) }
  }

  twice
}

inline fn has_bit(words: [u64], bit: u32) -> Bool { (words[bit / 64] >> (bit % 64)) & 1 == 1 }
