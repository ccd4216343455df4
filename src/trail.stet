// Tells places apart where the bytes just before them don't. In a column of a few values, every
// landmark keeps recurring by chance, so the latest one like it is nearby and gives a short copy.
// In records with a fixed heading, all the landmarks may be in that. But a long series of
// landmarks, with all the bytes between them, seldom recurs outside a real repeat.
//
// A landmark's gap is the bytes after the one before it, less those that its key stands for.
import crc
import splitmix
import ./input { Block }
import ./landmarks { Landmark, context_size }

// One series in this many is worth a place in the index.
const spacing = 16

pub type Trail {
  hash: u64 = 0,  // shifts by a bit for each landmark, so it forgets all but the last 64
  end: Size = 0,  // of the last landmark

  // The next landmark's gap may be of any size, so it's hashed as it goes by.
  gap_hash: u32 = 0,
  gap_size: Size = 0,
}

pub fn Trail.new() -> Trail { Trail {} }

// Adds the hash of each of these landmarks' gaps but the first. They're in the block, and in order.
pub fn hash_gaps(block: Block, found: [Landmark], edit hashes: List<u32>) {
  for i in 1..found.size {
    start = found[i - 1].end
    hashes.push(crc.crc32c(0, block.part(start, max(found[i].end - context_size, start))))
  }
}

// Returns the hash of the gap that a landmark at `at` would have. The block has to start at least a
// context before the last place that this was asked about.
pub fn Trail.hash_gap_to(edit self, block: Block, at: Size) -> u32 {
  if at - context_size > @end + @gap_size {
    @gap_hash = crc.crc32c(@gap_hash, block.part(@end + @gap_size, at - context_size))
    @gap_size = at - context_size - @end
  }

  @gap_hash
}

// Adds the next landmark. If the series that ends with it is chosen, this returns a landmark for
// the whole series, at the same place.
pub fn Trail.visit(edit self, landmark: Landmark, gap_hash: u32) -> Landmark? {
  @hash =
    (@hash <<% 1) +% splitmix.mix(landmark.key +% (u64(gap_hash) << 32) +% u64(landmark.end - @end))
  (@end, @gap_hash, @gap_size) = (landmark.end, 0, 0)
  if @hash > u64.max_value() / spacing { return none }

  Landmark { end: landmark.end, key: splitmix.mix(@hash) }
}
