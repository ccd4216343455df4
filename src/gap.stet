// The bytes between two landmarks, less those that the second one's key stands for. A gap may be of
// any size, so it's hashed in parts as it goes by.
import crc
import ./input { Block }
import ./landmarks { context_size }

pub type Gap { pub readonly hash: u32 = 0, hashed_to: Size }

pub fn Gap.new(start: Size) -> Gap { Gap { hashed_to: start } }

// Hashes what's left of the gap, supposing that the next landmark ends at `at` or later. The block
// has to start at least a context before the furthest place that the gap was started or extended
// at.
pub fn Gap.extend_to(edit self, block: Block, at: Size) {
  if at - context_size > @hashed_to {
    @hash = crc.crc32c(@hash, block.part(@hashed_to, at - context_size))
    @hashed_to = at - context_size
  }
}
