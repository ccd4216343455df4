// Tells places apart where the bytes just before them don't. In a column of a few values, every
// landmark keeps recurring by chance, so the latest one like it is nearby and gives a short copy.
// In records with a fixed heading, all the landmarks may be in that. But a long series of
// landmarks, with all the bytes between them, seldom recurs outside a real repeat.
import splitmix
import ./gap { Gap }
import ./input { Block }
import ./landmarks { Landmark }
import ./stripes { Stripe }

// One series in this many is worth a place in the index.
const spacing = 16

pub type Trail {
  hash: u64 = 0,          // shifts by a bit for each landmark, so it forgets all but the last 64
  end: Size = 0,          // of the last landmark
  gap: Gap = Gap.new(0),  // after the last landmark
}

pub fn Trail.new() -> Trail { Trail {} }

// Goes through the next stripe, which is in the block. For each of its landmarks, this returns one
// for the whole series that ends there, if that series is chosen.
pub fn Trail.follow(edit self, block: Block, stripe: Stripe) -> List<Landmark?> {
  var chosen = List<Landmark?>()
  chosen.reserve(stripe.landmarks.size)
  for i, landmark in stripe.landmarks {
    // The search has done this already, except for a gap that began before the stripe.
    @gap.extend_to(block, landmark.end)
    chosen.push(@visit(landmark, @gap.hash))
    @gap = stripe.gaps[i]
  }

  // The block may be gone by the time that the next landmark comes.
  @gap.extend_to(block, stripe.end)
  chosen
}

// Adds the next landmark, given the hash of the gap before it.
fn Trail.visit(edit self, landmark: Landmark, gap_hash: u32) -> Landmark? {
  @hash =
    (@hash <<% 1) +% splitmix.mix(landmark.key +% (u64(gap_hash) << 32) +% u64(landmark.end - @end))
  @end = landmark.end
  if @hash > u64.max_value() / spacing { return none }

  Landmark { end: landmark.end, key: splitmix.mix(@hash) }
}
