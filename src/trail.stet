// Tells places apart where the bytes just before them don't. In a column of a few values, every
// landmark keeps recurring by chance, so the latest one like it is nearby and gives a short copy.
// But a long series of landmarks, with the gaps between them, seldom recurs outside a real repeat.
import splitmix
import ./landmarks { Landmark }

// One series in this many is worth a place in the index.
const spacing = 16

// The hash shifts by a bit for each landmark, so it forgets all but the last 64.
pub type Trail { hash: u64 = 0, end: Size = 0 }

pub fn Trail.new() -> Trail { Trail {} }

// Adds the next landmark. If the series that ends with it is chosen, this returns a landmark for
// the whole series, at the same place.
pub fn Trail.visit(edit self, landmark: Landmark) -> Landmark? {
  @hash = (@hash <<% 1) +% splitmix.mix(landmark.key +% u64(landmark.end - @end))
  @end = landmark.end
  if @hash > u64.max_value() / spacing { return none }

  Landmark { end: landmark.end, key: splitmix.mix(@hash) }
}
