// Searches a block for landmarks and runs. It only reads, so the packer decides what they're worth.
import parallel
import ./gap { Gap }
import ./input { Block }
import ./landmarks { Landmark }

// A block is searched in stripes of this size, and each is checked for a run at its end.
pub const stripe_size = 64 << 10

// What a search found in one stripe.
pub data Stripe {
  start: Size,
  end: Size,
  landmarks: List<Landmark>,
  period: Size?,
  gaps: List<Gap> = [],  // the one after each landmark, as far as it's in the stripe
}

// Searches the block from `start` on, using all cores. Landmarks depend on nothing but the bytes
// just before them, so the stripes are independent.
pub fn search_block(block: Block, start: Size) -> List<Stripe> {
  var stripes = parallel.filled_by((block.end() - start).ceil_div(stripe_size), i => {
    from = start + i * stripe_size
    search_stripe(block, from, min(from + stripe_size, block.end()))
  })

  // If the other cores allocate these, each of them comes to hold more memory.
  for edit stripe in stripes { stripe.gaps.reserve(stripe.landmarks.size) }

  // With the wide search in the same pass, packing any data was about 7% slower.
  stripes.parallel_each((_, edit stripe) => {
    stripe.widen_if_scarce(block)
    stripe.hash_gaps(block)
  })

  stripes
}

fn search_stripe(block: Block, start: Size, end: Size) -> Stripe {
  Stripe {
    start,
    end,
    landmarks: landmarks.find(block.bytes, block.start, start, end),
    period: landmarks.period_at_end(block.bytes[..end - block.start]),
  }
}

fn Stripe.widen_if_scarce(edit self, block: Block) {
  bytes = block.bytes[..@end - block.start]
  size = @end - @start

  // A stripe that's all one run is copied by its period, and isn't worth the slower search.
  if landmarks.are_scarce(@landmarks.size, size) and not ends_in_run(bytes, size, @period) {
    @landmarks = merged(@landmarks, landmarks.find_wide(bytes, block.start, @start, @end))
  }
}

fn Stripe.hash_gaps(edit self, block: Block) {
  for i, landmark in @landmarks {
    var after = Gap.new(landmark.end)
    after.extend_to(block, @landmarks.get(i + 1)?.end else @end)
    @gaps.push(after)
  }
}

// A stripe has each place once and in order, so that the index answers it with an earlier one.
fn merged(narrow: [Landmark], wide: [Landmark]) -> List<Landmark> {
  var both = (narrow + wide).sorted_by(landmark => landmark.end)
  both.dedup_by(landmark => landmark.end)
  both
}

// Whether the last `size` bytes are all one pattern, of this period.
fn ends_in_run(bytes: [u8], size: Size, period: Size?) -> Bool {
  period is some(step) and bytes.last_items(size)[step..] == bytes.last_items(size)[..size - step]
}
