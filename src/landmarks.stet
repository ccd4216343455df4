// Chooses landmarks: places that are picked by the bytes just before them and by nothing else, so
// that a repeat has the same landmarks as its original.
import splitmix
import xxh

// A landmark stands for this many bytes. That's far more than the rolling hash covers, so that a
// short phrase that's all over a file doesn't send the search back to each place where it occurs.
pub const context_size = 512

// The rolling hash shifts by a bit for each byte, so it forgets all but the last 64.
const window_size = 64

// One place in `spacing` has a rolling hash below the limit.
pub const spacing = 512
const hash_limit = u64.max_value() / spacing + 1

// A wide landmark is chosen by, and stands for, this many bytes.
pub const wide_context_size = 4 << 10
const wide_multiplier: u64 = 0x9e37_79b9_7f4a_7c15

// The weight that a byte has in the wide hash when it's time to take it out.
const leaving_weight: u64 = wrapping_power(wide_multiplier, wide_context_size)

// A search looks back this far at most.
pub const reach = max(wide_context_size + window_size, 2 * max_period)

// A longer pattern than this nearly always has a landmark in it.
pub const max_period = 8 * spacing

const byte_hashes: List<u64> = List.filled_by(256, byte => splitmix.mix(u64(byte + 1)))

// `key` is a hash of the bytes that it stands for, which end at `end`.
pub data Landmark { end: Size, key: u64 }

// Returns the landmarks that end after `from` and at or before `to`, in order. `bytes` are the
// file's bytes from `offset` on, and they have to include those landmarks' contexts.
pub fn find(bytes: [u8], offset: Size, from: Size, to: Size) -> List<Landmark> {
  require offset <= max(from - context_size, 0), to <= offset + bytes.size

  // No data, however odd, gives more than one landmark for every 64 bytes.
  claim 64 * (result.size - 1) <= max(to - from, 0)

  var found = List<Landmark>()
  first = max(from + 1, context_size) - offset
  if first > to - offset { return found }

  // Starting two windows early fills the hash, and then sees any hit that's too close to the first.
  var previous = 0
  each_hit(bytes[..to - offset], first - 2 * window_size, end => {
    invariant found.is_empty() or (previous < end and 64 * (found.size - 1) <= previous - first)

    // In a run such as "aaaa…" every place can be a hit, and only the first is worth a key.
    if end >= first and end - previous > window_size {
      found.push(Landmark { end: offset + end, key: xxh.xxh64(bytes[end - context_size..end]) })
    }

    previous = end
  })

  found
}

// Whether `count` landmarks are far fewer than chance would ever give `size` varied bytes.
pub fn are_scarce(count: Size, size: Size) -> Bool { count + 1 <= size / (8 * spacing) }

// Like `find`, for data with so little variety that 64 bytes of it may never have a small hash,
// such as a column with two values. It rolls a slower hash over far more bytes.
pub fn find_wide(bytes: [u8], offset: Size, from: Size, to: Size) -> List<Landmark> {
  require offset <= max(from - wide_context_size - window_size, 0), to <= offset + bytes.size
  claim 64 * (result.size - 1) <= max(to - from, 0)

  hashes = byte_hashes[..256]
  start = max(from - wide_context_size - window_size, 0) - offset
  var found = List<Landmark>(), hash = u64(0), previous = 0
  for at in start..to - offset {
    invariant previous <= offset + at
    invariant found.is_empty() or (previous <= to and 64 * (found.size - 1) <= previous - from)

    leaving = at - wide_context_size
    change = hashes[Int(bytes[at])]
      -% if leaving >= start { hashes[Int(bytes[leaving])] *% leaving_weight } else { 0 }
    hash = hash *% wide_multiplier +% change
    if hash < hash_limit and leaving + 1 >= start {
      end = offset + at + 1
      if end > from and end - previous > window_size {
        found.push(Landmark { end, key: splitmix.mix(hash) })
      }

      previous = end
    }
  }

  found
}

fn wrapping_power(base: u64, exponent: Size) -> u64 {
  var power = u64(1)
  for _ in 0..exponent { power = power *% base }
  power
}

// A run of one byte or of a short pattern has so few different hashes that it may have no
// landmarks. This returns how far back the last `max_period` bytes also occur, if that's no more
// than `max_period`. Looking for fewer could find a run inside the pattern, such as a page's zeros.
pub fn period_at_end(bytes: [u8]) -> Size? {
  if bytes.size <= max_period { return none }

  recent = bytes.last_items(2 * max_period)
  at = try recent[..recent.size - 1].find_last_bytes(recent.last_items(max_period))
  recent.size - max_period - at
}

// Rolls the hash over the bytes from `start` on, and passes `visit` each place where it's small.
inline fn each_hit(bytes: [u8], start: Size, visit: fn(Int)) {
  hashes = byte_hashes[..256]
  var hash = u64(0)
  for at in start..bytes.size {
    hash = (hash <<% 1) +% hashes[Int(bytes[at])]
    if hash < hash_limit { visit(at + 1) }
  }
}
