// Remembers where landmarks were last seen, in a table whose size never changes.
//
// A landmark's rank is the number of zero bits that its key starts with, so each rank is half as
// common as the one below. The index only admits landmarks whose rank is at least its level. When
// it's nearly full, it raises the level and drops the entries below that, which is half of them.
// What's left is spread evenly over all of the file so far, and doesn't favor the recent part.
//
// A slot is 0 if it's free. Otherwise it has these fields, from the highest bits down:
//
//   rank   6 bits
//   check  as many of the key's low bits as there's room for
//   end    as many bits as the file's size needs
//
// Two keys can look the same here, so an answer is only a hint of where to compare.
import splitmix
import ./landmarks { Landmark }

const slots_per_bucket = 8  // a cache line
const slot_bytes = 8
const rank_shift = 58
const max_rank = 47  // the largest file has about one landmark of this rank

const min_memory = slots_per_bucket * slot_bytes

pub type MemoryLimit = Int where it >= min_memory
type Rank = Int where 0 <= it <= max_rank
type Level = Int where 0 <= it <= max_rank + 1
type Bucket = [u64; slots_per_bucket]

pub type Index {
  pub readonly memory_limit: MemoryLimit,
  buckets: List<Bucket>,
  end_mask: u64,
  pub readonly count: Size = 0,
  pub readonly level: Level = 0,
} where buckets.size > 0
  // The table is within the limit, at 64 bytes a bucket.
  claim 64 * @buckets.size <= @memory_limit

pub fn Index.new(memory_limit: MemoryLimit, file_size: Size) -> Index {
  claim result.memory_limit == memory_limit

  // A small file gets a small table, with about four slots for each landmark that it should have.
  wanted = file_size / (2 * landmarks.spacing) + 1
  allowed = memory_limit / (slots_per_bucket * slot_bytes)
  Index {
    memory_limit,
    buckets: List.filled(min(wanted, allowed), [u64(0); slots_per_bucket]),
    end_mask: (u64(1) << u64(file_size).bit_width()) - 1,
  }
}

// The number of bytes in the table.
pub fn Index.memory(self) -> Int { @buckets.size * slots_per_bucket * slot_bytes }

// About how many bytes of the file there are for each landmark that's admitted.
pub fn Index.spacing(self) -> Int { landmarks.spacing << @level }

// Starts loading the landmark's bucket into the cache, for an `exchange` that comes soon.
pub fn Index.prefetch(self, landmark: Landmark) {
  if rank_of(landmark.key) >= @level { @buckets.prefetch(@bucket_of(landmark.key)) }
}

// Remembers the landmark if it's admitted, and returns where one like it last ended.
pub fn Index.exchange(edit self, landmark: Landmark) -> Size? {
  require 0 < u64(landmark.end) <= @end_mask

  // The table is all the memory that it uses, even while it's being thinned.
  claim never allocates
  claim @memory_limit == old @memory_limit

  rank = rank_of(landmark.key)
  if rank < @level { return none }

  check = (landmark.key *% (@end_mask + 1)) & ((u64(1) << rank_shift) - 1)
  entry = (u64(rank) << rank_shift) | check | u64(landmark.end)
  edit bucket = @buckets[@bucket_of(landmark.key)]
  var lowest = 0
  for i in 0..slots_per_bucket {
    if bucket[i] != 0 and bucket[i] ^ entry <= @end_mask {
      return Int(replace(edit bucket[i], entry) & @end_mask)
    }

    if bucket[i] < bucket[lowest] { lowest = i }
  }

  // A full bucket gives up its lowest rank, which would be the first to be thinned out anyway.
  if entry > bucket[lowest] and replace(edit bucket[lowest], entry) == 0 {
    @count += 1
    if @is_nearly_full() { @tighten() }
  }

  none
}

fn rank_of(key: u64) -> Rank { min(key.leading_zeros(), max_rank) }

// The key is mixed again, since its high bits are the rank and its low bits are the check.
fn Index.bucket_of(self, key: u64) -> Int { Int(splitmix.mix(key).mul_high(u64(@buckets.size))) }

fn Index.is_nearly_full(self) -> Bool { @count > @buckets.size * (slots_per_bucket - 1) }

// Raises the level, and drops the entries that no longer meet it.
fn Index.tighten(edit self) {
  @level += 1
  var count = 0
  for edit bucket in @buckets {
    for edit slot in bucket {
      slot = if Int(slot >> rank_shift) >= @level { slot } else { 0 }
      count += Int(slot != 0)
    }
  }

  @count = count
}
