fn key_of(n: Int) -> u64 { splitmix.mix(u64(n)) }

fn Index.entries(self) -> List<u64> {
  @buckets.flat_map(bucket => bucket.filter(slot => slot != 0))
}

type FewKeys = Int where 1 <= it <= 40
type SmallLimit = Int where 64 <= it <= 300

test "until it fills, it answers like a map" (numbers: List<FewKeys>) {
  var index = Index.new(1 << 16, 1 << 30), last_seen = Map<Int, Size>()
  for i, number in numbers {
    expect index.exchange(Landmark { end: i + 1, key: key_of(number) }) == last_seen.get(number)
    last_seen[number] = i + 1
  }

  expect index.count == last_seen.size and index.level == 0
}

test "with any keys, it keeps to its limit and only names earlier landmarks" (
  keys: List<u64>,
  memory_limit: SmallLimit,
  extra_size: Size,
) {
  var index = Index.new(memory_limit, max(keys.size, extra_size))
  for i, key in keys {
    if index.exchange(Landmark { end: i + 1, key }) is some(end) { expect 1 <= end <= i }
    expect index.memory() <= memory_limit and index.count == index.entries().size
    expect index.entries().all(slot => Int(slot >> rank_shift) >= index.level)
  }
}

test "after thinning, it remembers the start of the file as well as the end" {
  var index = Index.new(8 << 10, 1 << 40)
  for n in 1..=150_000 {
    // A file of this size leaves 17 bits for the check, and keys that share those may be confused.
    if index.exchange(Landmark { end: n << 20, key: key_of(n) }) is some(end) {
      expect key_of(end >> 20) % (1 << 17) == key_of(n) % (1 << 17)
    }
  }

  expect index.level == 8 and index.memory() == 8 << 10

  // One landmark in 256 is admitted, so each third of the file has about 195.
  for third in 0..3 {
    var remembered = 0
    for n in 50_000 * third + 1..=50_000 * (third + 1) {
      if index.exchange(Landmark { end: 1 << 40, key: key_of(n) }) is some(end) {
        expect end == n << 20
        remembered += 1
      }
    }

    expect 160 <= remembered <= 230
  }
}

test "the largest file's last position fits in a slot" {
  var index = Index.new(64, 1 << 56)
  expect index.exchange(Landmark { end: 1 << 56, key: 0 }) is none
  expect index.exchange(Landmark { end: 1, key: 0 }) == 1 << 56
}

test "a small file doesn't take all the memory that's allowed" {
  expect Index.new(1 << 40, 0).memory() == 64
  expect Index.new(1 << 40, 1 << 20).memory() < 1 << 17
}
