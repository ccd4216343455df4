import ./fixtures { noise }

// Works out each place's hash from scratch.
fn plain_landmarks(bytes: [u8]) -> List<Landmark> {
  var found = List<Landmark>(), hits = Set<Int>()
  for end in 64..=bytes.size {
    var hash = u64(0)
    for age in 0..64 {
      hash = hash +% (byte_hashes[Int(bytes[end - 1 - age])] <<% age)
    }

    if hash.leading_zeros() < 9 { continue }
    if end >= 512 and not hits.any(hit => end - hit <= 64) {
      found.push(Landmark { end, key: xxh.xxh64(bytes[end - 512..end]) })
    }

    hits.add(end)
  }

  found
}

fn find_all(bytes: [u8]) -> List<Landmark> { find(bytes, 0, 0, bytes.size) }

type FileSize = Int where 0 <= it <= 3000

test "it matches a plain version" (seed: Int, size: FileSize) {
  bytes = noise(seed, size)
  expect find_all(bytes) == plain_landmarks(bytes)
}

test "cutting the file anywhere changes no landmark" {
  bytes = noise(1, 4000)
  expected = plain_landmarks(bytes)
  expect expected.size >= 4
  for cut in 0..=bytes.size {
    offset = max(cut - context_size, 0)
    expect find(bytes[..cut], 0, 0, cut) + find(bytes[offset..], offset, cut, bytes.size)
      == expected
  }
}

test "landmarks move with their bytes" (seed: Int, inserted: List<u8>) {
  bytes = noise(seed, 3000)
  moved = find_all(inserted + bytes)
  for landmark in find_all(bytes) {
    expect moved.has(Landmark { ..landmark, end: landmark.end + inserted.size })
  }
}

test "noise has a landmark about every 580 bytes" {
  expect 900 <= find_all(noise(2, 580_000)).size <= 1100
}

test "a short pattern has no landmarks, even if its hash is small" {
  var patterns_with_hits = 0
  for seed in 0..200 {
    bytes = noise(seed, 16).repeat(100)
    var hits = 0
    each_hit(bytes, 0, end => { hits += Int(end >= window_size) })
    patterns_with_hits += Int(hits > 0)
    expect find_all(bytes).is_empty()
  }

  expect patterns_with_hits > 0
}

// Works out each place's wide hash from scratch.
fn plain_wide_landmarks(bytes: [u8]) -> List<Landmark> {
  var found = List<Landmark>(), hits = Set<Int>()
  for end in 4096..=bytes.size {
    var hash = u64(0)
    for byte in bytes[end - 4096..end] { hash = hash *% wide_multiplier +% byte_hashes[Int(byte)] }

    if hash.leading_zeros() < 9 { continue }
    if not hits.any(hit => end - hit <= 64) {
      found.push(Landmark { end, key: splitmix.mix(hash) })
    }

    hits.add(end)
  }

  found
}

test "wide landmarks match a plain version, wherever the file is cut" {
  bytes = noise(1, 7000)
  expected = plain_wide_landmarks(bytes)
  expect expected.size >= 4
  for cut in [0, 4095, 4096, 4161, 7000] + expected.flat_map(found => [found.end - 1, found.end]) {
    offset = max(cut - 4160, 0)
    expect find_wide(bytes[..cut], 0, 0, cut) + find_wide(bytes[offset..], offset, cut, bytes.size)
      == expected
  }
}

test "the period is the nearest place where the last bytes occur" {
  expect period_at_end("a".repeat(4096)) is none
  expect period_at_end("a".repeat(4097)) == 1
  expect period_at_end("abc".repeat(9000)) == 3
  expect period_at_end(noise(1, 4096).repeat(3)) == 4096
  expect period_at_end(noise(1, 4097).repeat(3)) is none
}
