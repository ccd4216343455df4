import crc
import random
import system { FakeDisk }
import ./fixtures { noise, open_with }
import ./input { Input }
import ./joined { Joined }

// Landmarks that all have one key, as a few set bytes among zeros do, so only their gaps differ.
fn alike(seed: Int, start: Size, count: Size) -> List<Landmark> {
  var rng = random.new(seed), end = start
  List.filled_by(count, _ => {
    end += 65 + rng.below(1000)
    Landmark { end, key: 1 }
  })
}

fn series_of(all: [Landmark]) -> List<Landmark> {
  var trail = Trail.new()
  all.filter_map(landmark => trail.visit(landmark, 0))
}

test "a series depends only on its 64 landmarks and the gaps before them" (seed: Int, lead: u8) {
  before = alike(-1, 0, Int(lead))
  shift = before.last()?.end else 0
  original = alike(seed, 0, 300)
  settled = original[63].end
  expected = series_of(original)
    .filter(series => series.end >= settled)
    .map(series => Landmark { ..series, end: series.end + shift })
  moved = series_of(before + alike(seed, shift, 300))
  expect moved.filter(series => series.end >= settled + shift) == expected
}

test "about one series in 16 is chosen, and their gaps tell them apart" {
  chosen = series_of(alike(1, 0, 16_000))
  expect 900 <= chosen.size <= 1100
  expect Set.of(chosen.map(series => series.key)).size == chosen.size
}

// A block of this size is too small for its landmarks to count as scarce.
type BlockSize = Int where 100 <= it <= 4000

// The model hashes each gap whole, from the file's bytes.
test "a trail finds the same series however the file is cut into blocks" (
  seed: Int,
  block_size: BlockSize,
) with Fs, Disk, FileInfo, FileControl = FakeDisk.new() {
  bytes = noise(seed, 60_000)
  var plain = Trail.new(), start = 0, expected = List<Landmark?>()
  for landmark in landmarks.find(bytes, 0, 0, bytes.size) {
    gap_hash = crc.crc32c(0, bytes[start..max(landmark.end - 512, start)])
    expected.push(plain.visit(landmark, gap_hash))
    start = landmark.end
  }

  file = open_with("in", bytes)
  var input = Input.new(Joined.new(file)), trail = Trail.new(), found = List<Landmark?>()
  for at in 0..bytes.size by block_size {
    input.load(max(at - landmarks.reach, 0), min(at + block_size, bytes.size))
    for stripe in stripes.search_block(input.block, at) {
      found.append(trail.follow(input.block, stripe))
    }
  }

  expect found == expected and trail.hash == plain.hash
}
