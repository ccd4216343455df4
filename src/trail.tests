import io
import random
import system { FakeDisk }
import ./input { Input }
import ./joined { Joined }

// Landmarks that all have one key, as a few set bytes among zeros do, so only their gaps differ.
fn alike(seed: Int, start: Size, count: Size) -> List<Landmark> {
  var rng = random.new(seed), end = start
  List.filled_by(count, _ => {
    end += 65 + rng.below(1000)
    Landmark { end, key: 1 }
  })
}

fn series_of(all: [Landmark]) -> List<Landmark> {
  var trail = Trail.new()
  all.filter_map(landmark => trail.visit(landmark, 0))
}

test "a series depends only on its 64 landmarks and the gaps before them" (seed: Int, lead: u8) {
  before = alike(-1, 0, Int(lead))
  shift = before.last()?.end else 0
  original = alike(seed, 0, 300)
  settled = original[63].end
  expected = series_of(original)
    .filter(series => series.end >= settled)
    .map(series => Landmark { ..series, end: series.end + shift })
  moved = series_of(before + alike(seed, shift, 300))
  expect moved.filter(series => series.end >= settled + shift) == expected
}

test "about one series in 16 is chosen, and their gaps tell them apart" {
  chosen = series_of(alike(1, 0, 16_000))
  expect 900 <= chosen.size <= 1100
  expect Set.of(chosen.map(series => series.key)).size == chosen.size
}

type Step = Int where 1 <= it <= 3000

test "a gap has one hash, whether it's in one block or goes by in parts" (steps: List<Step>)
    with Fs, Disk, FileInfo, FileControl = FakeDisk.new() {
  var rng = random.new(1)
  bytes = rng.bytes(600 + steps.sum())
  Fs.files["in"] = bytes
  file = io.open("in")
  ends = [600, bytes.size].map(end => Landmark { end, key: 1 })
  expected = crc.crc32c(0, bytes[600..max(bytes.size - 512, 600)])

  var input = Input.new(Joined.new(file)), trail = Trail.new(), at = 600
  input.load(0, bytes.size)
  var hashes = List<u32>()
  hash_gaps(input.block, ends, edit hashes)
  expect hashes == [expected]

  // The gap before this one leaves no mark.
  _ = trail.visit(ends[0], trail.hash_gap_to(input.block, at))
  for step in steps {
    input.load(at - 512, at + step)
    at += step
    _ = trail.hash_gap_to(input.block, at)
  }

  expect trail.hash_gap_to(input.block, at) == expected
}
