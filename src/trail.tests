import random

// Landmarks that all have one key, as a few set bytes among zeros do, so only their gaps differ.
fn alike(seed: Int, start: Size, count: Size) -> List<Landmark> {
  var rng = random.new(seed), end = start
  List.filled_by(count, _ => {
    end += 65 + rng.below(1000)
    Landmark { end, key: 1 }
  })
}

fn series_of(all: [Landmark]) -> List<Landmark> {
  var trail = Trail.new()
  all.filter_map(landmark => trail.visit(landmark))
}

test "a series depends only on its 64 landmarks and the gaps before them" (seed: Int, lead: u8) {
  before = alike(-1, 0, Int(lead))
  shift = before.last()?.end else 0
  original = alike(seed, 0, 300)
  settled = original[63].end
  expected = series_of(original)
    .filter(series => series.end >= settled)
    .map(series => Landmark { ..series, end: series.end + shift })
  moved = series_of(before + alike(seed, shift, 300))
  expect moved.filter(series => series.end >= settled + shift) == expected
}

test "about one series in 16 is chosen, and their gaps tell them apart" {
  chosen = series_of(alike(1, 0, 16_000))
  expect 900 <= chosen.size <= 1100
  expect Set.of(chosen.map(series => series.key)).size == chosen.size
}
