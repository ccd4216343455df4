import system { FakeDisk }
import ./fixtures { noise, open_with }
import ./input { Input }
import ./joined { Joined }

with Fs, Disk, FileInfo, FileControl = FakeDisk.new()

fn noise_among_zeros(seed: Int) -> List<u8> {
  concat([[u8(0); 4096], noise(seed, 2000), [u8(0); 30_000]])
}

fn has_landmark_of_both_kinds(bytes: [u8]) -> Bool {
  wide = landmarks.find_wide(bytes, 0, 0, bytes.size)
  landmarks.find(bytes, 0, 0, bytes.size).any(one => wide.any(other => one.end == other.end))
}

test "a place that's both kinds of landmark is only remembered once" {
  var seed = 0
  while not has_landmark_of_both_kinds(noise_among_zeros(seed)) { seed += 1 }

  file = open_with("in", noise_among_zeros(seed))
  var input = Input.new(Joined.new(file))
  input.load(0, input.files.size)
  ends = search_block(input.block, 0)[0].landmarks.map(landmark => landmark.end)
  expect every i in 1..ends.size { ends[i - 1] < ends[i] }
}
