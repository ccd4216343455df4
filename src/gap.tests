import system { FakeDisk }
import ./fixtures { noise, open_with }
import ./input { Input }
import ./joined { Joined }

with Fs, Disk, FileInfo, FileControl = FakeDisk.new()

type Step = Int where 1 <= it <= 3000

test "a gap has one hash, whether it's in one block or goes by in parts" (steps: List<Step>) {
  bytes = noise(1, 600 + steps.sum())
  file = open_with("in", bytes)
  expected = crc.crc32c(0, bytes[600..max(bytes.size - 512, 600)])

  var input = Input.new(Joined.new(file)), whole = Gap.new(600)
  input.load(0, bytes.size)
  whole.extend_to(input.block, bytes.size)
  expect whole.hash == expected

  var in_parts = Gap.new(600), at = 600
  for step in steps {
    input.load(at - 512, at + step)
    at += step
    in_parts.extend_to(input.block, at)
  }

  expect in_parts.hash == expected
}
