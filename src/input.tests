import system { FakeDisk }
import ./fixtures { noise, open_with }

with Fs, Disk, FileInfo, FileControl = FakeDisk.new()

// With only two kinds of byte, a guessed distance is often right for a while.
test "any guess gives what a plain comparison does" (bits: List<Bool>, choices: [u8; 5]) {
  bytes: List<u8> = [0] + bits.map(bit => if bit { u8(1) } else { 0 })
  block_end = 1 + Int(choices[0]) % bytes.size
  at = 1 + Int(choices[1]) % block_end
  distance = 1 + Int(choices[2]) % at
  floor = Int(choices[3]) % (at + 1)

  var start = at, end = at
  while start > floor and start > distance and bytes[start - 1] == bytes[start - 1 - distance] {
    start -= 1
  }

  while end < block_end and bytes[end] == bytes[end - distance] { end += 1 }

  file = open_with("in", bytes)
  var input = Input.new(Joined.new(file))
  input.load(Int(choices[4]) % block_end, block_end)
  expect input.repeat_around(at, distance, floor) == Repeat { start, end, distance }

  // Nothing is read ahead of the checksum.
  expect input.earlier.end() <= block_end and input.later.end() <= block_end
}

test "a repeat that takes many reads is followed to the byte, both ways" {
  part = noise(1, 1_200_000)
  file = open_with("in", concat(["a", part, "bc", part, "d"]))
  var input = Input.new(Joined.new(file))
  input.load(2_000_000, input.files.size)
  expect input.repeat_around(1_800_000, 1_200_002, 0)
    == Repeat { start: 1_200_003, end: 2_400_003, distance: 1_200_002 }
}

test "a file that shrinks or grows is noticed" {
  file = open_with("in", "abcdef")
  var input = Input.new(Joined.new(file))
  io.open_to_write("in").resize(3)
  expect input.load(0, 6) fails io.Error { reason: :changed, .. }
  io.open_to_write("in").resize(7)
  expect input.files.check_ends() fails io.Error { reason: :changed, .. }
}
