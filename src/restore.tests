import system { FakeDisk }
import xxh
import ./packed { Header, Piece }

with Fs, Disk, FileInfo, FileControl = FakeDisk.new()

type Small = Int where 1 <= it <= 40
type Step = literal(u8, List<u8>) | repeat(size: Small, distance: Small)

fn restored(bytes: [u8], buffer_size: Size = 16) -> List<u8> {
  Fs.files["packed"] = copy bytes
  Fs.files["restored"] = []
  file = io.open_to_write("restored")
  var output = Output.new(file.handle.id(), buffer_size)
  restore(io.reader("packed"), edit output)
  file.read_all()
}

// Returns packed data, and what the format says that it stands for, worked out a byte at a time.
fn packed_and_original(steps: [Step]) -> (List<u8>, List<u8>) {
  var pieces = List<u8>(), original = List<u8>()
  for step in steps {
    match step {
      :literal(first, rest) => {
        pieces.append(concat([Piece.remainder(1 + rest.size).head(), [first], rest]))
        original.append(concat([[first], rest]))
      }
      :repeat(size, far) => if not original.is_empty() {
        distance = min(far, original.size)
        pieces.append(Piece.repeat(size, distance).head())
        for _ in 0..size { original.push(original[original.size - distance]) }
      }
    }
  }

  (
    concat([Header { size: original.size }.bytes(), pieces, xxh.xxh64(original).le_bytes()]),
    original,
  )
}

fn sample() -> List<u8> {
  packed_and_original([
    :literal('a', copy "bc".bytes),
    :repeat(20, 3),
    :literal('!', []),
    :repeat(4, 23),
  ]).0
}

test "a sample with a run and a distant copy" {
  expect restored(sample()) == "abcabcabcabcabcabcabcab!bcab".bytes
}

test "it matches a plain version, with any size of buffer" (steps: List<Step>, buffer_size: Small) {
  (bytes, original) = packed_and_original(steps)
  expect restored(bytes, buffer_size) == original
}

test "data that's cut short anywhere is refused" {
  for size in 3..sample().size { expect restored(sample()[..size]) fails Damage.cut_short }
}

test "data that goes on after its end is refused" {
  expect restored(sample() + [0]) fails Damage.trailing_bytes
}

test "a copy that's reread wrongly from the disk fails the checksum" {
  Fs.files["packed"] = sample()
  file = io.open_to_write("restored")
  var output = Output.new(file.handle.id(), 16), reader = io.reader("packed")
  size = read_header(edit reader)
  for _ in 0..3 { restore_piece(edit reader, size, edit output) }

  // The last piece copies the bytes from 1 to 5, which are only in the file by now.
  file.write_at(2, "?")
  restore_piece(edit reader, size, edit output)
  expect finish(edit reader, edit output) fails Damage.bad_checksum
}

test "data with any bit flipped is refused" {
  for bit in 0..8 * sample().size {
    var bytes = sample()
    bytes[bit / 8] ^= u8(1) << (bit % 8)
    expect restored(bytes) fails Damage
  }
}
