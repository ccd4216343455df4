import system { FakeDisk }
import xxh
import ./fixtures { restored }
import ./packed { Piece }

with Fs, Disk, FileInfo, FileControl = FakeDisk.new()

type Small = Int where 1 <= it <= 40
type Step = literal(u8, List<u8>) | repeat(size: Small, distance: Small)

fn fingerprint_of(bytes: [u8]) -> Fingerprint {
  Fingerprint { size: bytes.size, checksum: xxh.xxh64(bytes).le_bytes() }
}

// Returns packed data, and what the format says that it stands for, worked out a byte at a time.
fn packed_and_original(steps: [Step], base_bytes: List<u8>? = none) -> (List<u8>, List<u8>) {
  var pieces = List<u8>(), joined: List<u8> = base_bytes else []
  start = joined.size
  for step in steps {
    match step {
      :literal(first, rest) => {
        pieces.append(concat([Piece.remainder(1 + rest.size).head(), [first], rest]))
        joined.append(concat([[first], rest]))
      }
      :repeat(size, far) => if not joined.is_empty() {
        distance = min(far, joined.size)
        pieces.append(Piece.repeat(size, distance).head())
        for _ in 0..size { joined.push(joined[joined.size - distance]) }
      }
    }
  }

  original = copy joined[start..]
  header = Header { size: original.size, base: base_bytes.map(bytes => fingerprint_of(bytes)) }
  (concat([header.bytes(), pieces, xxh.xxh64(original).le_bytes()]), original)
}

fn sample() -> List<u8> {
  packed_and_original([
    :literal('a', copy "bc".bytes),
    :repeat(20, 3),
    :literal('!', []),
    :repeat(4, 23),
  ]).0
}

test "a sample with a run and a distant copy" {
  expect restored(sample()) == "abcabcabcabcabcabcabcab!bcab".bytes
}

test "it matches a plain version, with any size of buffer" (
  steps: List<Step>,
  buffer_size: Small,
  base_bytes: List<u8>?,
) {
  (bytes, original) = packed_and_original(steps, base_bytes)
  expect restored(bytes, buffer_size, base_bytes) == original
}

test "data that's cut short anywhere is refused" {
  for size in 3..sample().size { expect restored(sample()[..size]) fails Damage.cut_short }
}

test "data that goes on after its end is refused" {
  expect restored(sample() + [0]) fails Damage.trailing_bytes
}

test "a copy that's reread wrongly from the disk fails the checksum" {
  Fs.files["packed"] = sample()
  file = io.open_to_write("restored")
  var output = Output.new(file.handle.id(), 16), reader = io.reader("packed")
  header = read_header(edit reader)
  for _ in 0..3 { restore_piece(edit reader, header, none, edit output) }

  // The last piece copies the bytes from 1 to 5, which are only in the file by now.
  file.write_at(2, "?")
  restore_piece(edit reader, header, none, edit output)
  expect finish(edit reader, edit output) fails Damage.bad_checksum
}

test "data with any bit flipped is refused" {
  for bit in 0..8 * sample().size {
    var bytes = sample()
    bytes[bit / 8] ^= u8(1) << (bit % 8)
    expect restored(bytes) fails Damage
  }
}

const sample_base: List<u8> = copy "0123456789".bytes

// Its second copy runs on from the base into the file. Nothing is copied from the base's first
// byte.
fn based_sample() -> List<u8> {
  packed_and_original([:repeat(3, 9), :literal('-', []), :repeat(8, 6)], sample_base).0
}

test "a sample with copies from a base" {
  expect restored(based_sample(), base: sample_base) == "123-89123-89".bytes
}

test "data that needs a base is refused with any other, or none" (
  steps: List<Step>,
  needed: List<u8>,
  other: List<u8>?,
  place: u16,
) {
  var edited = needed
  if not needed.is_empty() { edited[Int(place) % needed.size] ^= 1 }
  for given in [other, none, edited, needed + [0]] {
    if given == needed { continue }
    expect restored(packed_and_original(steps, needed).0, 1, given) fails WrongBase {
      needed: fingerprint_of(needed),
    }

    expect Fs.files["restored"].is_empty()
  }
}

test "data that needs no base restores with any" (steps: List<Step>, given: List<u8>) {
  (bytes, original) = packed_and_original(steps)
  expect restored(bytes, base: given) == original
}

test "with the right base, data that's cut short or has any byte changed is called damaged" {
  whole = based_sample()
  for at in 0..whole.size {
    expect restored(whole[..at], base: sample_base) fails Damage
    for change in 1..256 {
      var bytes = copy whole
      bytes[at] ^= u8(change)
      expect restored(bytes, base: sample_base) fails Damage
    }
  }
}

test "data that needs no base isn't taken to need one when its version is damaged" {
  var bytes = sample()
  bytes[3] = 2
  expect restored(bytes + [0; 20]) fails Damage
}
