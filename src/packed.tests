test "the format, worked by hand" {
  expect Header { size: 300 }.bytes() == ['D', 'R', 'R', 1, 0xac, 0x02]
  expect Piece.remainder(5).head() == [10]
  expect Piece.repeat(64, 3).head() == [0x81, 0x01, 3]
}

const sample_header = Header { size: 300, base: Fingerprint { size: 5, checksum: [7; 8] } }

test "a header that names a base, worked by hand" {
  fields: List<u8> = ['D', 'R', 'R', 2, 0xac, 0x02, 5, 7, 7, 7, 7, 7, 7, 7, 7]
  expect sample_header.bytes() == fields + xxh.xxh64(fields).le_bytes()
}

test "a header reads back" (size: Size, base: Fingerprint?, rest: List<u8>) {
  header = Header { size: min(size, Size.largest() - (base?.size else 0)), base }
  expect read_header(header.bytes() + rest) == (header, header.bytes().size)
}

test "a header that names a base is refused if it's cut short, or any later byte is changed" {
  bytes = sample_header.bytes()
  for size in 3..bytes.size { expect read_header(bytes[..size]) fails :cut_short }
  for at in 4..bytes.size {
    for change in 1..256 {
      var damaged = bytes + [0; 20]
      damaged[at] ^= u8(change)
      expect read_header(damaged) fails :bad_header | :bad_number
    }
  }
}

test "a header whose two sizes are too large together is refused" {
  var bytes: List<u8> = ['D', 'R', 'R', 2, 1]
  leb128.put(edit bytes, u64(Size.largest()))
  bytes.grow_by(8, 0)
  expect read_header(bytes + xxh.xxh64(bytes).le_bytes()) fails :bad_number
}

test "a piece reads back exactly when it fits the file" (piece: Piece, done: Size, left: Size) {
  fits = match piece {
    :remainder(size) => 1 <= size <= left
    :repeat(size, distance) => 1 <= size <= left and 1 <= distance <= done
  }

  if fits {
    expect read_piece(piece.head(), done, left) == (piece, piece.head().size)
  } else {
    expect read_piece(piece.head(), done, left) fails :bad_size | :bad_distance
  }
}

test "a bad header is refused" {
  expect read_header("") fails :not_packed
  expect read_header("hello") fails :not_packed
  expect read_header("DRR") fails :cut_short
  expect read_header(['D', 'R', 'R', 3, 0]) fails :other_version
  expect read_header(['D', 'R', 'R', 1, 0x80]) fails :cut_short
  expect read_header(concat([['D', 'R', 'R', 1], [u8(0xff); 9], [1]])) fails :bad_number
}

test "a bad piece is refused" {
  expect read_piece([], 9, 9) fails :cut_short
  expect read_piece([3], 9, 9) fails :cut_short
  expect read_piece([0], 9, 9) fails :bad_size
  expect read_piece([20], 9, 9) fails :bad_size
  expect read_piece([3, 0], 9, 9) fails :bad_distance
  expect read_piece([3, 10], 9, 9) fails :bad_distance
  expect read_piece([0xff; 11], 9, 9) fails :bad_number
}
