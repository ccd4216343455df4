test "the format, worked by hand" {
  expect header(300) == ['D', 'R', 'R', 1, 0xac, 0x02]
  expect Piece.remainder(5).head() == [10]
  expect Piece.repeat(64, 3).head() == [0x81, 0x01, 3]
}

test "a header reads back" (size: Size, rest: List<u8>) {
  expect read_header(header(size) + rest) == (size, header(size).size)
}

test "a piece reads back exactly when it fits the file" (piece: Piece, done: Size, left: Size) {
  fits = match piece {
    :remainder(size) => 1 <= size <= left
    :repeat(size, distance) => 1 <= size <= left and 1 <= distance <= done
  }

  if fits {
    expect read_piece(piece.head(), done, left) == (piece, piece.head().size)
  } else {
    expect read_piece(piece.head(), done, left) fails :bad_size | :bad_distance
  }
}

test "a bad header is refused" {
  expect read_header("") fails :not_packed
  expect read_header("hello") fails :not_packed
  expect read_header("DRR") fails :cut_short
  expect read_header(['D', 'R', 'R', 2, 0]) fails :other_version
  expect read_header(['D', 'R', 'R', 1, 0x80]) fails :cut_short
  expect read_header(concat([['D', 'R', 'R', 1], [u8(0xff); 9], [1]])) fails :bad_number
}

test "a bad piece is refused" {
  expect read_piece([], 9, 9) fails :cut_short
  expect read_piece([3], 9, 9) fails :cut_short
  expect read_piece([0], 9, 9) fails :bad_size
  expect read_piece([20], 9, 9) fails :bad_size
  expect read_piece([3, 0], 9, 9) fails :bad_distance
  expect read_piece([3, 10], 9, 9) fails :bad_distance
  expect read_piece([0xff; 11], 9, 9) fails :bad_number
}
