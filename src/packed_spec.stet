// The format, stated for claims. None of this runs, so it shares no code with the program.
part of packed

// Whether `data` is one of the ways to pack `original`.
pub spec fn is_packed(data: [u8], original: [u8]) -> Bool {
  start = header_bytes(Header { size: original.size })
  start.is_prefix_of(data) and completes(data[start.size..], original, 0)
}

// Whether `data` is pieces for all of `original` after its first `done` bytes, once and in order,
// and then its checksum.
pub spec fn completes(data: [u8], original: [u8], done: Int) -> Bool {
  opaque

  decreases data.size

  if done == original.size { return data == checksum.of(original) }
  any piece: Piece {
    piece.is_true_of(original, done)
      and piece.bytes(original, done).is_prefix_of(data)
      and completes(data[piece.bytes(original, done).size..], original, done + piece.size())
  }
}

// Whether the piece can stand for the bytes of `original` that come after the first `done`.
pub spec fn Piece.is_true_of(self, original: [u8], done: Int) -> Bool {
  done >= 0
    and @fits(done, original.size - done)
    and if self is :repeat(size, distance) { repeats(original, done, done + size, distance) }
}

// The whole of a piece, as it's written.
pub spec fn Piece.bytes(self, original: [u8], done: Int) -> [u8] {
  require @is_true_of(original, done)

  match self {
    :remainder(size) => @head_bytes() + original[done..done + size]
    :repeat(_, _) => @head_bytes()
  }
}

pub spec fn Piece.size(self) -> Int {
  match self {
    :remainder(size) | :repeat(size, _) => size
  }
}

// Whether each byte from `start` to `end` is the same as the one `distance` before it.
pub spec fn repeats(contents: [u8], start: Int, end: Int, distance: Int) -> Bool {
  1 <= distance <= start <= end <= contents.size
    and every i in start..end { contents[i] == contents[i - distance] }
}

// A piece adds something, stays within the file, and only copies bytes that are already there.
pub spec fn Piece.fits(self, done: Int, left: Int) -> Bool {
  match self {
    :remainder(size) => 1 <= size <= left
    :repeat(size, distance) => 1 <= size <= left and 1 <= distance <= done
  }
}

pub spec fn header_bytes(header: Header) -> [u8] {
  base = header.base else return ['D', 'R', 'R', 1] + leb128.encoding(header.size)
  fields =
    ['D', 'R', 'R', 2] + leb128.encoding(header.size) + leb128.encoding(base.size) + base.checksum
  fields + checksum.of(fields)
}

pub spec fn Piece.head_bytes(self) -> [u8] {
  match self {
    :remainder(size) => leb128.encoding(2 * size)
    :repeat(size, distance) => leb128.encoding(2 * size + 1) + leb128.encoding(distance)
  }
}

// A reader that has buffered the most that these can take has all of one.
pub proof fn header_is_short(header: Header) {
  about header_bytes(header)
  claim header_bytes(header).size <= max_header_size
}

pub proof fn head_is_short(piece: Piece) {
  about piece.head_bytes()
  claim piece.head_bytes().size <= max_piece_head_size
}

// A writer's progress: `data` is a header, and pieces for the first `done` bytes of `original`.
pub spec fn begins(data: [u8], original: [u8], done: Int) -> Bool {
  opaque

  every rest: AnyBytes {
    if completes(rest.bytes, original, done) { is_packed(data + rest.bytes, original) }
  }
}

// Unlike a List in code, these have no limit on their size.
spec data AnyBytes { bytes: List<u8> }

pub proof fn header_begins(original: [u8]) {
  claim begins(header_bytes(Header { size: original.size }), original, 0)
}

pub proof fn piece_goes_on(data: [u8], original: [u8], done: Int, piece: Piece) {
  require begins(data, original, done), piece.is_true_of(original, done)
  claim begins(data + piece.bytes(original, done), original, done + piece.size())

  bytes = piece.bytes(original, done)
  prove every rest: AnyBytes {
    if completes(rest.bytes, original, done + piece.size()) {
      is_packed(data + bytes + rest.bytes, original)
    }
  } by {
    prove completes(bytes + rest.bytes, original, done)
  }
}

pub proof fn checksum_ends(data: [u8], original: [u8]) {
  require begins(data, original, original.size)
  claim is_packed(data + checksum.of(original), original)

  completing_packs(data, original, original.size, AnyBytes { bytes: checksum.of(original) })
}

proof fn completing_packs(data: [u8], original: [u8], done: Int, rest: AnyBytes) {
  require begins(data, original, done), completes(rest.bytes, original, done)
  claim is_packed(data + rest.bytes, original)
}
