// The format, stated for claims. None of this runs, so it shares no code with the program.
part of packed

// A file's bytes, and those of the base that it's packed against, if there is one.
pub data Contents { file: List<u8>, base: List<u8>? = none }

pub spec fn Contents.base_size(self) -> Int {
  if @base is some(base) { base.size } else { 0 }
}

// Copies count their places in these bytes.
pub spec fn Contents.joined(self) -> [u8] {
  claim result.size == @base_size() + @file.size

  if @base is some(base) { base + @file } else { @file }
}

pub spec fn Fingerprint.describes(self, bytes: [u8]) -> Bool {
  @size == bytes.size and @checksum == checksum.of(bytes)
}

pub spec fn Header.describes(self, contents: Contents) -> Bool {
  @size == contents.file.size and match contents.base {
    some(base) => @base is some(named) and named.describes(base)
    none => @base is none
  }
}

// Whether `data` is one of the ways to pack these contents.
pub spec fn is_packed(data: [u8], contents: Contents) -> Bool {
  any header: Header {
    header.describes(contents)
      and header_bytes(header).is_prefix_of(data)
      and completes(data[header_bytes(header).size..], contents, contents.base_size())
  }
}

// Whether `data` is pieces for all of the joined bytes after the first `done`, once and in order,
// and then the file's checksum.
pub spec fn completes(data: [u8], contents: Contents, done: Int) -> Bool {
  opaque

  decreases data.size

  joined = contents.joined()
  if done == joined.size { return data == checksum.of(contents.file) }
  any piece: Piece {
    piece.is_true_of(joined, done)
      and piece.bytes(joined, done).is_prefix_of(data)
      and completes(data[piece.bytes(joined, done).size..], contents, done + piece.size())
  }
}

// Whether the piece can stand for the bytes of `original` that come after the first `done`.
pub spec fn Piece.is_true_of(self, original: [u8], done: Int) -> Bool {
  done >= 0
    and @fits(done, original.size - done)
    and if self is :repeat(size, distance) { repeats(original, done, done + size, distance) }
}

// The whole of a piece, as it's written.
pub spec fn Piece.bytes(self, original: [u8], done: Int) -> [u8] {
  require @is_true_of(original, done)

  match self {
    :remainder(size) => @head_bytes() + original[done..done + size]
    :repeat(_, _) => @head_bytes()
  }
}

pub spec fn Piece.size(self) -> Int {
  match self {
    :remainder(size) | :repeat(size, _) => size
  }
}

// Whether each byte from `start` to `end` is the same as the one `distance` before it.
pub spec fn repeats(contents: [u8], start: Int, end: Int, distance: Int) -> Bool {
  1 <= distance <= start <= end <= contents.size
    and every i in start..end { contents[i] == contents[i - distance] }
}

// A piece adds something, stays within the file, and only copies bytes that are already there.
pub spec fn Piece.fits(self, done: Int, left: Int) -> Bool {
  match self {
    :remainder(size) => 1 <= size <= left
    :repeat(size, distance) => 1 <= size <= left and 1 <= distance <= done
  }
}

pub spec fn header_bytes(header: Header) -> [u8] {
  base = header.base else return ['D', 'R', 'R', 1] + leb128.encoding(header.size)
  fields =
    ['D', 'R', 'R', 2] + leb128.encoding(header.size) + leb128.encoding(base.size) + base.checksum
  fields + checksum.of(fields)
}

pub spec fn Piece.head_bytes(self) -> [u8] {
  match self {
    :remainder(size) => leb128.encoding(2 * size)
    :repeat(size, distance) => leb128.encoding(2 * size + 1) + leb128.encoding(distance)
  }
}

// A reader that has buffered the most that these can take has all of one.
pub proof fn header_is_short(header: Header) {
  about header_bytes(header)
  claim header_bytes(header).size <= max_header_size
}

pub proof fn head_is_short(piece: Piece) {
  about piece.head_bytes()
  claim piece.head_bytes().size <= max_piece_head_size
}

// A writer's progress: `data` is a header, and pieces that reach `done` in the joined bytes.
pub spec fn begins(data: [u8], contents: Contents, done: Int) -> Bool {
  opaque

  every rest: AnyBytes {
    if completes(rest.bytes, contents, done) { is_packed(data + rest.bytes, contents) }
  }
}

// Unlike a List in code, these have no limit on their size.
spec data AnyBytes { bytes: List<u8> }

pub proof fn header_begins(header: Header, contents: Contents) {
  require header.describes(contents)
  claim begins(header_bytes(header), contents, contents.base_size())
}

pub proof fn piece_goes_on(data: [u8], contents: Contents, done: Int, piece: Piece) {
  require begins(data, contents, done), piece.is_true_of(contents.joined(), done)
  claim begins(data + piece.bytes(contents.joined(), done), contents, done + piece.size())

  bytes = piece.bytes(contents.joined(), done)
  prove every rest: AnyBytes {
    if completes(rest.bytes, contents, done + piece.size()) {
      is_packed(data + bytes + rest.bytes, contents)
    }
  } by {
    prove completes(bytes + rest.bytes, contents, done)
  }
}

pub proof fn checksum_ends(data: [u8], contents: Contents) {
  require begins(data, contents, contents.joined().size)
  claim is_packed(data + checksum.of(contents.file), contents)

  rest = AnyBytes { bytes: checksum.of(contents.file) }
  completing_packs(data, contents, contents.joined().size, rest)
}

proof fn completing_packs(data: [u8], contents: Contents, done: Int, rest: AnyBytes) {
  require begins(data, contents, done), completes(rest.bytes, contents, done)
  claim is_packed(data + rest.bytes, contents)
}
