// The format of packed data. It's a header, then pieces that add up to the original's size, and
// then a checksum.
//
//   header     "DRR", the version (1), and the original's size as a number
//   remainder  the number 2 * size, and then that many bytes of the original, untouched
//   copy       the number 2 * size + 1, and then a number that says how far back the bytes are
//   checksum   the original's XXH64, in 8 bytes, lowest first
//
// A number is an unsigned LEB128. No piece is empty. A copy may be longer than its distance, and
// then it repeats the bytes that it has just produced.
import leb128
import ./checksum

part packed_spec

const signature = "DRR"
const version: u8 = 1

pub const max_header_size = 4 + leb128.max_size
pub const max_piece_head_size = 2 * leb128.max_size
pub const checksum_size = 8

pub type Piece = remainder(size: Size) | repeat(size: Size, distance: Size)

// Why packed data can't be restored.
pub table Damage | message: LogLine {
  not_packed     | "it isn't packed data"
  other_version  | "it was packed in a format that this version doesn't know"
  cut_short      | "it's cut short"
  bad_number     | "it's damaged: a number is too large"
  bad_size       | "it's damaged: a piece is empty or runs past the end of the file"
  bad_distance   | "it's damaged: a copy doesn't point to earlier bytes"
  bad_checksum   | "it's damaged: the checksum doesn't match"
  trailing_bytes | "there's more data after its end"
}

pub fn header(original_size: Size) -> List<u8> {
  claim result == header_bytes(original_size)

  var bytes = concat([signature, [version]])
  leb128.put(edit bytes, u64(original_size))
  bytes
}

// Returns the bytes that begin a piece. For a copy, that's all of it.
pub fn Piece.head(self) -> List<u8> {
  claim result == @head_bytes()

  var bytes = List<u8>()
  match self {
    :remainder(size) => leb128.put(edit bytes, u64(2 * size))
    :repeat(size, distance) => {
      leb128.put(edit bytes, u64(2 * size + 1))
      leb128.put(edit bytes, u64(distance))
    }
  }

  bytes
}

// Returns the original's size, and the number of bytes in the header.
pub fn read_header(bytes: [u8]) -> (Size, Int) fails Damage {
  // Any header reads back, whatever follows it.
  claim every size: Size {
    if header_bytes(size).is_prefix_of(bytes) {
      succeeds and result.0 == size and result.1 == header_bytes(size).size
    }
  }

  if not bytes.starts_with(signature) { fail :not_packed }
  if (bytes.get(signature.size) else fail :cut_short) != version { fail :other_version }

  var at = signature.size + 1
  original_size = Size.of(read_number(bytes, edit at)) else fail :bad_number
  (original_size, at)
}

// Returns the piece that `bytes` begins with, and the number of bytes in its head. The pieces
// before it have produced `done` bytes of the original, and `left` more are to come.
pub fn read_piece(bytes: [u8], done: Size, left: Size) -> (Piece, Int) fails Damage {
  claim if succeeds { 1 <= result.1 <= bytes.size and result.0.fits(done, left) }

  // The head of any piece that fits reads back, whatever follows it.
  claim every piece: Piece {
    if piece.fits(done, left) and piece.head_bytes().is_prefix_of(bytes) {
      succeeds and result.0 == piece and result.1 == piece.head_bytes().size
    }
  }

  var at = 0
  tag = read_number(bytes, edit at)
  size = Int(tag / 2)
  if size == 0 or size > left { fail :bad_size }
  if tag % 2 == 0 { return (:remainder(size), at) }

  distance = read_number(bytes, edit at)
  if distance == 0 or distance > u64(done) { fail :bad_distance }
  (:repeat(size, Int(distance)), at)
}

fn read_number(bytes: [u8], edit at: Int) -> u64 fails Damage {
  require 0 <= at <= bytes.size
  claim every number: u64 {
    if leb128.encoding(Int(number)).is_prefix_of(bytes[old at..]) {
      succeeds and result == number and at == old at + leb128.encoding(Int(number)).size
    }
  }

  leb128.read(bytes, edit at)
    else fail if bytes.size - at < leb128.max_size { :cut_short } else { :bad_number }
}
