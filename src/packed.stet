// The format of packed data. It's a header, then pieces that add up to the original's size, and
// then a checksum.
//
//   header     "DRR", the version (1), and the original's size as a number
//   remainder  the number 2 * size, and then that many bytes of the original, untouched
//   copy       the number 2 * size + 1, and then a number that says how far back the bytes are
//   checksum   the original's XXH64, in 8 bytes, lowest first
//
// A number is an unsigned LEB128. No piece is empty. A copy may be longer than its distance, and
// then it repeats the bytes that it has just produced.
//
// Data that's packed against a base has version 2, and its header goes on with:
//
//   the base's size, as a number
//   the base's XXH64, in 8 bytes, lowest first
//   the XXH64 of the header so far, likewise, so that damage isn't taken for a wrong base
//
// Its distances count as if the base came just before the original, so a copy may start in the base
// and run on into the original. The pieces and the checksum still stand for the original alone.
import leb128
import xxh
import ./checksum

part packed_spec

const signature = "DRR"
const plain_version: u8 = 1
const based_version: u8 = 2

pub const max_header_size = 4 + 2 * leb128.max_size + 2 * checksum_size
pub const max_piece_head_size = 2 * leb128.max_size
pub const checksum_size = 8

// What packed data knows its base by.
pub data Fingerprint { size: Size, checksum: [u8; 8] }

pub data Header { size: Size, base: Fingerprint? = none }
  where size + (base?.size else 0) <= Size.largest()

pub type Piece = remainder(size: Size) | repeat(size: Size, distance: Size)

// Why packed data can't be restored.
pub table Damage | message: LogLine {
  not_packed     | "it isn't packed data"
  other_version  | "it was packed in a format that this version doesn't know"
  cut_short      | "it's cut short"
  bad_number     | "it's damaged: a number is too large"
  bad_header     | "it's damaged: the header doesn't match its checksum"
  bad_size       | "it's damaged: a piece is empty or runs past the end of the file"
  bad_distance   | "it's damaged: a copy doesn't point to earlier bytes"
  bad_checksum   | "it's damaged: the checksum doesn't match"
  trailing_bytes | "there's more data after its end"
}

pub fn Header.base_size(self) -> Size { @base?.size else 0 }

pub fn Header.bytes(self) -> List<u8> {
  claim result == header_bytes(self)

  var bytes = concat([signature, [if @base is none { plain_version } else { based_version }]])
  leb128.put(edit bytes, u64(@size))
  if @base is some(base) {
    leb128.put(edit bytes, u64(base.size))
    bytes.extend(base.checksum)
    bytes.extend(xxh.xxh64(bytes).le_bytes())
  }

  bytes
}

// Returns the bytes that begin a piece. For a copy, that's all of it.
pub fn Piece.head(self) -> List<u8> {
  claim result == @head_bytes()

  var bytes = List<u8>()
  match self {
    :remainder(size) => leb128.put(edit bytes, u64(2 * size))
    :repeat(size, distance) => {
      leb128.put(edit bytes, u64(2 * size + 1))
      leb128.put(edit bytes, u64(distance))
    }
  }

  bytes
}

// Returns the header that `bytes` begins with, and the number of bytes in it.
pub fn read_header(bytes: [u8]) -> (Header, Int) fails Damage {
  // Any header reads back, whatever follows it.
  claim every header: Header {
    if header_bytes(header).is_prefix_of(bytes) {
      succeeds and result.0 == header and result.1 == header_bytes(header).size
    }
  }

  if not bytes.starts_with(signature) { fail :not_packed }
  version = bytes.get(signature.size) else fail :cut_short
  if version != plain_version and version != based_version { fail :other_version }

  var at = signature.size + 1
  size = read_size(bytes, edit at)
  if version == plain_version { return (Header { size }, at) }

  base_size = read_size(bytes, edit at)
  base = Fingerprint { size: base_size, checksum: read_checksum(bytes, edit at) }
  expected = xxh.xxh64(bytes[..at]).le_bytes()
  if read_checksum(bytes, edit at) != expected { fail :bad_header }
  if size + base_size > Size.largest() { fail :bad_number }
  (Header { size, base }, at)
}

// Returns the piece that `bytes` begins with, and the number of bytes in its head. The pieces
// before it and any base come to `done` bytes, and `left` more are to come.
pub fn read_piece(bytes: [u8], done: Size, left: Size) -> (Piece, Int) fails Damage {
  claim if succeeds { 1 <= result.1 <= bytes.size and result.0.fits(done, left) }

  // The head of any piece that fits reads back, whatever follows it.
  claim every piece: Piece {
    if piece.fits(done, left) and piece.head_bytes().is_prefix_of(bytes) {
      succeeds and result.0 == piece and result.1 == piece.head_bytes().size
    }
  }

  var at = 0
  tag = read_number(bytes, edit at)
  size = Int(tag / 2)
  if size == 0 or size > left { fail :bad_size }
  if tag % 2 == 0 { return (:remainder(size), at) }

  distance = read_number(bytes, edit at)
  if distance == 0 or distance > u64(done) { fail :bad_distance }
  (:repeat(size, Int(distance)), at)
}

fn read_size(bytes: [u8], edit at: Int) -> Size fails Damage {
  require 0 <= at <= bytes.size

  Size.of(read_number(bytes, edit at)) else fail :bad_number
}

fn read_checksum(bytes: [u8], edit at: Int) -> [u8; 8] fails Damage {
  require 0 <= at <= bytes.size

  if bytes.size - at < checksum_size { fail :cut_short }
  var found = [u8(0); checksum_size]
  found.copy_from(bytes[at..at + checksum_size])
  at += checksum_size
  found
}

fn read_number(bytes: [u8], edit at: Int) -> u64 fails Damage {
  require 0 <= at <= bytes.size
  claim every number: u64 {
    if leb128.encoding(Int(number)).is_prefix_of(bytes[old at..]) {
      succeeds and result == number and at == old at + leb128.encoding(Int(number)).size
    }
  }

  leb128.read(bytes, edit at)
    else fail if bytes.size - at < leb128.max_size { :cut_short } else { :bad_number }
}
