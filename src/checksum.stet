// The XXH64 of bytes that arrive in parts. For claims, it remembers which bytes those were.
import xxh { Xxh64 }

pub type Checksum { hash: Xxh64, pub readonly bytes: ProofOnly<List<u8>>, start: ProofOnly<Xxh64> }
  claim @start.is_new(0) and @hash.is_after_add(@start, @bytes)

// The checksum of all these bytes at once, as packed data ends with it.
pub spec fn of(bytes: [u8]) -> [u8] { xxh.xxh64_spec(bytes, 0).le_bytes() }

pub fn Checksum.new() -> Checksum {
  claim result.bytes.is_empty()

  hash = Xxh64.new()
  Checksum { hash, bytes: proof_only([]), start: proof_only(hash) }
}

pub fn Checksum.add(edit self, bytes: [u8]) {
  claim @bytes == old @bytes + bytes

  spec before = @hash
  @hash.add(bytes)
  proof xxh.adds_join64(@start, before, @hash, @bytes, bytes)
  @bytes = proof_only(@bytes + bytes)
}

pub fn Checksum.matches(self, other: Checksum) -> Bool {
  claim result == (of(@bytes) == of(other.bytes))

  @value() == other.value()
}

// Returns the checksum for use outside this module. Claims say when `pack` may ask for it.
pub fn Checksum.digest(self) -> [u8; 8] {
  claim result == of(@bytes)

  @value()
}

// The same, for the header that names a base. `pack` may only ask for it before it sends anything.
pub fn Checksum.header_digest(self) -> [u8; 8] {
  claim result == of(@bytes)

  @value()
}

fn Checksum.value(self) -> [u8; 8] {
  claim result == of(@bytes)

  // Adding the bytes in parts is like adding them at once, which is what the specification hashes.
  proof {
    xxh.adds_concatenate64(@start, @hash, @bytes, [])
    xxh.new_matches_spec64(@start, 0, @bytes)
  }

  @hash.digest().le_bytes()
}
