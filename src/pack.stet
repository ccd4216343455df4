// Turns a file into packed data, in one pass.
import io
import xxh
import ./input { Input }
import ./packed { Piece }

pub data Settings {
  block_size: Size = 4 << 20,  // how much of the file is read at a time
} where block_size > 0

// Passes the packed data to `add`, a part at a time. Fails if the file changes meanwhile.
pub fn pack(file: io.File, settings: Settings, add: fn([u8]) fails io.Error) {
  file.fail_if_changed(() => {
    var input = Input.new(file), checksum = xxh.Xxh64.new()
    add(packed.header(input.size))
    for start in 0..input.size by settings.block_size {
      input.load(start, min(start + settings.block_size, input.size))
      checksum.add(input.block.bytes)
      add(Piece.remainder(input.block.bytes.size).head())
      add(input.block.bytes)
    }

    input.check_end()
    add(checksum.digest().le_bytes())
  })
}
