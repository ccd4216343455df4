// Turns packed data back into the original file.
import io
import system
import ./output { Output }
import ./packed { Damage }

// Writes the original to `file`, which has to be empty. After a failure it holds nothing of use.
pub fn restore(take reader: io.Reader, file: system.FileId, buffer_size: Size = 1 << 20) {
  require buffer_size > 0

  // No packed data can crash it, however damaged it is.
  claim never panics

  _ = reader.fill(packed.max_header_size)
  (original_size, header_size) = packed.read_header(reader.buffered())
  reader.skip(header_size)

  var output = Output.new(file, buffer_size)
  while output.size() < original_size {
    _ = reader.fill(packed.max_piece_head_size)
    done = output.size()
    (piece, head_size) = packed.read_piece(reader.buffered(), done, original_size - done)
    reader.skip(head_size)
    match piece {
      :remainder(size) => pass_on(edit reader, size, edit output)
      :repeat(size, distance) => output.repeat(size, distance)
    }
  }

  left = reader.fill(packed.checksum_size + 1)
  checksum = reader.buffered().le64(0) else fail Damage.cut_short
  if output.finish() != checksum { fail Damage.bad_checksum }
  if left > packed.checksum_size { fail Damage.trailing_bytes }
}

fn pass_on(edit reader: io.Reader, size: Size, edit output: Output) {
  require output.size() + size <= Size.largest()

  var left = size
  while left > 0 {
    count = min(left, reader.fill(1))
    if count == 0 { fail Damage.cut_short }
    output.add(reader.buffered()[..count])
    reader.skip(count)
    left -= count
  }
}
