// Turns packed data back into the original file.
import io
import system
import ./checksum
import ./draft { Draft }
import ./output { Output }
import ./packed { Damage }

// Writes the original to `output`. After a failure, that holds nothing of use.
pub fn restore(take reader: io.Reader, edit output: Output) {
  proved require reader.end == system.no_limit, output.size() == 0
  claim never uses files except [files.read, Draft.add]
  claim output.draft.file == old output.draft.file

  // No packed data can crash it, however damaged it is.
  claim never panics

  // It only returns if the data ends with the checksum of the bytes that it wrote to the file, and
  // those are as many as the header says.
  claim every data: List<u8> {
    if succeeds and io.holds(reader.name, data) { data.ends_with(checksum.of(output.draft.bytes)) }
  }

  claim if succeeds {
    any packed.read_header(_) returned header { output.draft.bytes.size == header.0 }
  }

  original_size = read_header(edit reader)
  while output.size() < original_size { restore_piece(edit reader, original_size, edit output) }
  finish(edit reader, edit output)
}

// Returns the original's size.
fn read_header(edit reader: io.Reader) -> Size {
  _ = reader.fill(packed.max_header_size)
  (original_size, header_size) = packed.read_header(reader.buffered())
  reader.skip(header_size)
  original_size
}

fn restore_piece(edit reader: io.Reader, original_size: Size, edit output: Output) {
  require output.size() < original_size
  claim if succeeds { output.size() <= original_size }

  _ = reader.fill(packed.max_piece_head_size)
  done = output.size()
  (piece, head_size) = packed.read_piece(reader.buffered(), done, original_size - done)
  reader.skip(head_size)
  match piece {
    :remainder(size) => pass_on(edit reader, size, edit output)
    :repeat(size, distance) => output.repeat(size, distance)
  }
}

fn pass_on(edit reader: io.Reader, size: Size, edit output: Output) {
  require output.size() + size <= Size.largest()
  claim if succeeds { output.size() == (old output).size() + size }

  var left = size
  while left > 0 {
    count = min(left, reader.fill(1))
    if count == 0 { fail Damage.cut_short }
    output.add(reader.buffered()[..count])
    reader.skip(count)
    left -= count
  }
}

// Writes the last of the output, and checks that its checksum is all that's left of the data.
fn finish(edit reader: io.Reader, edit output: Output) {
  left = reader.fill(packed.checksum_size + 1)
  if left < packed.checksum_size { fail Damage.cut_short }
  if output.finish() != reader.buffered()[..packed.checksum_size] { fail Damage.bad_checksum }
  if left > packed.checksum_size { fail Damage.trailing_bytes }
}
