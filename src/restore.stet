// Turns packed data back into the original file.
import io
import system
import ./checksum
import ./draft { Draft }
import ./output { Output }
import ./packed { Damage, Fingerprint }

// The data was packed against a base, and that isn't the one that was given.
pub data WrongBase { needed: Fingerprint }

// Writes the original to `output`. After a failure, that holds nothing of use.
pub fn restore(take reader: io.Reader, edit output: Output) {
  proved require reader.position() == 0, reader.end == system.no_limit, output.size() == 0
  claim never uses files except [files.read, Draft.add]
  claim output.draft.file == old output.draft.file

  // No packed data can crash it, however damaged it is.
  claim never panics

  // Any packed form of a file is accepted, and gives exactly that file, if the disk works.
  claim every data: List<u8>, original: List<u8> {
    if io.holds(reader.name, data)
        and packed.is_packed(data, original)
        and not output.draft.was_misread {
      not fails Damage and if succeeds { output.draft.bytes == original }
    }
  }

  // It only returns if the data ends with the checksum of the bytes that it wrote to the file, and
  // those are as many as the header says.
  claim every data: List<u8> {
    if succeeds and io.holds(reader.name, data) { data.ends_with(checksum.of(output.draft.bytes)) }
  }

  claim if succeeds {
    any packed.read_header(_) returned header { output.draft.bytes.size == header.0.size }
  }

  original_size = read_header(edit reader)
  while output.size() < original_size {
    invariant output.size() <= original_size
    invariant any packed.read_header(_) returned header { original_size == header.0.size }
    invariant reader.name == old reader.name and reader.end == system.no_limit
    invariant every data: List<u8>, original: List<u8> {
      if io.holds(reader.name, data)
          and packed.is_packed(data, original)
          and not output.draft.was_misread {
        original.size == original_size
          and is_on_track(data, reader.position(), original, output.bytes())
      }
    }

    restore_piece(edit reader, original_size, edit output)
  }

  finish(edit reader, edit output)
}

// Whether the bytes so far begin the original, and the data from `at` on stands for the rest.
spec fn is_on_track(data: [u8], at: Int, original: [u8], so_far: [u8]) -> Bool {
  0 <= at <= data.size
    and so_far.is_prefix_of(original)
    and packed.completes(data[at..], original, so_far.size)
}

// Returns the original's size.
fn read_header(edit reader: io.Reader) -> Size {
  proved require reader.position() == 0, reader.end == system.no_limit
  claim reader.name == old reader.name and reader.end == old reader.end
  claim every data: List<u8>, original: List<u8> {
    if io.holds(reader.name, data) and packed.is_packed(data, original) {
      not fails Damage
        and if succeeds {
          result == original.size and is_on_track(data, reader.position(), original, [])
        }
    }
  }

  _ = reader.fill(packed.max_header_size)
  (header, header_size) = packed.read_header(reader.buffered())
  if header.base is some(needed) { fail WrongBase { needed } }
  reader.skip(header_size)
  header.size
}

fn restore_piece(edit reader: io.Reader, original_size: Size, edit output: Output) {
  require output.size() < original_size
  proved require reader.end == system.no_limit
  claim reader.name == old reader.name and reader.end == old reader.end
  claim if succeeds { output.size() <= original_size }
  claim if old output.draft.was_misread { output.draft.was_misread }
  claim every data: List<u8>, original: List<u8> {
    if io.holds(reader.name, data)
        and original.size == original_size
        and not output.draft.was_misread
        and is_on_track(data, (old reader).position(), original, (old output).bytes()) {
      not fails Damage
        and if succeeds {
          is_on_track(data, reader.position(), original, output.bytes())
        }
    }
  }

  _ = reader.fill(packed.max_piece_head_size)
  done = output.size()
  (piece, head_size) = packed.read_piece(reader.buffered(), done, original_size - done)
  reader.skip(head_size)
  match piece {
    :remainder(size) => pass_on(edit reader, size, edit output)
    :repeat(size, distance) => {
      output.repeat(size, distance)
      prove every original: List<u8> {
        if not output.draft.was_misread
            and (old output).bytes().is_prefix_of(original)
            and piece.is_true_of(original, done) {
          output.bytes().is_prefix_of(original)
        }
      } by {
        copy_restores(output.bytes(), original, done, done + size, distance)
      }
    }
  }
}

fn pass_on(edit reader: io.Reader, size: Size, edit output: Output) {
  require output.size() + size <= Size.largest()
  spec start = (old reader).position()
  proved require reader.end == system.no_limit
  claim reader.name == old reader.name and reader.end == old reader.end
  claim if old output.draft.was_misread { output.draft.was_misread }
  claim if succeeds {
    output.size() == (old output).size() + size and reader.position() == start + size
  }

  claim every data: List<u8> {
    if io.holds(reader.name, data) and start + size <= data.size {
      not fails Damage
        and if succeeds {
          output.bytes() == (old output).bytes() + data[start..start + size]
        }
    }
  }

  var left = size
  while left > 0 {
    invariant left <= size and reader.position() == start + size - left
    invariant every data: List<u8> {
      if io.holds(reader.name, data) and start + size <= data.size {
        output.bytes() == (old output).bytes() + data[start..reader.position()]
      }
    }

    count = min(left, reader.fill(1))
    if count == 0 { fail Damage.cut_short }
    output.add(reader.buffered()[..count])
    reader.skip(count)
    left -= count
  }
}

// Writes the last of the output, and checks that its checksum is all that's left of the data.
fn finish(edit reader: io.Reader, edit output: Output) {
  spec start = (old reader).position()
  proved require reader.end == system.no_limit
  claim if old output.draft.was_misread { output.draft.was_misread }
  claim if succeeds { output.draft.bytes == (old output).bytes() }
  claim every data: List<u8> {
    if io.holds(old reader.name, data) {
      is_right = start <= data.size and data[start..] == checksum.of((old output).bytes())
      (if succeeds { is_right }) and if fails Damage(_) { not is_right }
    }
  }

  left = reader.fill(packed.checksum_size + 1)
  if left < packed.checksum_size { fail Damage.cut_short }
  if output.finish() != reader.buffered()[..packed.checksum_size] { fail Damage.bad_checksum }
  if left > packed.checksum_size { fail Damage.trailing_bytes }
}

// Two files that agree up to a repeat, and both have it, agree to its end.
proof fn copy_restores(bytes: [u8], original: [u8], start: Int, end: Int, distance: Int) {
  require packed.repeats(bytes, start, end, distance),
    packed.repeats(original, start, end, distance)
  require bytes[..start] == original[..start]
  decreases end - start
  claim bytes[..end] == original[..end]

  if end > start { copy_restores(bytes, original, start, end - 1, distance) }
}
