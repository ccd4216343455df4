// Turns packed data back into the original file.
import io
import system
import ./base
import ./checksum
import ./draft { Draft }
import ./output { Output }
import ./packed { Contents, Damage, Fingerprint, Header }

// The data was packed against a base, and that isn't the one that was given.
pub data WrongBase { needed: Fingerprint }

// Writes the original to `output`. After a failure, that holds nothing of use.
pub fn restore(take reader: io.Reader, base_file: io.File?, edit output: Output) {
  proved require reader.position() == 0, reader.end == system.no_limit, output.size() == 0
  claim never uses files except [files.read, Draft.add]
  claim output.draft.file == old output.draft.file

  // No packed data can crash it, however damaged it is.
  claim never panics

  // Any packed form of a file is accepted along with its base, and gives exactly that file, if the
  // disk works.
  claim every data: List<u8>, contents: Contents {
    if io.holds(reader.name, data)
        and packed.is_packed(data, contents)
        and has_base(base_file, contents)
        and not output.draft.was_misread {
      not fails Damage
        and not fails WrongBase
        and if succeeds { output.draft.bytes == contents.file }
    }
  }

  // With no base or another one, it's refused before anything is restored, and isn't called
  // damaged.
  claim every data: List<u8>, contents: Contents, given: List<u8> {
    if io.holds(reader.name, data)
        and packed.is_packed(data, contents)
        and lacks_base(base_file, given, contents) {
      fails and not fails Damage and output.size() == 0
    }
  }

  // It only returns if the data ends with the checksum of the bytes that it wrote to the file, and
  // those are as many as the header says.
  claim every data: List<u8> {
    if succeeds and io.holds(reader.name, data) { data.ends_with(checksum.of(output.draft.bytes)) }
  }

  claim if succeeds {
    any packed.read_header(_) returned first { output.draft.bytes.size == first.0.size }
  }

  header = read_header(edit reader)
  if header.base is some(needed) and not (base_file is some(file) and base.matches(file, needed)) {
    fail WrongBase { needed }
  }

  while output.size() < header.size {
    invariant output.size() <= header.size
    invariant any packed.read_header(_) returned first { header == first.0 }
    invariant reader.name == old reader.name and reader.end == system.no_limit
    invariant every data: List<u8>, contents: Contents {
      if io.holds(reader.name, data)
          and packed.is_packed(data, contents)
          and has_base(base_file, contents)
          and not output.draft.was_misread {
        header.describes(contents)
          and is_on_track(data, reader.position(), contents, output.bytes())
      }
    }

    restore_piece(edit reader, header, base_file, edit output)
  }

  finish(edit reader, edit output) catch Damage.bad_checksum {
    // The data isn't to blame if its base has changed since it was checked.
    if header.base is some(needed) and base_file is some(file) and not base.matches(file, needed) {
      fail file.error(:changed)
    }

    fail Damage.bad_checksum
  }
}

// Whether the file is the base of these contents, or they need none.
spec fn has_base(base_file: io.File?, contents: Contents) -> Bool {
  if contents.base is some(needed) { base_file is some(file) and io.holds(file.name, needed) }
}

// Whether these contents need a base, and there's no file, or its bytes have another size or XXH64.
spec fn lacks_base(base_file: io.File?, given: [u8], contents: Contents) -> Bool {
  contents.base is some(needed)
    and if base_file is some(file) {
      io.holds(file.name, given)
        and (given.size != needed.size or checksum.of(given) != checksum.of(needed))
    }
}

// Whether the bytes so far begin the original, and the data from `at` on stands for the rest.
spec fn is_on_track(data: [u8], at: Int, contents: Contents, so_far: [u8]) -> Bool {
  0 <= at <= data.size
    and so_far.is_prefix_of(contents.file)
    and packed.completes(data[at..], contents, contents.base_size() + so_far.size)
}

fn read_header(edit reader: io.Reader) -> Header {
  proved require reader.position() == 0, reader.end == system.no_limit
  claim reader.name == old reader.name and reader.end == old reader.end
  claim every data: List<u8>, contents: Contents {
    if io.holds(reader.name, data) and packed.is_packed(data, contents) {
      not fails Damage
        and if succeeds {
          result.describes(contents) and is_on_track(data, reader.position(), contents, [])
        }
    }
  }

  _ = reader.fill(packed.max_header_size)
  (header, header_size) = packed.read_header(reader.buffered())
  reader.skip(header_size)
  header
}

fn restore_piece(edit reader: io.Reader, header: Header, base_file: io.File?, edit output: Output) {
  require output.size() < header.size, header.base is none or base_file is not none
  proved require reader.end == system.no_limit
  claim reader.name == old reader.name and reader.end == old reader.end
  claim if succeeds { output.size() <= header.size }
  claim if old output.draft.was_misread { output.draft.was_misread }
  claim every data: List<u8>, contents: Contents {
    if io.holds(reader.name, data)
        and header.describes(contents)
        and has_base(base_file, contents)
        and not output.draft.was_misread
        and is_on_track(data, (old reader).position(), contents, (old output).bytes()) {
      not fails Damage
        and if succeeds {
          is_on_track(data, reader.position(), contents, output.bytes())
        }
    }
  }

  _ = reader.fill(packed.max_piece_head_size)
  done = header.base_size() + output.size()
  (piece, head_size) = packed.read_piece(reader.buffered(), done, header.size - output.size())
  reader.skip(head_size)
  match piece {
    :remainder(size) => pass_on(edit reader, size, edit output)
    :repeat(size, distance) => restore_copy(size, distance, header, base_file, edit output)
  }
}

// A copy reads the base for as long as its distance reaches back past the start of the output.
fn restore_copy(
  size: Size,
  distance: Size,
  header: Header,
  base_file: io.File?,
  edit output: Output,
) {
  require 1 <= distance <= header.base_size() + output.size(), output.size() + size <= header.size
  require header.base is none or base_file is not none
  claim if succeeds { output.size() == (old output).size() + size }
  claim if old output.draft.was_misread { output.draft.was_misread }
  claim every contents: Contents {
    start = contents.base_size() + (old output).size()
    if succeeds
        and header.describes(contents)
        and has_base(base_file, contents)
        and not output.draft.was_misread
        and (old output).bytes().is_prefix_of(contents.file)
        and packed.repeats(contents.joined(), start, start + size, distance) {
      output.bytes().is_prefix_of(contents.file)
    }
  }

  end = output.size() + size
  if distance > output.size() and base_file is some(file) {
    from = header.base_size() + output.size() - distance
    base.copy_to(edit output, file, from, min(from + size, header.base_size()))
  }

  if output.size() < end { repeat_output(end - output.size(), distance, edit output) }
}

fn repeat_output(size: Size, distance: Size, edit output: Output) {
  require 1 <= distance <= output.size(), output.size() + size <= Size.largest()
  spec start = (old output).size()
  claim if succeeds { output.size() == start + size }
  claim if old output.draft.was_misread { output.draft.was_misread }
  claim every original: List<u8> {
    if succeeds
        and not output.draft.was_misread
        and (old output).bytes().is_prefix_of(original)
        and packed.repeats(original, start, start + size, distance) {
      output.bytes().is_prefix_of(original)
    }
  } by {
    copy_restores(output.bytes(), original, start, start + size, distance)
  }

  output.repeat(size, distance)
}

fn pass_on(edit reader: io.Reader, size: Size, edit output: Output) {
  require output.size() + size <= Size.largest()
  spec start = (old reader).position()
  proved require reader.end == system.no_limit
  claim reader.name == old reader.name and reader.end == old reader.end
  claim if old output.draft.was_misread { output.draft.was_misread }
  claim if succeeds {
    output.size() == (old output).size() + size and reader.position() == start + size
  }

  claim every data: List<u8> {
    if io.holds(reader.name, data) and start + size <= data.size {
      not fails Damage
        and if succeeds {
          output.bytes() == (old output).bytes() + data[start..start + size]
        }
    }
  }

  var left = size
  while left > 0 {
    invariant left <= size and reader.position() == start + size - left
    invariant every data: List<u8> {
      if io.holds(reader.name, data) and start + size <= data.size {
        output.bytes() == (old output).bytes() + data[start..reader.position()]
      }
    }

    count = min(left, reader.fill(1))
    if count == 0 { fail Damage.cut_short }
    output.add(reader.buffered()[..count])
    reader.skip(count)
    left -= count
  }
}

// Writes the last of the output, and checks that its checksum is all that's left of the data.
fn finish(edit reader: io.Reader, edit output: Output) {
  spec start = (old reader).position()
  proved require reader.end == system.no_limit
  claim if old output.draft.was_misread { output.draft.was_misread }
  claim if succeeds { output.draft.bytes == (old output).bytes() }
  claim every data: List<u8> {
    if io.holds(old reader.name, data) {
      is_right = start <= data.size and data[start..] == checksum.of((old output).bytes())
      (if succeeds { is_right }) and if fails Damage(_) { not is_right }
    }
  }

  left = reader.fill(packed.checksum_size + 1)
  if left < packed.checksum_size { fail Damage.cut_short }
  if output.finish() != reader.buffered()[..packed.checksum_size] { fail Damage.bad_checksum }
  if left > packed.checksum_size { fail Damage.trailing_bytes }
}

// Two files that agree up to a repeat, and both have it, agree to its end.
proof fn copy_restores(bytes: [u8], original: [u8], start: Int, end: Int, distance: Int) {
  require packed.repeats(bytes, start, end, distance),
    packed.repeats(original, start, end, distance)
  require bytes[..start] == original[..start]
  decreases end - start
  claim bytes[..end] == original[..end]

  if end > start { copy_restores(bytes, original, start, end - 1, distance) }
}
