// The earlier file that a restore copies from.
import io
import ./input
import ./output { Output }
import ./packed { Fingerprint }

const max_step = 256 << 10

// Whether the file has the size and the checksum that packed data names. This reads all of it.
pub fn matches(file: io.File, needed: Fingerprint) -> Bool {
  claim every bytes: List<u8> {
    if succeeds and io.holds(file.name, bytes) { result == needed.describes(bytes) }
  }

  // A file in /proc goes on past its size.
  file.size() == needed.size
    and file.read_exact(needed.size, 1) is none
    and input.checksum_of(file).digest() == needed.checksum
}

// Adds the file's bytes from `start` to `end` to the output.
pub fn copy_to(edit output: Output, file: io.File, start: Size, end: Size) {
  require start <= end, output.size() + end - start <= Size.largest()
  claim if old output.draft.was_misread { output.draft.was_misread }
  claim if succeeds { output.size() == (old output).size() + end - start }
  claim every bytes: List<u8> {
    if succeeds and io.holds(file.name, bytes) and end <= bytes.size {
      output.bytes() == (old output).bytes() + bytes[start..end]
    }
  }

  var at = start
  while at < end {
    invariant start <= at <= end and output.size() == (old output).size() + at - start

    count = min(end - at, max_step)
    output.add(file.read_exact(at, count) else fail file.error(:changed))
    at += count
  }
}
