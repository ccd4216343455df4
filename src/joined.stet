// The base, if there is one, and then the file that's being packed, read as if they were one.
import io
import ./packed { Contents }

pub type Joined {
  base: read io.File?,
  file: read io.File,
  pub readonly base_size: Size,
  pub readonly size: Size,  // of both together
} where base_size <= size

pub fn Joined.new(file: io.File, base: read io.File? = none) -> Joined {
  claim every contents: Contents {
    if succeeds and holds(file, base, contents) { result.holds(contents) }
  }

  base_size = base?.size() else 0
  size = Size.of(base_size + file.size()) else fail file.error(:too_large)
  Joined { base, file, base_size, size }
}

// Whether every read so far has agreed with these contents, which have a base only if there is one.
pub spec fn holds(file: io.File, base: read io.File?, contents: Contents) -> Bool {
  io.holds(file.name, contents.file) and match base {
    some(given) => contents.base is some(bytes) and io.holds(given.name, bytes)
    none => contents.base is none
  }
}

pub spec fn Joined.holds(self, contents: Contents) -> Bool {
  holds(@file, @base, contents)
    and @base_size == contents.base_size()
    and @size == contents.joined().size
}

// Fills `into` with the bytes at `at`. A failure names the file that it came from.
pub fn Joined.read(self, at: Size, edit into: [u8]) {
  claim every contents: Contents {
    if succeeds and @holds(contents) and into.size > 0 {
      at + into.size <= @size and into == contents.joined()[at..at + into.size]
    }
  }

  in_base = (@base_size - at).clamp(0, into.size)
  if in_base > 0 and @base is some(base) { fill_from(base, at, edit into[..in_base]) }
  if in_base < into.size {
    fill_from(@file, at + in_base - @base_size, edit into[in_base..])
  }
}

// Fails if either file goes on past its size, as one in /proc does.
pub fn Joined.check_ends(self) {
  if @base is some(base) { check_end(base, @base_size) }
  check_end(@file, @size - @base_size)
}

fn fill_from(file: io.File, at: Int, edit into: [u8]) {
  if file.read_at(at, edit into) < into.size { fail file.error(:changed) }
}

fn check_end(file: io.File, size: Size) {
  if file.read_exact(size, 1) is not none { fail file.error(:changed) }
}
