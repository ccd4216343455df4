// The file that's being packed, after any base. One block of the two is in memory, and the rest is
// reread when needed. Places count from the start of the base.
//
// Every copy comes from this module, which only makes one of bytes that it has compared.
import io
import ./checksum { Checksum }
import ./joined { Joined }
import ./outlet { Outlet, Parcel }
import ./packed { Contents, repeats }

// Most repeats are short, so a comparison starts with a small step and doubles it from there.
const first_step = 2 << 10
const max_step = 256 << 10

// The bytes from `start` to `end` are the same as those `distance` before them.
pub type Repeat { pub readonly start: Size, pub readonly end: Size, pub readonly distance: Size }
  where 1 <= distance <= start <= end

pub fn Repeat.size(self) -> Size { @end - @start }

pub spec fn Repeat.is_in(self, contents: [u8]) -> Bool {
  repeats(contents, @start, @end, @distance)
}

// A part of the file that's in memory.
pub type Block { pub readonly start: Size = 0, pub readonly bytes: List<u8> = [] }

pub fn Block.end(self) -> Int { @start + @bytes.size }

spec fn Block.is_from(self, contents: [u8]) -> Bool {
  @bytes.size == 0
    or (@start + @bytes.size <= contents.size
      and every i in 0..@bytes.size { @bytes[i] == contents[@start + i] })
}

fn Block.has(self, start: Size, end: Size) -> Bool { @start <= start and end <= @end() }

pub fn Block.part(self, start: Size, end: Size) -> [u8] { @bytes[start - @start..end - @start] }

fn Block.load(edit self, files: Joined, start: Size, end: Size) {
  require start <= end
  claim if succeeds { @start == start and @end() == end }
  claim every contents: Contents {
    if succeeds and files.holds(contents) { @is_from(contents.joined()) }
  }

  @start = start
  @bytes.truncate(end - start)
  @bytes.grow_to(end - start, 0)
  files.read(start, edit @bytes)
}

// Reads the whole file afresh, and returns its checksum.
pub fn checksum_of(file: io.File) -> Checksum {
  claim every contents: List<u8> {
    if succeeds and io.holds(file.name, contents) { result.bytes == contents }
  }

  alone = Joined.new(file)
  size = alone.size
  var block = Block {}, checksum = Checksum.new()
  for start in 0..size by max_step {
    invariant every contents: List<u8> {
      if io.holds(file.name, contents) { checksum.bytes == contents[..min(start, size)] }
    }

    block.load(alone, start, min(start + max_step, size))
    checksum.add(block.bytes)
  }

  checksum
}

pub type Input {
  pub readonly files: Joined,
  pub readonly block: Block = Block {},

  // The two sides of a comparison, where they're outside the block.
  earlier: Block = Block {},
  later: Block = Block {},
}

pub fn Input.new(take files: Joined) -> Input { Input { files } }

// Whether all that's in memory agrees with files that have these contents.
pub spec fn Input.is_from(self, contents: Contents) -> Bool {
  joined = contents.joined()
  @block.is_from(joined) and @earlier.is_from(joined) and @later.is_from(joined)
}

// Replaces the block with the bytes from `start` to `end`.
pub fn Input.load(edit self, start: Size, end: Size) { @block.load(@files, start, end) }

// Sends the bytes from `start` to `end`, which is no later than the block's end.
pub fn Input.send(
  edit self,
  start: Size,
  end: Size,
  edit outlet: Outlet,
  add: fn(Parcel) fails io.Error,
) {
  require start < end <= @block.end(), end <= @files.size
  claim identical(@files, old @files)
  claim every contents: Contents {
    if succeeds and @files.holds(contents) and (old self).is_from(contents) {
      @is_from(contents) and outlet.sent == old outlet.sent + contents.joined()[start..end]
    }
  }

  reread_end = min(end, @block.start)
  var at = start
  while at < reread_end {
    invariant every contents: Contents {
      if @files.holds(contents) and (old self).is_from(contents) {
        @is_from(contents) and outlet.sent == old outlet.sent + contents.joined()[start..at]
      }
    }

    @later.load(@files, at, min(at + max_step, reread_end))
    outlet.send(@later.bytes, add)
    at = @later.end()
  }

  if at < end { outlet.send(@block.part(at, end), add) }
}

// Returns the longest repeat at this distance that touches `at`, starts no earlier than `floor`,
// and ends within the block. It's empty if the distance was a wrong guess.
pub fn Input.repeat_around(edit self, at: Size, distance: Size, floor: Size) -> Repeat {
  require 1 <= distance <= at, floor <= at <= @files.size
  claim identical(@files, old @files)
  claim every contents: Contents {
    if succeeds and @files.holds(contents) and (old self).is_from(contents) {
      @is_from(contents) and result.is_in(contents.joined())
    }
  }

  repeat = @extend_backward(Repeat { start: at, end: at, distance }, floor)
  @extend_forward(repeat)
}

// Returns the repeat with its end moved to the first byte that differs, or to the end of the block.
pub fn Input.extend_forward(edit self, repeat: Repeat) -> Repeat {
  claim if succeeds { result.start == repeat.start and result.end >= repeat.end }
  claim identical(@files, old @files)
  claim every contents: Contents {
    if succeeds
        and @files.holds(contents)
        and (old self).is_from(contents)
        and repeat.is_in(contents.joined()) {
      @is_from(contents) and result.is_in(contents.joined())
    }
  }

  var end = repeat.end, step = first_step
  while end < @block.end() {
    // Each byte that `end` has moved over was compared.
    invariant every contents: Contents {
      if @files.holds(contents)
          and (old self).is_from(contents)
          and repeat.is_in(contents.joined()) {
        @is_from(contents) and repeats(contents.joined(), repeat.start, end, repeat.distance)
      }
    }

    count = min(step, @block.end() - end)
    @fetch(end, end + count, repeat.distance)
    (earlier, later) = @sides(end, end + count, repeat.distance)
    same = later.common_prefix(earlier).size
    end += same
    if same < count { break }
    step = min(2 * step, max_step)
  }

  Repeat { ..repeat, end }
}

fn Input.extend_backward(edit self, repeat: Repeat, floor: Size) -> Repeat {
  claim identical(@files, old @files)
  claim every contents: Contents {
    if succeeds
        and @files.holds(contents)
        and (old self).is_from(contents)
        and repeat.is_in(contents.joined()) {
      @is_from(contents) and result.is_in(contents.joined())
    }
  }

  lowest = max(floor, repeat.distance)
  var start = repeat.start, step = first_step
  while start > lowest {
    // Each byte that `start` has moved over was compared.
    invariant every contents: Contents {
      if @files.holds(contents)
          and (old self).is_from(contents)
          and repeat.is_in(contents.joined()) {
        @is_from(contents) and repeats(contents.joined(), start, repeat.end, repeat.distance)
      }
    }

    count = min(step, start - lowest)
    @fetch(start - count, start, repeat.distance)
    (earlier, later) = @sides(start - count, start, repeat.distance)
    same = later.common_suffix(earlier).size
    start -= same
    if same < count { break }
    step = min(2 * step, max_step)
  }

  Repeat { ..repeat, start }
}

// Brings the bytes from `start` to `end` into memory, and those `distance` before them. It reads a
// little more, so that one read serves the first step backward and the first step forward.
fn Input.fetch(edit self, start: Size, end: Size, distance: Size) {
  claim identical(@files, old @files)
  claim every contents: Contents {
    if succeeds and @files.holds(contents) and (old self).is_from(contents) { @is_from(contents) }
  }

  // It stops at the block's end. Bytes past that aren't in the checksum yet, so an edit to them
  // could leave a stale buffer that no second reading would notice.
  ample_end = max(end, min(end + first_step, @block.end()))
  if not @block.has(start, end) and not @later.has(start, end) {
    @later.load(@files, start, ample_end)
  }

  (from, to) = (start - distance, end - distance)
  if not @block.has(from, to) and not @earlier.has(from, to) {
    @earlier.load(@files, from, ample_end - distance)
  }
}

// Returns the earlier and the later bytes that `fetch` brought in.
fn Input.sides(self, start: Size, end: Size, distance: Size) -> ([u8], [u8]) {
  (from, to) = (start - distance, end - distance)
  earlier = if @block.has(from, to) { @block.part(from, to) } else { @earlier.part(from, to) }
  later = if @block.has(start, end) { @block.part(start, end) } else { @later.part(start, end) }
  (earlier, later)
}
