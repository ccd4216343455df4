// The file that's being packed. One block of it is in memory, and the rest is reread when needed.
//
// Every copy comes from this module, which only makes one of bytes that it has compared.
import io
import ./checksum { Checksum }
import ./outlet { Outlet, Parcel }
import ./packed { repeats }

// Most repeats are short, so a comparison starts with a small step and doubles it from there.
const first_step = 2 << 10
const max_step = 256 << 10

// The bytes from `start` to `end` are the same as those `distance` before them.
pub type Repeat { pub readonly start: Size, pub readonly end: Size, pub readonly distance: Size }
  where 1 <= distance <= start <= end

pub fn Repeat.size(self) -> Size { @end - @start }

pub spec fn Repeat.is_in(self, contents: [u8]) -> Bool {
  repeats(contents, @start, @end, @distance)
}

// A part of the file that's in memory.
pub type Block { pub readonly start: Size = 0, pub readonly bytes: List<u8> = [] }

pub fn Block.end(self) -> Int { @start + @bytes.size }

spec fn Block.is_from(self, contents: [u8]) -> Bool {
  @bytes.size == 0
    or (@start + @bytes.size <= contents.size
      and every i in 0..@bytes.size { @bytes[i] == contents[@start + i] })
}

fn Block.has(self, start: Size, end: Size) -> Bool { @start <= start and end <= @end() }

fn Block.part(self, start: Size, end: Size) -> [u8] { @bytes[start - @start..end - @start] }

fn Block.load(edit self, file: io.File, start: Size, end: Size) {
  require start <= end
  claim if succeeds { @start == start and @end() == end }
  claim every contents: List<u8> {
    if succeeds and io.holds(file.name, contents) { @is_from(contents) }
  }

  @start = start
  @bytes.truncate(end - start)
  @bytes.grow_to(end - start, 0)
  if file.read_at(start, edit @bytes) < @bytes.size { fail file.error(:changed) }
}

// Reads the whole file afresh, and returns its checksum.
pub fn checksum_of(file: io.File) -> Checksum {
  claim every contents: List<u8> {
    if succeeds and io.holds(file.name, contents) { result.bytes == contents }
  }

  size = file.size()
  var block = Block {}, checksum = Checksum.new()
  for start in 0..size by max_step {
    invariant every contents: List<u8> {
      if io.holds(file.name, contents) { checksum.bytes == contents[..min(start, size)] }
    }

    block.load(file, start, min(start + max_step, size))
    checksum.add(block.bytes)
  }

  checksum
}

pub type Input {
  file: read io.File,
  pub readonly size: Size,
  pub readonly block: Block = Block {},

  // The two sides of a comparison, where they're outside the block.
  earlier: Block = Block {},
  later: Block = Block {},
}

pub fn Input.new(file: io.File) -> Input { Input { file, size: file.size() } }

pub spec fn Input.name(self) -> Str { @file.name }

// Whether all that's in memory agrees with a file that has these contents.
pub spec fn Input.is_from(self, contents: [u8]) -> Bool {
  @size == contents.size
    and @block.is_from(contents)
    and @earlier.is_from(contents)
    and @later.is_from(contents)
}

// Replaces the block with the file's bytes from `start` to `end`.
pub fn Input.load(edit self, start: Size, end: Size) { @block.load(@file, start, end) }

// Sends the file's bytes from `start` to `end`, which is no later than the block's end.
pub fn Input.send(
  edit self,
  start: Size,
  end: Size,
  edit outlet: Outlet,
  add: fn(Parcel) fails io.Error,
) {
  require start < end <= @block.end(), end <= @size
  claim @name() == (old self).name()
  claim every contents: List<u8> {
    if succeeds and io.holds(@name(), contents) and (old self).is_from(contents) {
      @is_from(contents) and outlet.sent == old outlet.sent + contents[start..end]
    }
  }

  reread_end = min(end, @block.start)
  var at = start
  while at < reread_end {
    invariant start <= at <= end and (at == start or at <= reread_end)
    invariant every contents: List<u8> {
      if io.holds(@name(), contents) and (old self).is_from(contents) {
        @is_from(contents) and outlet.sent == old outlet.sent + contents[start..at]
      }
    }

    @later.load(@file, at, min(at + max_step, reread_end))
    outlet.send(@later.bytes, add)
    at = @later.end()
  }

  if at < end { outlet.send(@block.part(at, end), add) }
}

// Fails if the file goes on past its size, as one in /proc does.
pub fn Input.check_end(self) {
  if @file.read_exact(@size, 1) is not none { fail @file.error(:changed) }
}

// Returns the longest repeat at this distance that touches `at`, starts no earlier than `floor`,
// and ends within the block. It's empty if the distance was a wrong guess.
pub fn Input.repeat_around(edit self, at: Size, distance: Size, floor: Size) -> Repeat {
  require 1 <= distance <= at, floor <= at <= @size
  claim @name() == (old self).name()
  claim every contents: List<u8> {
    if succeeds and io.holds(@name(), contents) and (old self).is_from(contents) {
      @is_from(contents) and result.is_in(contents)
    }
  }

  repeat = @extend_backward(Repeat { start: at, end: at, distance }, floor)
  @extend_forward(repeat)
}

// Returns the repeat with its end moved to the first byte that differs, or to the end of the block.
pub fn Input.extend_forward(edit self, repeat: Repeat) -> Repeat {
  claim if succeeds { result.start == repeat.start and result.end >= repeat.end }
  claim @name() == (old self).name()
  claim every contents: List<u8> {
    if succeeds
        and io.holds(@name(), contents)
        and (old self).is_from(contents)
        and repeat.is_in(contents) {
      @is_from(contents) and result.is_in(contents)
    }
  }

  var end = repeat.end, step = first_step
  while end < @block.end() {
    // Each byte that `end` has moved over was compared.
    invariant every contents: List<u8> {
      if io.holds(@name(), contents) and (old self).is_from(contents) and repeat.is_in(contents) {
        @is_from(contents) and repeats(contents, repeat.start, end, repeat.distance)
      }
    }

    count = min(step, @block.end() - end)
    @fetch(end, end + count, repeat.distance)
    (earlier, later) = @sides(end, end + count, repeat.distance)
    same = later.common_prefix(earlier).size
    end += same
    if same < count { break }
    step = min(2 * step, max_step)
  }

  Repeat { ..repeat, end }
}

fn Input.extend_backward(edit self, repeat: Repeat, floor: Size) -> Repeat {
  claim @name() == (old self).name()
  claim every contents: List<u8> {
    if succeeds
        and io.holds(@name(), contents)
        and (old self).is_from(contents)
        and repeat.is_in(contents) {
      @is_from(contents) and result.is_in(contents)
    }
  }

  lowest = max(floor, repeat.distance)
  var start = repeat.start, step = first_step
  while start > lowest {
    // Each byte that `start` has moved over was compared.
    invariant every contents: List<u8> {
      if io.holds(@name(), contents) and (old self).is_from(contents) and repeat.is_in(contents) {
        @is_from(contents) and repeats(contents, start, repeat.end, repeat.distance)
      }
    }

    count = min(step, start - lowest)
    @fetch(start - count, start, repeat.distance)
    (earlier, later) = @sides(start - count, start, repeat.distance)
    same = later.common_suffix(earlier).size
    start -= same
    if same < count { break }
    step = min(2 * step, max_step)
  }

  Repeat { ..repeat, start }
}

// Brings the bytes from `start` to `end` into memory, and those `distance` before them. It reads a
// little more, so that one read serves the first step backward and the first step forward.
fn Input.fetch(edit self, start: Size, end: Size, distance: Size) {
  claim @name() == (old self).name()
  claim every contents: List<u8> {
    if succeeds and io.holds(@name(), contents) and (old self).is_from(contents) {
      @is_from(contents)
    }
  }

  // It stops at the block's end. Bytes past that aren't in the checksum yet, so an edit to them
  // could leave a stale buffer that no second reading would notice.
  ample_end = max(end, min(end + first_step, @block.end()))
  if not @block.has(start, end) and not @later.has(start, end) {
    @later.load(@file, start, ample_end)
  }

  (from, to) = (start - distance, end - distance)
  if not @block.has(from, to) and not @earlier.has(from, to) {
    @earlier.load(@file, from, ample_end - distance)
  }
}

// Returns the earlier and the later bytes that `fetch` brought in.
fn Input.sides(self, start: Size, end: Size, distance: Size) -> ([u8], [u8]) {
  (from, to) = (start - distance, end - distance)
  earlier = if @block.has(from, to) { @block.part(from, to) } else { @earlier.part(from, to) }
  later = if @block.has(start, end) { @block.part(start, end) } else { @later.part(start, end) }
  (earlier, later)
}
