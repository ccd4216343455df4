// The file that's being restored. Its newest bytes are in memory, and older ones are reread.
import system { FileId }
import ./checksum
import ./draft { Draft }
import ./packed { repeats }

const max_size = Size.largest()

pub type Output {
  pub readonly draft: Draft,
  buffer: List<u8>,
  held: Size = 0,  // how many bytes at the start of the buffer come after the draft's
} where held <= buffer.size, buffer.size > 0, draft.size + held <= max_size
  claim every method {
    @draft.file == old @draft.file and if old @draft.was_misread { @draft.was_misread }
  }

// `file` has to be empty, and open for both reading and writing.
pub fn Output.new(file: FileId, buffer_size: Size = 1 << 20) -> Output {
  require buffer_size > 0
  claim result.draft.file == file and result.size() == 0 and not result.draft.was_misread

  Output { draft: Draft.new(file), buffer: List.filled(buffer_size, u8(0)) }
}

pub fn Output.size(self) -> Size { @draft.size + @held }

// All the bytes so far, in the file and then in memory.
pub spec fn Output.bytes(self) -> [u8] {
  claim result.size == @size()

  @draft.bytes + @buffer[..@held]
}

pub fn Output.add(edit self, bytes: [u8]) {
  require @size() + bytes.size <= max_size
  claim if succeeds { @size() == (old self).size() + bytes.size }
  claim if succeeds { @bytes() == (old self).bytes() + bytes }

  var done = 0
  while done < bytes.size {
    invariant @bytes() == (old self).bytes() + bytes[..done]

    count = min(bytes.size - done, @make_room())
    @buffer[@held..@held + count].copy_from(bytes[done..done + count])
    @held += count
    done += count
  }
}

// Adds `size` bytes, each of which is the same as the one `distance` before it.
pub fn Output.repeat(edit self, size: Size, distance: Size) {
  require 1 <= distance <= @size(), @size() + size <= max_size
  claim if succeeds { @size() == (old self).size() + size }
  claim if succeeds { (old self).bytes().is_prefix_of(@bytes()) }
  claim if succeeds and not @draft.was_misread {
    repeats(@bytes(), (old self).size(), @size(), distance)
  }

  spec start = @size()
  spec var periods = 1
  var from = @size() - distance, left = size
  while left > 0 {
    invariant @size() + left == start + size and (old self).bytes().is_prefix_of(@bytes())

    // `from` is always a whole number of distances back, so the bytes there are the right ones.
    invariant start - distance <= from and periods >= 1 and @size() - from == periods * distance
    invariant if not @draft.was_misread { repeats(@bytes(), start, @size(), distance) }

    spec before = @bytes()
    behind = @size() - from
    count = @add_earlier(from, min(left, behind))
    proof if not @draft.was_misread { run_goes_on(before, start, distance, periods, count) }
    left -= count

    // Once all the bytes since `from` have been repeated, they're there twice. So staying at `from`
    // doubles the next step, and a long run of one byte doesn't take a step for each.
    if count < behind { from += count }
    spec periods = if count < behind { periods } else { 2 * periods }
  }
}

// Writes what's left, and returns the checksum of all the bytes.
pub fn Output.finish(edit self) -> [u8; 8] {
  claim if succeeds {
    @draft.bytes == (old self).bytes() and result == checksum.of(@draft.bytes)
  }

  @flush()
  @draft.checksum.digest()
}

// Adds some of the `most` bytes at `from`, as many as one step can move, and returns how many.
fn Output.add_earlier(edit self, from: Size, most: Size) -> Size {
  require from + most <= @size(), @size() + most <= max_size
  claim if succeeds { result <= most and @size() == (old self).size() + result }
  claim if succeeds { (old self).bytes().is_prefix_of(@bytes()) }
  claim if succeeds and not @draft.was_misread {
    @bytes() == (old self).bytes() + (old self).bytes()[from..from + result]
  }

  var count = min(most, @make_room())
  if from >= @draft.size {
    @buffer.copy_items(from - @draft.size, @held, count)
  } else {
    count = min(count, @draft.size - from)
    @draft.reread(from, edit @buffer[@held..@held + count])
  }

  @held += count
  count
}

// Returns the number of free bytes in the buffer, after emptying it if there were none.
fn Output.make_room(edit self) -> Size {
  claim if succeeds { @bytes() == (old self).bytes() }

  if @held == @buffer.size { @flush() }
  @buffer.size - @held
}

fn Output.flush(edit self) {
  @draft.add(@buffer[..@held])
  @held = 0
}

// A run goes on if bytes are added from a whole number of its periods back.
proof fn run_goes_on(bytes: [u8], start: Int, period: Int, periods: Int, count: Int) {
  spec from = bytes.size - periods * period

  require repeats(bytes, start, bytes.size, period), periods >= 1
  require start - period <= from, 0 <= count <= periods * period

  claim repeats(bytes + bytes[from..from + count], start, bytes.size + count, period)

  same_periods_back(bytes, start, period, periods - 1)
}

proof fn same_periods_back(bytes: [u8], start: Int, period: Int, periods: Int) {
  spec back = periods * period

  require repeats(bytes, start, bytes.size, period), periods >= 0
  decreases periods

  claim every i in start - period + back..bytes.size { bytes[i] == bytes[i - back] }

  if periods > 0 { same_periods_back(bytes, start, period, periods - 1) }
}
