// The file that's being restored. Its newest bytes are in memory, and older ones are reread.
import system { FileId }
import ./checksum
import ./draft { Draft }

const max_size = Size.largest()

pub type Output {
  pub readonly draft: Draft,
  buffer: List<u8>,
  held: Size = 0,  // how many bytes at the start of the buffer come after the draft's
} where held <= buffer.size, buffer.size > 0, draft.size + held <= max_size
  claim every pub method { @draft.file == old @draft.file }

// `file` has to be empty, and open for both reading and writing.
pub fn Output.new(file: FileId, buffer_size: Size = 1 << 20) -> Output {
  require buffer_size > 0

  Output { draft: Draft.new(file), buffer: List.filled(buffer_size, u8(0)) }
}

pub fn Output.size(self) -> Size { @draft.size + @held }

pub fn Output.add(edit self, bytes: [u8]) {
  require @size() + bytes.size <= max_size
  claim if succeeds { @size() == (old self).size() + bytes.size }

  var done = 0
  while done < bytes.size {
    count = min(bytes.size - done, @make_room())
    @buffer[@held..@held + count].copy_from(bytes[done..done + count])
    @held += count
    done += count
  }
}

// Adds `size` bytes, each of which is the same as the one `distance` before it.
pub fn Output.repeat(edit self, size: Size, distance: Size) {
  require 1 <= distance <= @size(), @size() + size <= max_size
  claim if succeeds { @size() == (old self).size() + size }

  var from = @size() - distance, left = size
  while left > 0 {
    invariant @size() + left == (old self).size() + size

    behind = @size() - from
    count = @add_earlier(from, min(left, behind))
    left -= count

    // Once all the bytes since `from` have been repeated, they're there twice. So staying at `from`
    // doubles the next step, and a long run of one byte doesn't take a step for each.
    if count < behind { from += count }
  }
}

// Writes what's left, and returns the checksum of all the bytes.
pub fn Output.finish(edit self) -> [u8; 8] {
  claim if succeeds {
    @draft.size == (old self).size() and result == checksum.of(@draft.bytes)
  }

  @flush()
  @draft.checksum.digest()
}

// Adds some of the `most` bytes at `from`, as many as one step can move, and returns how many.
fn Output.add_earlier(edit self, from: Size, most: Size) -> Size {
  require from + most <= @size(), @size() + most <= max_size
  claim if succeeds { result <= most and @size() == (old self).size() + result }

  var count = min(most, @make_room())
  if from >= @draft.size {
    @buffer.copy_items(from - @draft.size, @held, count)
  } else {
    count = min(count, @draft.size - from)
    @draft.reread(from, edit @buffer[@held..@held + count])
  }

  @held += count
  count
}

// Returns the number of free bytes in the buffer, after emptying it if there were none.
fn Output.make_room(edit self) -> Size {
  if @held == @buffer.size { @flush() }
  @buffer.size - @held
}

fn Output.flush(edit self) {
  @draft.add(@buffer[..@held])
  @held = 0
}
