// The file that's being packed. One block of it is in memory, and the rest is reread when needed.
import io

pub type Input {
  file: read io.File,
  pub readonly size: Size,
  pub readonly start: Size = 0,  // where `block` is in the file
  pub readonly block: List<u8> = [],
}

pub fn Input.new(file: io.File) -> Input { Input { file, size: file.size() } }

pub fn Input.end(self) -> Size { @start + @block.size }

// Replaces the block with the file's bytes from `start` to `end`.
pub fn Input.load(edit self, start: Size, end: Size) {
  require start <= end

  @start = start
  @block.truncate(end - start)
  @block.grow_to(end - start, 0)
  read_whole(@file, start, edit @block)
}

// Fails if the file goes on past its size, as one in /proc does.
pub fn Input.check_end(self) {
  if @file.read_exact(@size, 1) is not none { fail @file.error(:changed) }
}

fn read_whole(file: io.File, at: Size, edit into: [u8]) {
  if file.read_at(at, edit into) < into.size { fail file.error(:changed) }
}
