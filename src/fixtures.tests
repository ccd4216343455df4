// Helpers that the tests of several modules share.
import io
import random
import system { FakeDisk }
import ./output { Output }
import ./restore

with Fs, Disk, FileInfo, FileControl = FakeDisk.new()

pub fn noise(seed: Int, size: Size) -> List<u8> {
  var rng = random.new(seed)
  rng.bytes(size)
}

// Puts a file with these bytes on the test's disk, and opens it.
pub fn open_with(name: Str, bytes: [u8]) -> io.File {
  Fs.files[name] = copy bytes
  io.open("./{name}")
}

// The same for a file named "base", if there are bytes for one.
pub fn open_base(bytes: List<u8>?) -> io.File? { open_with("base", try bytes) }

// Restores packed data to a file named "restored", and returns that. The default buffer is so small
// that most copies have to reread the file.
pub fn restored(bytes: [u8], buffer_size: Size = 16, base: List<u8>? = none) -> List<u8> {
  Fs.files["packed"] = copy bytes
  Fs.files["restored"] = []
  file = io.open_to_write("restored")
  var output = Output.new(file.handle.id(), buffer_size)
  restore.restore(io.reader("packed"), open_base(base), edit output)
  file.read_all()
}
