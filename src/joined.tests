import system { FakeDisk }
import ./fixtures { open_with }

with Fs, Disk, FileInfo, FileControl = FakeDisk.new()

test "any part reads as it would from the two files joined" (
  first: List<u8>,
  second: List<u8>,
  choices: [u8; 2],
) {
  (base, file) = (open_with("base", first), open_with("file", second))
  files = Joined.new(file, base)
  end = Int(choices[0]) % (files.size + 1)
  start = Int(choices[1]) % (end + 1)
  var into = List.filled(end - start, u8(0))
  files.read(start, edit into)
  expect into == (first + second)[start..end]
}

test "the file that shrinks or grows is the one that's named" {
  (base, file) = (open_with("base", "abc"), open_with("file", "def"))
  files = Joined.new(file, base)
  editor = io.open_to_write("./{each("base", "file")}")
  var into = [u8(0); 6]
  editor.resize(2)
  expect files.read(0, edit into) fails io.Error { path: editor.name, reason: :changed, .. }
  editor.resize(4)
  expect files.check_ends() fails io.Error { path: editor.name, reason: :changed, .. }
}
