import io
import system { Disk, FakeDisk }

with Fs, Disk, FileInfo, FileControl = FakeDisk.new()

test "a reread gives what was added, and notices a file that has shrunk" {
  file = io.open_to_write("out")
  var draft = Draft.new(file.handle.id()), into = [u8(0); 3]
  draft.add("abc")
  draft.add("def")
  draft.reread(2, edit into)
  expect into == "cde".bytes and file.read_all() == "abcdef".bytes

  file.resize(4)
  expect draft.reread(2, edit into) fails FsError.changed
}
