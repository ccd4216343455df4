import random
import system { FakeDisk }
import unix { FileInfo }

type PartSize = Int where 0 <= it <= 100_000

test "a new file gets its parts in order, whatever their sizes" (sizes: List<PartSize>)
    with Fs, Disk, FileInfo, FileControl = FakeDisk.new() {
  var rng = random.new(1)
  parts = sizes.first_items(20).map(size => rng.bytes(size))
  _ = save_new_in(io.Folder.open_to_edit("."), "new", 0o600, add => for part in parts { add(part) })
  expect io.read("new") == parts.join([])
}
