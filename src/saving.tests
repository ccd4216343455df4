import random
import system { FakeDisk }
import unix { FileInfo }
import server/scenarios { check_all_or_nothing, check_concurrent, read_file, run_command }
import ./machine { failure, with_packed_file, with_tool }

table Writing       | arguments: Str {
  pack              | "pack file -o out"
  restore           | "restore packed -o out"
  pack_with_base    | "pack file --base base -o out"
  restore_with_base | "restore based --base base -o out"
}

test "after a kill, a power cut or a disk failure, the output is old or complete" with scenarios {
  set_time_limit(120s)
  command = each(Writing.all)
  with_packed_file(() => check_all_or_nothing(command.arguments))
}

test "a restore that runs out of disk says so, and leaves its output as it was" with scenarios {
  with_packed_file(() => {
    Disk.write_at.answer_next(:failed(:full))
    expect run_command("restore packed -o out") == failure(3, "\"out\": the disk is full")
    expect read_file("out") == "old"
  })
}

test "two commands that write one file act as if one ran after the other" with scenarios {
  (first, second) = (each(Writing.all), each(Writing.all))
  with_packed_file(() => check_concurrent(first.arguments, second.arguments))
}

test "pack prints to /dev/stdout, and doesn't take a mistyped device for a new file"
    with scenarios {
  with_tool(() => {
    expect run_command("pack file -o /dev/stdout").stdout.starts_with("DRR")
    expect run_command("pack file -o /dev/nul").exit_code == 3 and read_file("/dev/nul") is none
  })
}

type PartSize = Int where 0 <= it <= 100_000

test "a new file gets its parts in order, whatever their sizes" (sizes: List<PartSize>)
    with Fs, Disk, FileInfo, FileControl = FakeDisk.new() {
  var rng = random.new(1)
  parts = sizes.first_items(20).map(size => rng.bytes(size))
  _ = save_new_in(io.Folder.open_to_edit("."), "new", 0o600, add => for part in parts { add(part) })
  expect io.read("new") == parts.join([])
}
