import server/scenarios { CommandResult, read_file, read_file_bytes, run_command, write_file }
import ./machine { with_packed_file, with_tool }
import ./refusals { out_is }

test "--memory counts in powers of 1,024, and is 64M by default" {
  for (text, bytes) in [("64", 64), ("500K", 512_000), ("16M", 16_777_216), ("5G", 5_368_709_120)] {
    expect Memory.read(text)?.bytes == bytes
  }

  options = Pack { out: none, base: none, verbose: false, read_once: false, remove: false }
  expect options.memory.bytes == 67_108_864
}

test "a memory limit that's too small or isn't a size is refused" with scenarios {
  with_tool(() => {
    result = run_command("pack file --memory={each("63", "0", "-1", "lots", "99999999999G")}")
    expect result.exit_code == 2 and result.stderr.contains("must be a size of at least 64 bytes")
  })
}

test "--read-once is an option of pack alone" with scenarios {
  rows = "id,name\n1,Ann\n2,Bo\n".repeat(200)
  with_tool(() => {
    write_file("a.txt", rows)
    expect run_command("pack a.txt -o a.drr --read-once") == CommandResult {}
    expect run_command("restore a.drr -o b.txt") == CommandResult {}
    expect read_file("b.txt") == rows

    refusal = run_command("restore a.drr -o c.txt --read-once")
    expect refusal.exit_code == 2 and refusal.stderr.contains("--read-once")
    expect run_command("pack a.txt -o a.txt --read-once") == out_is("input")
  })
}

test "--remove is an option of pack alone" with scenarios {
  with_packed_file(() => {
    expect run_command("pack --help").stdout.contains("--remove")
    refusal = run_command("restore packed -o new --remove")
    expect refusal.exit_code == 2 and refusal.stderr.contains("--remove")
    expect read_file_bytes("packed") is not none and read_file("new") is none
  })
}
