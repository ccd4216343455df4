// The commands with --base. What --remove does about BASE is in removal.tests.
import file_details
import xxh
import server/scenarios {
  CommandResult, main_host, read_file, read_file_bytes, run_command, write_file,
}
import ./fixtures { noise }
import ./machine { failure, monday, tuesday, with_tool }
import ./refusals { out_is }

test "Tuesday's dump is packed against Monday's, and only restores with that" with scenarios {
  needs = "can't restore: it needs a --base of 12,000 bytes with XXH64 6f809a024ec007a7"
  with_tool(() => {
    write_file("mon.txt", monday)
    write_file("renamed.txt", monday)
    write_file("other.txt", concat([monday[..11_998], "0\n"]))
    write_file("tue.txt", tuesday)
    summary = """
      read    10,018 bytes
      copied  10,000 bytes, in 1 copy
      left    18 bytes
      index   1,408 bytes, with a landmark about every 512 bytes
      base    12,000 bytes, 10,000 copied from it

      """
    expect run_command("pack tue.txt --base mon.txt -o tue.drr -v")
      == CommandResult { stderr: summary }
    expect run_command("restore tue.drr --base renamed.txt -o back.txt") == CommandResult {}

    same = run_command("pack back.txt --base tue.txt -o same.drr -v --read-once")
    expect same.exit_code == 0
      and same.stderr.contains("base    10,018 bytes, 10,018 copied from it")

    expect run_command("restore tue.drr -o no.txt") == failure(4, needs)
    expect run_command("restore tue.drr --base other.txt -o no.txt")
      == failure(4, "{needs}, and \"other.txt\" isn't that file")
    expect run_command("restore tue.drr --base mon.txt -o mon.txt") == out_is("base")

    plain = run_command("pack tue.txt -o plain.drr -v")
    expect plain.exit_code == 0 and plain.stderr.contains("left    10,018 bytes")
    expect run_command("restore plain.drr --base other.txt -o plain.txt") == CommandResult {}

    // The base's name and the second reading leave no mark on the data.
    expect run_command("pack tue.txt --base renamed.txt -o twin.drr --read-once")
      == CommandResult {}
    expect read_file_bytes("twin.drr") == read_file_bytes("tue.drr")

    expect read_file_bytes("back.txt") == tuesday and read_file_bytes("plain.txt") == tuesday
    expect read_file("no.txt") is none and read_file_bytes("mon.txt") == monday
  })
}

test "FILE may be its own base, and a base may be empty, but it's still needed" with scenarios {
  (base, line) = each(
    ("file", "base    70,000 bytes, 70,000 copied from it"),
    ("empty", "base    0 bytes, 0 copied from it"),
  )

  bytes = noise(1, 70_000)
  with_tool(() => {
    write_file("file", bytes)
    write_file("empty", "")
    expect run_command("pack file --base {base} -o packed -v").stderr.lines()[4..] == [line]
    expect run_command("restore packed -o out").exit_code == 4
    expect run_command("restore packed --base {base} -o out") == CommandResult {}
    expect read_file_bytes("out") == bytes
    expect run_command("pack file --base {base} -o {base}") == out_is("base")
  })
}

// Stands for "abcabc", as one copy that starts in the base "abc".
fn packed_against_abc() -> List<u8> {
  base = packed.Fingerprint { size: 3, checksum: xxh.xxh64("abc").le_bytes() }
  concat([packed.Header { size: 6, base }.bytes(), [13, 3], xxh.xxh64("abcabc").le_bytes()])
}

test "restore takes its base under any name, with data from a file or standard input"
    with scenarios {
  (base, file) = (each("base", "twin", "link"), each("packed", ""))
  with_tool(() => {
    write_file("base", "abc")
    write_file("twin", "abc")
    write_file("packed", packed_against_abc())
    main_host().run_function(() => file_details.make_symlink("base", "link"))
    expect run_command("restore {file} --base {base} -o out", input: packed_against_abc())
      == CommandResult {}
    expect read_file("out") == "abcabc"
  })
}

test "restore says which base it needs, as xxhsum would print it" with scenarios {
  base = packed.Fingerprint { size: 12_000, checksum: u64(0x00ab_cdef_0123_4567).le_bytes() }
  with_tool(() => {
    expect run_command("restore -o out", input: packed.Header { size: 3, base }.bytes())
      == failure(4, "can't restore: it needs a --base of 12,000 bytes with XXH64 00abcdef01234567")
    expect read_file("out") is none
  })
}

test "restore names a wrong base as typed, and leaves its output as it was" with scenarios {
  (name, bytes) = (each("other", "./other"), each("", "ab", "abd", "abcd"))
  with_tool(() => {
    write_file("out", "old")
    write_file("other", bytes)
    expect run_command("restore --base {name} -o out", input: packed_against_abc()) == failure(
      4,
      "can't restore: it needs a --base of 3 bytes with XXH64 44bc2cf5ad770999, "
        + "and \"{name}\" isn't that file",
    )
    expect read_file("out") == "old"
  })
}

test "a base that changes during a restore is blamed, and gives no file" with scenarios {
  (bytes, changed) = (packed_against_abc(), each("abd", "ab"))
  with_tool(() => {
    write_file("base", "abc")

    // The base has been checked by the time that the rest of the data comes.
    process = scenarios.start_command("restore --base base -o out")
    header = packed.Header { ..packed.read_header(bytes).0, size: 106 }
    process.type_bytes(concat([header.bytes(), packed.Piece.remainder(100).head(), [u8(0); 100]]))
    scenarios.wait(1s)
    main_host().run_function(() => {
      editor = io.open_to_write("base")
      editor.write_at(0, changed)
      editor.resize(changed.size)
    })

    original = concat([[u8(0); 100], "abc", [u8(0); 3]])
    process.type_bytes(concat([[13, 103], xxh.xxh64(original).le_bytes()]))
    process.close_input()
    expect process.wait_for_exit(1m) == 3
    expect process.stderr() == "distant: {io.error("base", :changed)}\n"
      and read_file("out") is none
  })
}
