// Packing and restoring from end to end. The tests of each part of a command are beside its module.
import server/scenarios { CommandResult, read_file, read_file_bytes, run_command, write_file }
import ./fixtures { noise }
import ./machine { all_names, failure, file_text, with_paths, with_tool }
import ./refusals { file_is_base, irregular, missing, out_is }

test "a small file is packed as one remainder" with scenarios {
  with_tool(() => {
    write_file("file", "abc")
    expect run_command("pack file -o out") == CommandResult {}

    // The published XXH64 of "abc" is 44bc2cf5ad770999.
    expect codec.hex(read_file_bytes("out") else [])
      == "4452520103" + "06616263" + "990977adf52cbc44"
  })
}

test "restore undoes pack, from a file or standard input" with scenarios {
  with_tool(() => {
    expect run_command("pack file -o packed") == CommandResult {}
    expect run_command("restore packed -o a") == CommandResult {}
    expect run_command("restore -o ./b", input: read_file_bytes("packed") else [])
      == CommandResult {}
    expect read_file("a") == file_text and read_file("b") == file_text
  })
}

test "a restore that fails leaves its output as it was" with scenarios {
  with_tool(() => {
    write_file("out", "old")
    expect run_command("restore -o out", input: "hello")
      == failure(1, "can't restore: it isn't packed data")
    expect run_command("restore -o out", input: "DRR\u{1}\u{1}\u{2}xchecksum")
      == failure(1, "can't restore: it's damaged: the checksum doesn't match")
    expect run_command("restore x -o out") == missing("x")
    expect run_command("restore out -o out") == out_is("input")
    expect read_file("out") == "old"
  })
}

// Has 40,000 bytes of noise, and then the first 30,000 of them again.
fn file_with_repeat() -> List<u8> {
  start = noise(1, 40_000)
  concat([start, start[..30_000]])
}

test "--memory limits the index, and --verbose says what was found" with scenarios {
  with_tool(() => {
    write_file("file", file_with_repeat())
    expected = """
      read    70,000 bytes
      copied  30,000 bytes, in 1 copy
      left    40,000 bytes
      index   256 bytes, with a landmark about every 2,048 bytes

      """
    expect run_command("pack file -o packed -m 0.3K -v") == CommandResult { stderr: expected }
    expect run_command("restore packed -o out") == CommandResult {}
    expect read_file_bytes("out") == file_with_repeat()
  })
}

test "an empty file is packed and restored" with scenarios {
  with_tool(() => {
    write_file("empty.txt", "")
    expect run_command("pack empty.txt -o e.drr") == CommandResult {}
    expect run_command("restore e.drr -o e.txt") == CommandResult {}
    expect read_file("e.txt") == ""
  })
}

// Stands for five lines, as the first and a copy.
const five_rows = "DRR\u{1}-\u{12}row 2288\nI\tq3A/h\",8"

test "data is only restored if it's whole, with nothing changed or added" with scenarios {
  with_tool(() => {
    write_file("old.txt", "keep me\n")
    expect run_command("restore -o back.txt", input: five_rows) == CommandResult {}
    expect read_file("back.txt") == "row 2288\n".repeat(5)

    names = all_names()
    expect run_command("restore -o old.txt", input: five_rows.replace("row", "raw"))
      == failure(1, "can't restore: it's damaged: the checksum doesn't match")
    expect run_command("restore -o no.txt", input: five_rows[..five_rows.size - 1])
      == failure(1, "can't restore: it's cut short")
    expect run_command("restore -o no.txt", input: "{five_rows}x")
      == failure(1, "can't restore: there's more data after its end")
    expect all_names() == names and read_file("old.txt") == "keep me\n"
  })
}

const numbered_rows: [u8] = embed "../test/rows.txt"

test "rows are packed in 128 bytes of memory, and a refused pack leaves no trace" with scenarios {
  with_paths(() => {
    write_file("rows.txt", numbered_rows)
    result = run_command("pack rows.txt -o rows.drr -m 128 -v")
    expect result.exit_code == 0 and result.stdout == ""
    expect result.stderr.contains("index   128 bytes")

    names = all_names()
    too_small = run_command("pack rows.txt -o no.drr --memory 63")
    expect too_small.exit_code == 2 and too_small.stderr.contains("at least 64 bytes")
    expect run_command("pack dir -o no.drr") == irregular("FILE")
    expect run_command("pack rows.txt --base ./rows.txt -o no.drr --remove") == file_is_base()
    expect all_names() == names and read_file_bytes("rows.txt") == numbered_rows
  })
}
