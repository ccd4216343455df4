// These tests run the real main on a simulated machine.
import codec
import server/scenarios { CommandResult, read_file, read_file_bytes, run_command }

fn with_tool(scene: fn()) {
  scenarios.run(main, autostart: false, files: [("in", "abc")], scene)
}

fn failure(exit_code: Int, message: Str) -> CommandResult {
  CommandResult { exit_code, stderr: "distant: {message}\n" }
}

test "a small file is packed as one remainder" with scenarios {
  with_tool(() => {
    expect run_command("pack in -o out") == CommandResult {}

    // The published XXH64 of "abc" is 44bc2cf5ad770999.
    expect codec.hex(read_file_bytes("out") else [])
      == "4452520103" + "06616263" + "990977adf52cbc44"
  })
}

test "pack refuses what it can't do" with scenarios {
  with_tool(() => {
    expect run_command("pack x") == failure(3, "\"x\": no such file or folder")
    expect run_command("pack in -o ./in") == failure(2, "--out is the input file")
    expect read_file("in") == "abc"
    expect run_command("pack").exit_code == 2
    expect run_command("--help").stdout.contains("usage")
  })
}

test "restore undoes pack, from a file or standard input" with scenarios {
  with_tool(() => {
    expect run_command("pack in -o packed") == CommandResult {}
    expect run_command("restore packed -o a") == CommandResult {}
    expect run_command("restore -o ./b", input: read_file_bytes("packed") else [])
      == CommandResult {}
    expect read_file("a") == "abc" and read_file("b") == "abc"
  })
}

test "a restore that fails leaves its output as it was" with scenarios {
  with_tool(() => {
    expect run_command("restore -o in", input: "hello")
      == failure(1, "can't restore: it isn't packed data")
    expect run_command("restore -o in", input: "DRR\u{1}\u{1}\u{2}xchecksum")
      == failure(1, "can't restore: it's damaged: the checksum doesn't match")
    expect run_command("restore x -o in") == failure(3, "\"x\": no such file or folder")
    expect run_command("restore in -o in") == failure(2, "--out is the input file")
    expect read_file("in") == "abc"
  })
}
