// A simulated machine that runs the real main, for the tests of each part of a command.
import file_details
import io
import system
import unix
import server/scenarios { CommandResult, main_host, read_file, run_command, write_file }
import ./main

pub const file_text = "abc".repeat(400)
const base_text = "def".repeat(400)
pub const monday: [u8] = embed "../test/monday.txt"
pub const tuesday: List<u8> = concat(["-- Tuesday\n", monday[..10_000], "-- end\n"])
pub const listing: [u8] = embed "../test/listing.txt"

// The machine starts with "file" and "base", for use as FILE and BASE.
pub fn with_tool(scene: fn()) {
  scenarios.run(
    main.main,
    autostart: false,
    files: [("file", file_text), ("base", base_text)],
    scene,
  )
}

// Adds FILE's packed forms without and with BASE, and an old "out" that a command would replace.
pub fn with_packed_file(scene: fn()) {
  with_tool(() => {
    write_file("out", "old")
    expect run_command("pack file -o packed") == CommandResult {}
    expect run_command("pack file --base base -o based") == CommandResult {}
    scene()
  })
}

// Adds a folder "dir", and a "link" to it.
pub fn with_paths(scene: fn()) {
  with_packed_file(() => {
    main_host().run_function(() => {
      io.make_folders("dir")
      file_details.make_symlink("dir", "link")
    })

    scene()
  })
}

pub fn failure(exit_code: Int, message: Str) -> CommandResult {
  CommandResult { exit_code, stderr: "distant: {message}\n" }
}

pub fn is_file_kept() -> Bool { read_file("file") == file_text }

pub fn all_names() -> List<Text> {
  main_host().run_function(() => io.walk("/here", _ => true).map(entry => entry.path.display()))
}

// The names in the working folder that start with a dot, as an unfinished output's does.
pub fn hidden_names() -> List<Text> {
  main_host().run_function(() => io.list_names(".")).filter(name => name.starts_with("."))
}

pub fn details_of(path: Str) -> unix.Metadata {
  main_host().run_function(() => file_details.metadata(system.any_path(path), false))
    else panic("it's missing")
}
