import server/scenarios {
  CommandResult, main_host, read_file, read_file_bytes, run_command, write_file,
}
import ./machine { all_names, hidden_names, is_file_kept, listing, with_paths, with_tool }
import ./refusals { temporary_name }
import ./syncs { hold_at }

test "a FILE, a BASE or an output with a temporary file's name is refused" with scenarios {
  (of_p, of_out) = (".p.af63ed4c8602096f.saving~", ".out.19f79b1921bbcfff.saving~")
  with_tool(() => {
    write_file("f", "one line\n")
    write_file(of_p, "left by a kill\n")
    write_file(of_out, listing)
    write_file("copy.txt", listing)
    expect run_command("pack copy.txt --base copy.txt -o p.drr") == CommandResult {}

    names = all_names()
    expect run_command("pack {of_p} -o p") == temporary_name("FILE")
    expect run_command("pack f --base {of_p} -o p") == temporary_name("BASE")
    expect run_command("restore p.drr --base {of_out} -o out") == temporary_name("BASE")
    expect run_command("pack f -o .f.af63db4c8601ead9.saving~ --remove") == temporary_name("--out")
    expect all_names() == names and read_file("f") == "one line\n"
    expect read_file(of_p) == "left by a kill\n" and read_file_bytes(of_out) == listing
  })
}

// Finds the name that a save of this file uses, by killing one.
fn temporary_name_for(name: Str) -> Text {
  process = hold_at(:output, "pack packed -o {name}")
  process.signal(:kill)
  _ = process.wait_for_exit(1m)
  [left] = hidden_names() else panic("a kill leaves one file")
  scenarios.remove_file(left)
  left
}

// In each of these, "X" stands for a file that's given another name.
table Renaming | arguments: Str                       | file: Str {
  pack_file    | "pack X -o new"                      | "file"
  pack_base    | "pack file --base X -o new"          | "base"
  removal_file | "pack X -o new --remove"             | "file"
  removal_base | "pack file --base X -o new --remove" | "base"
  removal_out  | "pack file -o X --remove"            | "new"
  restore_file | "restore X -o new"                   | "packed"
  restore_base | "restore based --base X -o new"      | "base"
}

// The names come from the library itself, so this would notice if it chose others.
test "no file is lost by having a name that a save would use, however it's reached" with scenarios {
  (command, saved) = (each(Renaming.all), each("new", "file"))
  (way, is_shouted) = (each("NAME", "dir/../NAME", "to_it", "dir/to_link"), each(false, true))
  with_paths(() => {
    temporary = temporary_name_for(saved)
    name = if is_shouted { temporary.upper_ascii() } else { temporary }
    contents = read_file_bytes(command.file)
    main_host().edit_disk(disk => { disk.ignores_case = is_shouted })
    main_host().run_function(() => {
      if contents is not none { io.rename("./{command.file}", "./{name}") }
      file_details.make_symlink(system.any_path(name), "to_it")
      file_details.make_symlink("../to_it", "dir/to_link")
    })

    result = run_command(command.arguments.replace("X", way.replace("NAME", name)))
    if contents is some(bytes) { expect read_file_bytes(name) == bytes }
    if command.file != "file" { expect is_file_kept() }

    // Only a file that's there can show that its disk ignores case.
    expect result.exit_code == if is_shouted and contents is none { 3 } else { 2 }
  })
}

test "only a name that starts with a dot and ends in .saving~ is taken for a temporary one"
    with scenarios {
  with_paths(() => {
    main_host().run_function(() => io.make_folders(".folder.saving~"))
    for name in [
      "x.saving~", ".x.saving", ".x.saving~.drr", ".saving", ".x.SAVING~", ".folder.saving~/x",
    ] {
      expect run_command("pack file -o {name}") == CommandResult {}
      expect run_command("restore {name} --base {name} -o back") == CommandResult {}
    }

    for name in [".saving~", "..saving~", "dir/.x.saving~", "new/.x.saving~"] {
      expect run_command("pack {name}") == temporary_name("FILE")
      expect run_command("pack file -o {name}") == temporary_name("--out")
      expect run_command("restore packed -o {name}") == temporary_name("--out")
    }
  })
}
