import file_details
import server/scenarios { CommandResult, main_host, read_file, run_command }
import ./machine { all_names, failure, is_file_kept, with_paths, with_tool }

pub fn temporary_name(operand: Str) -> CommandResult {
  failure(2, "{operand} has or leads to the name of a temporary file")
}

pub fn out_is(role: Str) -> CommandResult { failure(2, "--out is the {role} file") }

pub fn irregular(operand: Str) -> CommandResult {
  failure(2, "{operand} has to be a regular file, since parts of it are reread")
}

pub fn missing(path: Str) -> CommandResult { failure(3, "\"{path}\": no such file or folder") }

fn invalid(path: Str) -> CommandResult {
  failure(3, "\"{path}\": the path or the operation is invalid")
}

pub fn irregular_out() -> CommandResult {
  failure(2, "--remove needs --out to be a regular file, and not a device or a stream")
}

fn linked_file() -> CommandResult {
  failure(2, "--remove would free nothing, since FILE is a symbolic link")
}

pub fn file_is_base() -> CommandResult {
  failure(2, "--remove would delete the base file, which restoring needs")
}

pub fn existing_out() -> CommandResult {
  failure(2, "--remove never replaces a file, and --out already exists")
}

// Each line also has the fault of the next, or of a later one where the two can't meet.
fn expect_in_order(command: Str, lines: [(Str, CommandResult)]) {
  with_paths(() => {
    names = all_names()
    for (arguments, expected) in lines { expect run_command("{command} {arguments}") == expected }
    expect all_names() == names
  })
}

test "pack makes its refusals in order" with scenarios {
  expect_in_order("pack", [
    (".a.saving~ --base .b.saving~ -o .c.saving~", temporary_name("FILE")),
    ("dir --base .b.saving~ -o .c.saving~", temporary_name("BASE")),
    ("dir --base dir -o .c.saving~", temporary_name("--out")),
    ("dir --base dir -o dir", out_is("base")),
    ("dir --base link/.. -o dir", irregular("BASE")),
    ("dir --base gone -o dir", out_is("input")),
    ("dir --base gone -o new/", irregular("FILE")),
    ("new --base gone -o new/", missing("new")),
    ("file --base gone -o new/", missing("gone")),
    ("file -o new/", invalid("new/")),
  ])
}

test "pack --remove makes its refusals in order" with scenarios {
  expect_in_order("pack --remove", [
    (".a.saving~ --base .b.saving~ -o .c.saving~", temporary_name("FILE")),
    ("link --base .b.saving~", temporary_name("BASE")),
    ("link --base link -o .c.saving~", temporary_name("--out")),
    ("link --base link", failure(2, "--remove needs --out")),
    ("link --base link -o dir", irregular_out()),
    ("link --base link -o out", linked_file()),
    ("file --base file -o file", file_is_base()),
    ("dir --base out -o out", out_is("base")),
    ("file --base dir -o file", irregular("BASE")),
    ("file --base gone -o file", out_is("input")),
    ("dir --base gone -o out", irregular("FILE")),
    ("new --base gone -o out", missing("new")),
    ("file --base gone -o out", missing("gone")),
    ("file --base gone -o new/", missing("gone")),
    ("file -o new/", invalid("new/")),
    ("file -o out", existing_out()),
  ])
}

test "restore makes its refusals in order" with scenarios {
  expect_in_order("restore", [
    (".a.saving~ --base .b.saving~ -o .c.saving~", temporary_name("FILE")),
    ("dir --base .b.saving~ -o dir/", temporary_name("BASE")),
    ("dir --base dir -o .c.saving~", temporary_name("--out")),
    ("dir --base dir -o dir/", invalid("dir/")),
    ("dir --base dir -o dir", out_is("base")),
    ("packed --base dir -o packed", irregular("BASE")),
    ("packed --base gone -o packed", out_is("input")),
    ("new --base gone -o lost/x", missing("new")),
    ("packed --base gone -o lost/x", missing("gone")),
    ("file -o lost/x", missing("lost/x")),
  ])
}

test "pack refuses what it can't do" with scenarios {
  with_tool(() => {
    expect run_command("pack x") == missing("x")
    expect run_command("pack file -o ./file") == out_is("input")
    expect is_file_kept()
    expect run_command("pack .") == irregular("FILE")
    expect run_command("pack").exit_code == 2
    expect run_command("--help").stdout.contains("usage")
  })
}

test "restore refuses an --out that can only be a folder, and names it as typed" with scenarios {
  out = each("new/", ".", "..")
  with_tool(() => {
    expect run_command("pack file -o packed") == CommandResult {}
    expect run_command("restore packed -o {out}") == invalid(out)
  })
}

// The machine has a folder, a link to it and a file by these names, and nothing named "new".
table PathPart | text: Str {
  folder       | "dir"
  link         | "link"
  file         | "out"
  missing      | "new"
  dot          | "."
  dots         | ".."
}

test "any --out that can only be a folder is refused as typed, and makes nothing" (
  parts: List<PathPart>,
) with scenarios {
  command = each("pack file", "restore packed")
  out = (
    parts.first_items(3).map(part => part.text) + [each(".", "..", "new/", "link/", "./")]
  ).join("/")
  with_paths(() => {
    names = all_names()
    expect run_command("{command} -o {out}") == invalid(out)
    expect all_names() == names
  })
}

test "an --out whose folder can't be opened is named in full" with scenarios {
  command = each("pack file", "restore packed")
  (out, reason) = each(
    ("new/x", "no such file or folder"),
    ("dir/new/x", "no such file or folder"),
    ("out/x", "it isn't a folder"),
  )

  with_paths(() => {
    expect run_command("{command} -o {out}") == failure(3, "\"{out}\": {reason}")
  })
}

test "a base that's the output, isn't a regular file or can't be read is refused" with scenarios {
  command = each("pack file", "restore packed")
  with_paths(() => {
    main_host().run_function(() => {
      file_details.make_symlink("out", "to_out")
      file_details.chmod("base", 0)
    })

    for (base, out) in [("out", "./out"), ("to_out", "out"), ("out", "to_out")] {
      expect run_command("{command} --base {base} -o {out}") == out_is("base")
    }

    expect run_command("{command} --base link -o out") == irregular("BASE")
    expect run_command("{command} --base new -o out") == missing("new")
    expect run_command("{command} --base base -o out") == failure(3, "{io.error("base", :denied)}")
    expect read_file("out") == "old"
  })
}

test "--remove is refused before anything is written" with scenarios {
  with_paths(() => {
    main_host().run_function(() => {
      file_details.make_symlink("file", "to_file")
      file_details.make_symlink("new", "to_new")
      file_details.make_symlink("out", "to_out")
      file_details.make_pipe("pipe", 0o600)
      file_details.make_symlink("pipe", "to_pipe")
    })

    names = all_names()
    for out in ["dir", "link", ".", "pipe", "to_pipe", "/dev/stdout", "/dev/nul"] {
      expect run_command("pack file -o {out} --remove") == irregular_out()
    }

    for file in ["to_file", "to_new", "link"] {
      expect run_command("pack {file} -o out --remove") == linked_file()
    }

    for name in ["file", "./file", "link/../file", "to_file"] {
      expect run_command("pack file --base {name} -o out --remove") == file_is_base()
      expect run_command("pack file -o {name} --remove") == out_is("input")
    }

    expect run_command("pack file -o new/ --remove") == invalid("new/")

    // An output that exists is the last thing to be refused.
    for out in ["out", "to_out"] {
      expect run_command("pack file -o {out} --remove") == existing_out()
      expect run_command("pack file --base out -o {out} --remove") == out_is("base")
      expect run_command("pack dir -o {out} --remove") == irregular("FILE")
      expect run_command("pack new -o {out} --remove") == missing("new")
    }

    expect all_names() == names and read_file("out") == "old"
  })
}
