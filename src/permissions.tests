import server/scenarios {
  CommandResult, main_host, read_file, read_file_bytes, run_command, write_file,
}
import ./machine { details_of, hidden_names, with_packed_file }
import ./refusals { existing_out }
import ./syncs { hold_at }

type AnyMode = Int where 0 <= it <= 0o777
type Umask = Int where 0 <= it <= 0o177
type Group = Int where 1 <= it <= 3

// Each of these makes "new" from FILE. "to_file" and the like are links, and "new" is missing.
table Making        | arguments: Str {
  pack              | "pack file -o new"
  pack_from_link    | "pack to_file -o new"
  pack_to_link      | "pack file -o to_new"
  pack_and_remove   | "pack file -o new --remove"
  restore           | "restore packed -o new"
  restore_from_link | "restore to_packed -o new"
}

// Each of these makes "new", with a BASE.
table MakingWithBase | arguments: Str                          | has_file: Bool {
  restore            | "restore packed --base base -o new"     | true
  restore_with_link  | "restore packed --base to_base -o new"  | true
  pack               | "pack file --base base -o new"          | true
  pack_with_links    | "pack file --base to_base -o to_new"    | true
  pack_and_remove    | "pack file --base base -o new --remove" | true
  restore_input      | "restore --base base -o new"            | false
}

// Gives both commands' FILE this mode and group.
fn with_source(mode: AnyMode, group: Group, scene: fn()) {
  with_packed_file(() => {
    main_host().run_function(() => {
      for name in ["file", "packed"] {
        file_details.chown("./{name}", none, group)
        file_details.chmod("./{name}", mode)
      }

      file_details.make_symlink("file", "to_file")
      file_details.make_symlink("packed", "to_packed")
      file_details.make_symlink("new", "to_new")
    })

    scene()
  })
}

// The rule for a new output, a permission at a time.
fn expected_mode(mode: AnyMode, is_same_group: Bool, umask: Umask) -> Int {
  var expected = 0o600
  for permission in [4, 2] {
    (for_group, for_others) = (mode & (permission << 3) != 0, mode & permission != 0)
    if for_group and (is_same_group or for_others) { expected += permission << 3 }
    if for_others and (is_same_group or for_group) { expected += permission }
  }

  expected & ~umask
}

// Checks "new" while it's unfinished and afterward. The command's standard input has "packed".
fn expect_mode_and_group(arguments: Str, expected: (Int, Int)) {
  process = hold_at(:output, arguments, input: read_file_bytes("packed") else [])
  unfinished = hidden_names().map(name => details_of(name))
  expect unfinished.map(details => (details.mode, details.group)) == [expected]

  expect process.wait_for_exit(1m) == 0
  expect (details_of("new").mode, details_of("new").group) == expected
}

// A folder that has the set-group-ID bit gives a new file its own group, and not the user's.
test "a new output gives just what FILE does, even while it's unfinished" (
  mode: AnyMode,
  umask: Umask,
  groups: (Group, Group, Group?),
) with scenarios {
  (command, (of_file, of_user, of_folder)) = (each(Making.all), groups)
  with_source(mode | 0o400, of_file, () => {
    if of_folder is some(group) {
      main_host().run_function(() => {
        file_details.chown(".", none, group)
        file_details.chmod(".", 0o2777)
      })
    }

    main_host().edit_disk(disk => { (disk.default_umask, disk.group) = (umask, of_user) })
    group = of_folder else of_user
    expected = (expected_mode(mode, group == of_file, umask), group)
    expect_mode_and_group(command.arguments, expected)
  })
}

test "a new output gives just what both FILE and BASE do, even while it's unfinished" (
  modes: (AnyMode, AnyMode),
  umask: Umask,
  groups: (Group, Group, Group),
) with scenarios {
  (command, (of_file, of_base, of_user)) = (each(MakingWithBase.all), groups)
  with_source(modes.0 | 0o400, of_file, () => {
    main_host().run_function(() => {
      file_details.chown("base", none, of_base)
      file_details.chmod("base", modes.1 | 0o400)
      file_details.make_symlink("base", "to_base")
    })

    main_host().edit_disk(disk => { (disk.default_umask, disk.group) = (umask, of_user) })
    var expected = expected_mode(modes.1, of_user == of_base, umask)
    if command.has_file {
      expected &= expected_mode(modes.0, of_user == of_file, umask)
    }

    expect_mode_and_group(command.arguments, (expected, of_user))
  })
}

test "a group that FILE shuts out can't read the output as others" with scenarios {
  (command, (of_user, expected)) = (each(Making.all), each((1, 0o604), (2, 0o600)))
  with_source(0o604, 1, () => {
    main_host().edit_disk(disk => { disk.group = of_user })
    expect run_command(command.arguments) == CommandResult {}
    expect details_of("new").mode == expected
  })
}

test "an output that replaces a file keeps that file's mode" with scenarios {
  (command, (of_file, of_out)) = (each(Making.all), each((0o600, 0o664), (0o666, 0o600)))
  with_source(of_file, 1, () => {
    write_file("new", "old")
    main_host().run_function(() => file_details.chmod("new", of_out))
    is_refused = command is :pack_and_remove
    expect run_command(command.arguments)
      == if is_refused { existing_out() } else { CommandResult {} }
    expect details_of("new").mode == of_out and (read_file("new") == "old") == is_refused
  })
}

// After "setfacl -m user:ann:r", a private file's mode reads 640, though its group can't read it.
test "a FILE that's shared by an access list isn't opened to its whole group" with scenarios {
  command = each(Making.all)
  (attributes, expected) = each(
    (FileInfo.read_attributes.ok([copy "system.posix_acl_access".bytes]), 0o600),
    (FileInfo.read_attributes.ok([copy "user.comment".bytes]), 0o640),
    (FileInfo.read_attributes.failed(:unsupported), 0o640),
  )

  with_source(0o640, 1, () => {
    main_host().edit_disk(disk => { disk.group = 1 })
    FileInfo.read_attributes.answer_next(attributes)
    expect run_command(command.arguments) == CommandResult {}
    expect details_of("new").mode == expected
  })
}

test "a BASE that's shared by an access list isn't opened to its whole group" with scenarios {
  command = each("pack file", "restore packed")
  with_source(0o644, 1, () => {
    FileInfo.read_attributes.answer_next(:ok([]))
    FileInfo.read_attributes.answer_next(:ok([copy "system.posix_acl_access".bytes]))
    expect run_command("{command} --base base -o new") == CommandResult {}
    expect details_of("new").mode == 0o600
  })
}

test "a new output is private in a folder that can't be listed, or in /dev/shm" with scenarios {
  (command, folder) =
    (each("pack file", "restore packed"), each("drop", "/dev/shm", "/dev/../here"))
  with_source(0o600, 1, () => {
    main_host().run_function(() => {
      file_details.make_folder("drop", 0o300)
      io.make_folders("/dev/shm")
    })

    expect run_command("{command} -o {folder}/new") == CommandResult {}
    expect details_of("{folder}/new").mode == 0o600
  })
}
