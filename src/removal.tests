// The refusals of --remove are in refusals.tests.
import server/scenarios {
  CommandResult, main_host, read_file, read_file_bytes, run_command, write_file,
}
import ./machine {
  all_names, details_of, failure, file_text, is_file_kept, listing, monday, tuesday,
  with_packed_file, with_paths, with_tool,
}
import ./refusals { existing_out, file_is_base, irregular_out, missing }
import ./syncs { Sync, hold_at, slow_sync, syncs_of }

// Makes "dir/new" from "file", in a folder whose syncs don't cover FILE's.
const removal_to_dir = "pack file -o dir/new --remove"

fn is_packed_in_dir() -> Bool {
  run_command("restore dir/new -o back") == CommandResult {} and read_file("back") == file_text
}

// The system may save FILE's deletion before anything else.
fn cut_power_after_deletion() {
  main_host().run_function(() => io.sync("."))
  seed = each(0..4)  // This chooses what else is lost.
  main_host().edit_disk(disk => disk.restart(seed))
}

// What another program may do to FILE or BASE. Only appending changes its size.
type Meddling = replace | replace_with_link | append | edit_and_backdate

// Returns what the path then leads to.
fn meddle(path: Path, how: Meddling) -> Text {
  main_host().run_function(() => {
    had = file_details.metadata(path, false) else panic("it's missing")
    match how {
      :replace => io.save(path, "x".repeat(had.size))
      :replace_with_link => {
        io.rename(path, "moved")
        file_details.make_symlink("moved", path)
      }
      :append => io.open_to_write(path).add("more")
      :edit_and_backdate => {
        io.open_to_write(path).write_at(0, "xyz")
        file_details.set_times(path, had.modified, had.accessed)
      }
    }
  })

  read_through_links(path)
}

fn read_through_links(path: Path) -> Text { main_host().run_function(() => io.read_text(path)) }

// --- Deleting FILE ---

test "Tuesday's dump is removed once it's packed, and stays if it isn't" with scenarios {
  with_tool(() => {
    write_file("mon.txt", monday)
    write_file("tue.txt", tuesday)
    expect run_command("pack tue.txt --base mon.txt -o tue.drr --remove") == CommandResult {}
    expect read_file("tue.txt") is none
    expect run_command("pack tue.txt -o no.drr") == missing("tue.txt")
    expect run_command("restore tue.drr --base mon.txt -o tue.txt") == CommandResult {}

    expect run_command("pack tue.txt --remove") == failure(2, "--remove needs --out")
    expect run_command("pack tue.txt -o /dev/null --remove") == irregular_out()
    expect run_command("pack tue.txt --base gone.txt -o no.drr --remove") == missing("gone.txt")
    expect read_file_bytes("tue.txt") == tuesday

    plain = run_command("pack tue.txt -o plain.drr --remove --read-once -v")
    expect plain.exit_code == 0 and plain.stdout == ""
    expect plain.stderr.contains("read    10,018 bytes") and read_file("tue.txt") is none
    expect run_command("restore plain.drr -o back.txt") == CommandResult {}
    expect read_file_bytes("back.txt") == tuesday and read_file("no.drr") is none
  })
}

test "--remove changes neither the packed bytes nor the summary, and takes one name"
    with scenarios {
  (options, out) = (each("", "--base base", "--read-once -m 1K"), each("new", "to_new"))
  with_packed_file(() => {
    main_host().run_function(() => {
      file_details.make_hard_link("file", "twin")
      file_details.make_symlink("new", "to_new")
      file_details.chmod("file", 0o400)
    })

    usual = run_command("pack file -o usual -v {options}")
    expect usual.exit_code == 0
    names = Set.of(all_names() + ["/here/new"]).difference(Set.of(["/here/file"]))
    expect run_command("pack file -o {out} -v {options} --remove") == usual
    expect read_file_bytes("new") == read_file_bytes("usual")
    expect Set.of(all_names()) == names and read_file("twin") == file_text
  })
}

test "FILE is removed from a folder that can't be listed, and from a full disk" with scenarios {
  with_paths(() => {
    write_file("dir/file", file_text)
    main_host().run_function(() => file_details.chmod("dir", 0o300))
    size = read_file_bytes("packed")?.size else panic("it's missing")
    main_host().edit_disk(disk => { disk.free_bytes = size })
    expect run_command("pack dir/file -o new --remove") == CommandResult {}
    expect read_file("dir/file") is none and read_file_bytes("new") == read_file_bytes("packed")
  })
}

test "a FILE that can't be deleted is named, and its packed file stays" with scenarios {
  with_paths(() => {
    write_file("dir/file", file_text)
    main_host().run_function(() => file_details.chmod("dir", 0o500))
    expect run_command("pack dir/file -o new --remove")
      == failure(3, "can't remove \"dir/file\": access is denied")
    expect read_file("dir/file") == file_text
    expect read_file_bytes("new") == read_file_bytes("packed")
  })
}

test "a FILE that's replaced or changed after its last reading stays" with scenarios {
  how = each(Meddling.all)
  with_paths(() => {
    process = hold_at(:output, removal_to_dir)
    contents = meddle("file", how)
    expect process.wait_for_exit(1m) == 3
    expect process.stderr() == "distant: can't remove {io.error("file", :changed)}\n"
    expect read_through_links("file") == contents and is_packed_in_dir()
  })
}

test "of two runs that remove one FILE at once, each that succeeds has packed it" with scenarios {
  outs = ["dir/new", each("dir/new", "new")]
  with_paths(() => {
    results = simulate(only: [], () => tasks.map_index(2, i => {
      run_command("pack file -o {outs[i]} --remove")
    }))

    expect read_file("file") is none and results.any(result => result.exit_code == 0)
    for i, result in results {
      expect result.exit_code is 0 | 3 or (outs[0] == outs[1] and result == existing_out())
      if result.exit_code == 0 { expect read_file_bytes(outs[i]) == read_file_bytes("packed") }
    }
  })
}

// --- Kills, signals and failing disks ---

test "after a kill, a power cut or a disk failure, there's FILE or its packed file" with scenarios {
  set_time_limit(120s)
  is_taken = each(false, true)
  with_paths(() => {
    if is_taken { main_host().run_function(() => io.save("dir/new", "old")) }
    result = simulate(() => run_command(removal_to_dir))
    cut_power_after_deletion()
    expect is_packed_in_dir() or is_file_kept()
    if result.exit_code == 0 { expect is_packed_in_dir() }
    if result.exit_code == 3 { expect is_file_kept() }
    if is_taken { expect read_file("dir/new") == "old" }
  })
}

test "a --remove that runs out of disk says so, and keeps FILE" with scenarios {
  with_paths(() => {
    Disk.write_at.answer_next(:failed(:full))
    expect run_command(removal_to_dir) == failure(3, "\"dir/new\": the disk is full")
    expect read_file("dir/new") is none and is_file_kept()
  })
}

test "FILE stays if its packed file's name can't be synced" with scenarios {
  is_listable = each(false, true)
  with_paths(() => {
    if is_listable {
      main_host().edit_disk(disk => { disk.can_sync_folders = false })
    } else {
      main_host().run_function(() => file_details.chmod("dir", 0o300))
    }

    result = run_command(removal_to_dir)
    expect result.exit_code == 3
      and result.stderr.starts_with("distant: can't remove \"file\", because of \"dir\": ")
    expect is_packed_in_dir() and is_file_kept()
  })
}

test "a signal during any sync keeps FILE" with scenarios {
  (signal, sync) = (each(unix.SignalKind.int, :term, :hup), each(syncs_of(removal_to_dir)))
  with_paths(() => {
    process = hold_at(sync, removal_to_dir)
    scenarios.set_disk_fault(:slow(slow_sync), optional: true)  // It stays slow for the cleanup.
    process.signal(signal)
    expect process.wait_for_exit(1m) == Int(signal.exit_code())
    expect is_file_kept()
    expect if sync is :output { read_file("dir/new") is none } else { is_packed_in_dir() }
  })
}

// --- Replacing nothing ---

test "a second --remove to one --out keeps the first file, and a plain pack replaces it"
    with scenarios {
  with_tool(() => {
    write_file("a.txt", listing)
    write_file("copy.txt", listing)
    write_file("b.txt", monday[..500])
    expect run_command("pack a.txt -o p.drr --remove") == CommandResult {}
    expect run_command("pack b.txt -o p.drr --remove") == existing_out()
    expect run_command("restore p.drr -o back.txt") == CommandResult {}
    expect read_file("a.txt") is none and read_file_bytes("back.txt") == listing
    expect read_file_bytes("b.txt") == monday[..500]

    plain = run_command("pack back.txt --base copy.txt -o p.drr -v")
    expect plain.exit_code == 0
      and plain.stderr.contains("base    6,000 bytes, 6,000 copied from it")
  })
}

// The output is "dir/new", and the other file takes either that name or that of a link to it.
test "a file that has or takes the output's name stays, and so does FILE" with scenarios {
  (out, taken) = each(("dir/new", "dir/new"), ("to_new", "dir/new"), ("to_new", "to_new"))
  before_start: List<Sync?> = [none]
  (moment, contents) = (each(before_start + Sync.all.map(sync => some(sync))), each("", "mine"))
  with_paths(() => {
    main_host().run_function(() => file_details.make_symlink("dir/new", "to_new"))
    write_file("other", contents)
    arguments = "pack file --base base -o {out} --remove"
    running = moment.map(sync => hold_at(sync, arguments))
    main_host().run_function(() => io.rename("other", system.any_path(taken), durable: false))
    if running is some(process) {
      expect process.wait_for_exit(1m) == 3
    } else {
      expect run_command(arguments) == existing_out()
    }

    expect read_file(taken) == contents and is_file_kept()
    expect not all_names().any(name => name.ends_with("~"))
  })
}

test "of two runs that remove their files to one --out at once, neither loses its file"
    with scenarios {
  files = [("file", file_text), ("other", "mine")]
  with_tool(() => {
    write_file("other", "mine")
    results = simulate(only: [], () => tasks.map_index(2, i => {
      run_command("pack {files[i].0} -o new --remove")
    }))

    expect run_command("restore new -o back") == CommandResult {}
    for i, (name, contents) in files {
      expect read_file(if results[i].exit_code == 0 { "back" } else { "./{name}" }) == contents
    }
  })
}

// --- Keeping FILE unless BASE is safe ---

test "a BASE that's another hard link to FILE stays, and restores it" with scenarios {
  base = each("twin", "dir/file", "to_twin")
  with_paths(() => {
    main_host().run_function(() => {
      file_details.make_hard_link("file", "twin")
      file_details.make_hard_link("file", "dir/file")
      file_details.make_symlink("twin", "to_twin")
      file_details.make_symlink("file", "to_file")
    })

    main_host().edit_disk(disk => { disk.ignores_case = true })
    for same in ["file", "FILE", "to_file", "link/../file"] {
      expect run_command("pack file --base {same} -o new --remove") == file_is_base()
    }

    expect run_command("pack file --base {base} -o new --remove") == CommandResult {}
    expect read_file("file") is none
    expect run_command("restore new --base {base} -o file") == CommandResult {}
    expect is_file_kept()
  })
}

test "FILE can be had after a power cut, even if BASE had only just been written" with scenarios {
  set_time_limit(120s)
  base = each("bases/new", "to_base")
  with_paths(() => {
    main_host().run_function(() => {
      io.make_folders("bases")
      file_details.make_symlink("bases/new", "to_base")
      io.save("bases/new", "abc".repeat(300), durable: false)
    })

    _ = simulate(() => run_command("{removal_to_dir} --base {base}"))
    cut_power_after_deletion()
    if read_file("file") is none {
      expect run_command("restore dir/new --base bases/new -o file") == CommandResult {}
    }

    expect is_file_kept()
  })
}

test "a BASE that can't be synced only stops --remove if its disk is failing" with scenarios {
  (reason, exit_code) = each((system.FsError.invalid, 0), (:read_only, 0), (:other, 3))
  with_paths(() => {
    Disk.sync_yielding.answer_next(:failed(reason))
    expect run_command("{removal_to_dir} --base base").exit_code == exit_code
    expect (read_file("file") is none) == (exit_code == 0)
    expect (read_file("dir/new") is none) == (exit_code == 3)
  })
}

test "FILE stays if BASE is changed or lost after its last reading" with scenarios {
  (how, is_lost) = (each(Meddling.all), each(false, true))
  with_paths(() => {
    process = hold_at(:output, "{removal_to_dir} --base base")
    _ = meddle("base", how)
    if is_lost { scenarios.remove_file("base") }
    expect process.wait_for_exit(1m) == 3
    expect process.stderr()
      == "distant: can't remove \"file\", because of {io.error("base", :changed)}\n"
    expect is_file_kept() and read_file_bytes("dir/new") is not none
  })
}

test "FILE stays after any edit to BASE, at any stage of the pack" (at: u16) with scenarios {
  (sync, base) = (each(Sync.all), each("base", "to_base", "twin"))
  (is_backdated, option) = (each(false, true), each("", "--read-once"))
  with_paths(() => {
    main_host().run_function(() => {
      file_details.make_symlink("base", "to_base")
      file_details.make_hard_link("base", "twin")
    })

    process = hold_at(sync, "{removal_to_dir} --base {base} {option}")
    had = details_of("base")
    main_host().run_function(() => {
      io.open_to_write("base", durable: false).write_at(Int(at) % (had.size + 1), "x")
      if is_backdated { file_details.set_times("base", had.modified, had.accessed) }
    })

    expect process.wait_for_exit(1m) == 3 and is_file_kept()
  })
}
