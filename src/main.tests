// These tests run the real main on a simulated machine.
import file_details
import tasks
import unix
import server/scenarios {
  CommandResult, main_host, read_file, read_file_bytes, run_command, write_file,
}
import ./fixtures { noise }
import ./machine {
  all_names, details_of, failure, file_text, is_file_kept, listing, monday, with_packed_file,
  with_paths, with_tool,
}
import ./refusals { existing_out, file_is_base, irregular, irregular_out, missing, out_is }
import ./syncs { Sync, hold_at, slow_sync, syncs_of }

test "a small file is packed as one remainder" with scenarios {
  with_tool(() => {
    write_file("file", "abc")
    expect run_command("pack file -o out") == CommandResult {}

    // The published XXH64 of "abc" is 44bc2cf5ad770999.
    expect codec.hex(read_file_bytes("out") else [])
      == "4452520103" + "06616263" + "990977adf52cbc44"
  })
}

test "restore undoes pack, from a file or standard input" with scenarios {
  with_tool(() => {
    expect run_command("pack file -o packed") == CommandResult {}
    expect run_command("restore packed -o a") == CommandResult {}
    expect run_command("restore -o ./b", input: read_file_bytes("packed") else [])
      == CommandResult {}
    expect read_file("a") == file_text and read_file("b") == file_text
  })
}

test "a restore that fails leaves its output as it was" with scenarios {
  with_tool(() => {
    write_file("out", "old")
    expect run_command("restore -o out", input: "hello")
      == failure(1, "can't restore: it isn't packed data")
    expect run_command("restore -o out", input: "DRR\u{1}\u{1}\u{2}xchecksum")
      == failure(1, "can't restore: it's damaged: the checksum doesn't match")
    expect run_command("restore x -o out") == missing("x")
    expect run_command("restore out -o out") == out_is("input")
    expect read_file("out") == "old"
  })
}

// Has 40,000 bytes of noise, and then the first 30,000 of them again.
fn file_with_repeat() -> List<u8> {
  start = noise(1, 40_000)
  concat([start, start[..30_000]])
}

test "--memory limits the index, and --verbose says what was found" with scenarios {
  with_tool(() => {
    write_file("file", file_with_repeat())
    expected = """
      read    70,000 bytes
      copied  30,000 bytes, in 1 copy
      left    40,000 bytes
      index   256 bytes, with a landmark about every 2,048 bytes

      """
    expect run_command("pack file -o packed -m 0.3K -v") == CommandResult { stderr: expected }
    expect run_command("restore packed -o out") == CommandResult {}
    expect read_file_bytes("out") == file_with_repeat()
  })
}

test "an empty file is packed and restored" with scenarios {
  with_tool(() => {
    write_file("empty.txt", "")
    expect run_command("pack empty.txt -o e.drr") == CommandResult {}
    expect run_command("restore e.drr -o e.txt") == CommandResult {}
    expect read_file("e.txt") == ""
  })
}

test "Tuesday's dump is removed once it's packed, and stays if it isn't" with scenarios {
  tuesday = concat(["-- Tuesday\n", monday[..10_000], "-- end\n"])
  with_tool(() => {
    write_file("mon.txt", monday)
    write_file("tue.txt", tuesday)
    expect run_command("pack tue.txt --base mon.txt -o tue.drr --remove") == CommandResult {}
    expect read_file("tue.txt") is none
    expect run_command("pack tue.txt -o no.drr") == missing("tue.txt")
    expect run_command("restore tue.drr --base mon.txt -o tue.txt") == CommandResult {}

    expect run_command("pack tue.txt --remove") == failure(2, "--remove needs --out")
    expect run_command("pack tue.txt -o /dev/null --remove") == irregular_out()
    expect run_command("pack tue.txt --base gone.txt -o no.drr --remove") == missing("gone.txt")
    expect read_file_bytes("tue.txt") == tuesday

    plain = run_command("pack tue.txt -o plain.drr --remove --read-once -v")
    expect plain.exit_code == 0 and plain.stdout == ""
    expect plain.stderr.contains("read    10,018 bytes") and read_file("tue.txt") is none
    expect run_command("restore plain.drr -o back.txt") == CommandResult {}
    expect read_file_bytes("back.txt") == tuesday and read_file("no.drr") is none
  })
}

test "--remove changes neither the packed bytes nor the summary, and takes one name"
    with scenarios {
  (options, out) = (each("", "--base base", "--read-once -m 1K"), each("new", "to_new"))
  with_packed_file(() => {
    main_host().run_function(() => {
      file_details.make_hard_link("file", "twin")
      file_details.make_symlink("new", "to_new")
      file_details.chmod("file", 0o400)
    })

    usual = run_command("pack file -o usual -v {options}")
    expect usual.exit_code == 0
    names = Set.of(all_names() + ["/here/new"]).difference(Set.of(["/here/file"]))
    expect run_command("pack file -o {out} -v {options} --remove") == usual
    expect read_file_bytes("new") == read_file_bytes("usual")
    expect Set.of(all_names()) == names and read_file("twin") == file_text
  })
}

test "a FILE that can't be deleted is named, and its packed file stays" with scenarios {
  with_paths(() => {
    write_file("dir/file", file_text)
    main_host().run_function(() => file_details.chmod("dir", 0o500))
    expect run_command("pack dir/file -o new --remove")
      == failure(3, "can't remove \"dir/file\": access is denied")
    expect read_file("dir/file") == file_text
    expect read_file_bytes("new") == read_file_bytes("packed")
  })
}

// Makes "dir/new" from "file", in a folder whose syncs don't cover FILE's.
const removal_to_dir = "pack file -o dir/new --remove"

fn is_packed_in_dir() -> Bool {
  run_command("restore dir/new -o back") == CommandResult {} and read_file("back") == file_text
}

// The system may save FILE's deletion before anything else.
fn cut_power_after_deletion() {
  main_host().run_function(() => io.sync("."))
  seed = each(0..4)  // This chooses what else is lost.
  main_host().edit_disk(disk => disk.restart(seed))
}

test "after a kill, a power cut or a disk failure, there's FILE or its packed file" with scenarios {
  set_time_limit(120s)
  is_taken = each(false, true)
  with_paths(() => {
    if is_taken { main_host().run_function(() => io.save("dir/new", "old")) }
    result = simulate(() => run_command(removal_to_dir))
    cut_power_after_deletion()
    expect is_packed_in_dir() or is_file_kept()
    if result.exit_code == 0 { expect is_packed_in_dir() }
    if result.exit_code == 3 { expect is_file_kept() }
    if is_taken { expect read_file("dir/new") == "old" }
  })
}

test "FILE stays if its packed file's name can't be synced" with scenarios {
  is_listable = each(false, true)
  with_paths(() => {
    if is_listable {
      main_host().edit_disk(disk => { disk.can_sync_folders = false })
    } else {
      main_host().run_function(() => file_details.chmod("dir", 0o300))
    }

    result = run_command(removal_to_dir)
    expect result.exit_code == 3
      and result.stderr.starts_with("distant: can't remove \"file\", because of \"dir\": ")
    expect is_packed_in_dir() and is_file_kept()
  })
}

test "FILE is removed from a folder that can't be listed, and from a full disk" with scenarios {
  with_paths(() => {
    write_file("dir/file", file_text)
    main_host().run_function(() => file_details.chmod("dir", 0o300))
    size = read_file_bytes("packed")?.size else panic("it's missing")
    main_host().edit_disk(disk => { disk.free_bytes = size })
    expect run_command("pack dir/file -o new --remove") == CommandResult {}
    expect read_file("dir/file") is none and read_file_bytes("new") == read_file_bytes("packed")
  })
}

test "a signal during any sync keeps FILE" with scenarios {
  (signal, sync) = (each(unix.SignalKind.int, :term, :hup), each(syncs_of(removal_to_dir)))
  with_paths(() => {
    process = hold_at(sync, removal_to_dir)
    scenarios.set_disk_fault(:slow(slow_sync), optional: true)  // It stays slow for the cleanup.
    process.signal(signal)
    expect process.wait_for_exit(1m) == Int(signal.exit_code())
    expect is_file_kept()
    expect if sync is :output { read_file("dir/new") is none } else { is_packed_in_dir() }
  })
}

// What another program may do to FILE or BASE. Only appending changes its size.
type Meddling = replace | replace_with_link | append | edit_and_backdate

// Returns what the path then leads to.
fn meddle(path: Path, how: Meddling) -> Text {
  main_host().run_function(() => {
    had = file_details.metadata(path, false) else panic("it's missing")
    match how {
      :replace => io.save(path, "x".repeat(had.size))
      :replace_with_link => {
        io.rename(path, "moved")
        file_details.make_symlink("moved", path)
      }
      :append => io.open_to_write(path).add("more")
      :edit_and_backdate => {
        io.open_to_write(path).write_at(0, "xyz")
        file_details.set_times(path, had.modified, had.accessed)
      }
    }
  })

  read_through_links(path)
}

fn read_through_links(path: Path) -> Text { main_host().run_function(() => io.read_text(path)) }

test "a FILE that's replaced or changed after its last reading stays" with scenarios {
  how = each(Meddling.all)
  with_paths(() => {
    process = hold_at(:output, removal_to_dir)
    contents = meddle("file", how)
    expect process.wait_for_exit(1m) == 3
    expect process.stderr() == "distant: can't remove {io.error("file", :changed)}\n"
    expect read_through_links("file") == contents and is_packed_in_dir()
  })
}

test "of two runs that remove one FILE at once, each that succeeds has packed it" with scenarios {
  outs = ["dir/new", each("dir/new", "new")]
  with_paths(() => {
    results = simulate(only: [], () => tasks.map_index(2, i => {
      run_command("pack file -o {outs[i]} --remove")
    }))

    expect read_file("file") is none and results.any(result => result.exit_code == 0)
    for i, result in results {
      expect result.exit_code is 0 | 3 or (outs[0] == outs[1] and result == existing_out())
      if result.exit_code == 0 { expect read_file_bytes(outs[i]) == read_file_bytes("packed") }
    }
  })
}

test "a BASE that's another hard link to FILE stays, and restores it" with scenarios {
  base = each("twin", "dir/file", "to_twin")
  with_paths(() => {
    main_host().run_function(() => {
      file_details.make_hard_link("file", "twin")
      file_details.make_hard_link("file", "dir/file")
      file_details.make_symlink("twin", "to_twin")
      file_details.make_symlink("file", "to_file")
    })

    main_host().edit_disk(disk => { disk.ignores_case = true })
    for same in ["file", "FILE", "to_file", "link/../file"] {
      expect run_command("pack file --base {same} -o new --remove") == file_is_base()
    }

    expect run_command("pack file --base {base} -o new --remove") == CommandResult {}
    expect read_file("file") is none
    expect run_command("restore new --base {base} -o file") == CommandResult {}
    expect is_file_kept()
  })
}

test "FILE can be had after a power cut, even if BASE had only just been written" with scenarios {
  set_time_limit(120s)
  base = each("bases/new", "to_base")
  with_paths(() => {
    main_host().run_function(() => {
      io.make_folders("bases")
      file_details.make_symlink("bases/new", "to_base")
      io.save("bases/new", "abc".repeat(300), durable: false)
    })

    _ = simulate(() => run_command("{removal_to_dir} --base {base}"))
    cut_power_after_deletion()
    if read_file("file") is none {
      expect run_command("restore dir/new --base bases/new -o file") == CommandResult {}
    }

    expect is_file_kept()
  })
}

test "a BASE that can't be synced only stops --remove if its disk is failing" with scenarios {
  (reason, exit_code) = each((system.FsError.invalid, 0), (:read_only, 0), (:other, 3))
  with_paths(() => {
    Disk.sync_yielding.answer_next(:failed(reason))
    expect run_command("{removal_to_dir} --base base").exit_code == exit_code
    expect (read_file("file") is none) == (exit_code == 0)
    expect (read_file("dir/new") is none) == (exit_code == 3)
  })
}

test "FILE stays if BASE is changed or lost after its last reading" with scenarios {
  (how, is_lost) = (each(Meddling.all), each(false, true))
  with_paths(() => {
    process = hold_at(:output, "{removal_to_dir} --base base")
    _ = meddle("base", how)
    if is_lost { scenarios.remove_file("base") }
    expect process.wait_for_exit(1m) == 3
    expect process.stderr()
      == "distant: can't remove \"file\", because of {io.error("base", :changed)}\n"
    expect is_file_kept() and read_file_bytes("dir/new") is not none
  })
}

test "a second --remove to one --out keeps the first file, and a plain pack replaces it"
    with scenarios {
  with_tool(() => {
    write_file("a.txt", listing)
    write_file("copy.txt", listing)
    write_file("b.txt", monday[..500])
    expect run_command("pack a.txt -o p.drr --remove") == CommandResult {}
    expect run_command("pack b.txt -o p.drr --remove") == existing_out()
    expect run_command("restore p.drr -o back.txt") == CommandResult {}
    expect read_file("a.txt") is none and read_file_bytes("back.txt") == listing
    expect read_file_bytes("b.txt") == monday[..500]

    plain = run_command("pack back.txt --base copy.txt -o p.drr -v")
    expect plain.exit_code == 0
      and plain.stderr.contains("base    6,000 bytes, 6,000 copied from it")
  })
}

// The output is "dir/new", and the other file takes either that name or that of a link to it.
test "a file that has or takes the output's name stays, and so does FILE" with scenarios {
  (out, taken) = each(("dir/new", "dir/new"), ("to_new", "dir/new"), ("to_new", "to_new"))
  (sync, contents) = (each(Sync.all), each("", "mine"))
  is_there_first = sync is :base and each(false, true)
  with_paths(() => {
    main_host().run_function(() => file_details.make_symlink("dir/new", "to_new"))
    write_file("other", contents)
    arguments = "pack file --base base -o {out} --remove"
    running = if is_there_first { none } else { hold_at(sync, arguments) }
    main_host().run_function(() => io.rename("other", system.any_path(taken), durable: false))
    if running is some(process) {
      expect process.wait_for_exit(1m) == 3
    } else {
      expect run_command(arguments) == existing_out()
    }

    expect read_file(taken) == contents and is_file_kept()
    expect not all_names().any(name => name.ends_with("~"))
  })
}

test "of two runs that remove their files to one --out at once, neither loses its file"
    with scenarios {
  files = [("file", file_text), ("other", "mine")]
  with_tool(() => {
    write_file("other", "mine")
    results = simulate(only: [], () => tasks.map_index(2, i => {
      run_command("pack {files[i].0} -o new --remove")
    }))

    expect run_command("restore new -o back") == CommandResult {}
    for i, (name, contents) in files {
      expect read_file(if results[i].exit_code == 0 { "back" } else { "./{name}" }) == contents
    }
  })
}

test "a --remove that runs out of disk says so, and keeps FILE" with scenarios {
  with_paths(() => {
    Disk.write_at.answer_next(:failed(:full))
    expect run_command(removal_to_dir) == failure(3, "\"dir/new\": the disk is full")
    expect read_file("dir/new") is none and is_file_kept()
  })
}

test "FILE stays after any edit to BASE, at any stage of the pack" (at: u16) with scenarios {
  (sync, base) = (each(Sync.all), each("base", "to_base", "twin"))
  (is_backdated, option) = (each(false, true), each("", "--read-once"))
  with_paths(() => {
    main_host().run_function(() => {
      file_details.make_symlink("base", "to_base")
      file_details.make_hard_link("base", "twin")
    })

    process = hold_at(sync, "{removal_to_dir} --base {base} {option}")
    had = details_of("base")
    main_host().run_function(() => {
      io.open_to_write("base", durable: false).write_at(Int(at) % (had.size + 1), "x")
      if is_backdated { file_details.set_times("base", had.modified, had.accessed) }
    })

    expect process.wait_for_exit(1m) == 3 and is_file_kept()
  })
}

// Stands for five lines, as the first and a copy.
const five_rows = "DRR\u{1}-\u{12}row 2288\nI\tq3A/h\",8"

test "data is only restored if it's whole, with nothing changed or added" with scenarios {
  with_tool(() => {
    write_file("old.txt", "keep me\n")
    expect run_command("restore -o back.txt", input: five_rows) == CommandResult {}
    expect read_file("back.txt") == "row 2288\n".repeat(5)

    names = all_names()
    expect run_command("restore -o old.txt", input: five_rows.replace("row", "raw"))
      == failure(1, "can't restore: it's damaged: the checksum doesn't match")
    expect run_command("restore -o no.txt", input: five_rows[..five_rows.size - 1])
      == failure(1, "can't restore: it's cut short")
    expect run_command("restore -o no.txt", input: "{five_rows}x")
      == failure(1, "can't restore: there's more data after its end")
    expect all_names() == names and read_file("old.txt") == "keep me\n"
  })
}

const numbered_rows: [u8] = embed "../test/rows.txt"

test "rows are packed in 128 bytes of memory, and a refused pack leaves no trace" with scenarios {
  with_paths(() => {
    write_file("rows.txt", numbered_rows)
    result = run_command("pack rows.txt -o rows.drr -m 128 -v")
    expect result.exit_code == 0 and result.stdout == ""
    expect result.stderr.contains("index   128 bytes")

    names = all_names()
    too_small = run_command("pack rows.txt -o no.drr --memory 63")
    expect too_small.exit_code == 2 and too_small.stderr.contains("at least 64 bytes")
    expect run_command("pack dir -o no.drr") == irregular("FILE")
    expect run_command("pack rows.txt --base ./rows.txt -o no.drr --remove") == file_is_base()
    expect all_names() == names and read_file_bytes("rows.txt") == numbered_rows
  })
}
