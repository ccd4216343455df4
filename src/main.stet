// Runs a command, and turns how it ended into a message and an exit code. The claims at the top are
// about the whole program.
import cli
import codec
import file_changes
import io
import sockets
import system { Disk }
import ./command_line { Command, Pack, Restore }
import ./draft
import ./index { Index }
import ./output { Output }
import ./pack
import ./packed
import ./refusals { Refusal, was_told_apart }
import ./removal
import ./restore
import ./saving

// A run makes one index at most, and gives it the limit that's on the command line.
claim before Index.new(limit, _) {
  not Index.new called and any cli.read<Command>(_, _, _, _, _) returned :pack(_, options) {
    limit == options.memory.bytes
  }
}

// The file's size has no say in how much of it is read at a time.
claim before pack.pack(_, _, limits, _) { limits.block_size == 4 << 20 }

// The second reading is only skipped if the command line says so.
claim before pack.pack(_, _, limits, _) {
  any cli.read<Command>(_, _, _, _, _) returned :pack(_, options) {
    limits.read_once == options.read_once
  }
}

// One call deletes a file, and it's only made if the command line says so.
claim before file_changes.remove_if_same_in(_, _, _, _) {
  not file_changes.remove_if_same_in called
    and any cli.read<Command>(_, _, _, _, _) returned :pack(_, options) { options.remove }
}

claim never uses file_changes.remove_if_same_in except [removal.pack_and_remove]

// Apart from that, the program can only save an output and sync.
claim never uses files except [
  files.read,
  io.Folder.open_to_edit,
  io.Folder.save_with,
  io.save_or_print,
  file_changes.with_uncommitted_file_in,
  file_changes.PendingFile.commit,
  saving.write_buffered,
  draft.Draft.add,
  io.File.sync,
  io.sync_parent,
  Disk.sync_yielding,
  file_changes.remove_if_same_in,
]

const exit_damaged: u8 = 1
const exit_usage: u8 = 2
const exit_io: u8 = 3
const exit_wrong_base: u8 = 4

fn pack_file(path: Path, options: Pack) {
  // It only writes to its output, once it has seen that that isn't BASE or FILE.
  claim never uses files except [files.read, saving.save_or_print]
  claim before saving.save_or_print(_, _, target, _) {
    was_told_apart(options.base?.path(), target) and was_told_apart(path, target)
  }

  (file, base) = refusals.admit_pack(path, options)
  var report = ""
  saving.save_or_print(file, base, options.out?.path(), add => {
    // The output is kept once this returns, so it mustn't hide a failure.
    claim if succeeds { pack.pack returned _ }

    report = pack.pack(file, base, options.settings(), parcel => add(parcel.bytes)).report()
  })

  if options.verbose { io.print_error(report) }
}

fn restore_file(path: Path?, options: Restore) {
  // The file only gets its name once it has been restored, and its checksum has matched.
  claim before file_changes.PendingFile.commit(pending) {
    any restore.restore(_, _, output) returned _ { output.draft.file == pending.file }
  }

  // Both FILE and BASE have a say in the output's mode.
  claim before saving.save_rereadable(source, base, _, _) {
    (source is none) == (path is none) and (base is none) == (options.base is none)
  }

  // It only opens the place of its output once it has seen that that isn't BASE or FILE.
  claim before saving.open_place(target) {
    was_told_apart(options.base?.path(), target) and was_told_apart(path, target)
  }

  // There's no other way for it to change a file.
  claim never uses files except [
    files.read,
    io.Folder.open_to_edit,
    file_changes.with_uncommitted_file_in,
    file_changes.PendingFile.commit,
    restore.restore,
  ]

  (source, base) = refusals.admit_restore(path, options)
  out = options.out.path()
  saving.save_rereadable(source, base, out, file => {
    var output = Output.new(file)
    reader = source?.reader() else io.stdin()
    restore.restore(reader, base, edit output) catch system.FsError(reason) {
      fail io.error(out, reason)
    }
  })
}

fn report_wrong_base(given: cli.File?, needed: packed.Fingerprint) -> u8 {
  size = system.unquoted_line(needed.size.with_commas())
  hash = codec.hex(needed.checksum.reversed())
  var message: LogLine = "it needs a --base of {size} bytes with XXH64 {hash}"
  if given is some(file) {
    message.add(", and {quoted_line(file.text())} isn't that file")
  }

  io.report(exit_wrong_base, "distant: can't restore: {message}")
}

// Returns the exit code.
fn run(command: Command) -> u8 {
  // With --remove, it runs neither of the commands that can replace a file.
  claim if command is :pack(_, options) and options.remove {
    pack_file never called and restore_file never called
  }

  match command {
    :pack(file, options) if options.remove => removal.pack_and_remove(file.path(), options)
    :pack(file, options) => pack_file(file.path(), options)
    :restore(file, options) => restore_file(file?.path(), options) catch restore.WrongBase(wrong) {
      return report_wrong_base(options.base, wrong.needed)
    }
  } catch e {
    return match e {
      packed.Damage(damage) => io.report(exit_damaged, "distant: can't restore: {damage.message}")
      Refusal(refusal) => io.report(exit_usage, "distant: {refusal.message}")
      removal.NotRemoved(failure) => io.report(exit_io, "distant: {failure.message()}")
      io.Error(error) => io.report(exit_io, "distant: {error}")
    }
  }

  0
}

fn main() -> u8 {
  command = cli.read<Command>("distant") catch e { return cli.report(e) }

  // A signal cancels the work, so that an unfinished output of many gigabytes is removed.
  (exit_code, received) = sockets.until_signal([:int, :term, :hup], 5s, () => run(command))
  if received is some(signal) { Signals.exit_with_signal(signal) }
  exit_code
}
