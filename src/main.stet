// The command line. Only this module opens files.
import cli
import file_changes
import file_details
import io
import settings
import sockets
import system
import ./index { Index }
import ./output { Output }
import ./pack
import ./packed
import ./restore

// A run makes one index at most, and gives it the limit that's on the command line.
claim before Index.new(limit, _) {
  not Index.new called and any cli.read<Command>(_, _, _, _, _) returned :pack(_, options) {
    limit == options.memory.bytes
  }
}

// The file's size has no say in how much of it is read at a time.
claim before pack.pack(_, limits, _) { limits.block_size == 4 << 20 }

// The second reading is only skipped if the command line says so.
claim before pack.pack(_, limits, _) {
  any cli.read<Command>(_, _, _, _, _) returned :pack(_, options) {
    limits.read_once == options.read_once
  }
}

// Removes large repeats from a file, however far apart they are.
type Command =
  | pack(file: cli.File, Pack)         // replace a file's repeats with copies
  | restore(file: cli.File?, Restore)  // rebuild the original, from FILE or standard input

data Pack {
  out: cli.File?,  // where to write, in place of standard output
  // the most that the index may take, such as 500K or 2G
  memory: Memory = Memory { bytes: 64 << 20 },
  verbose: Bool,    // print a summary to standard error
  read_once: Bool,  // skip the second reading, which checks that FILE hasn't changed
}

data Restore {
  out: cli.File,  // where to write the original
}

type Memory { bytes: index.MemoryLimit }

Memory is Shown {
  fn text(self) -> Text {
    if @bytes % (1 << 20) == 0 { "{@bytes >> 20}M" } else { "{@bytes}" }
  }
}

Memory is FromText {
  misfit = "must be a size of at least 64 bytes, such as 500K or 2G"

  fn read(text: Str) -> Memory? {
    Memory { bytes: try index.MemoryLimit.of(try settings.SizeBase.binary.parse_size(text)) }
  }
}

Command is cli.Cli

Pack is cli.Cli {
  out as "-o --out", memory as "-m --memory SIZE", verbose as "-v --verbose"
}

Restore is cli.Cli { out as "-o --out" }

const exit_damaged: u8 = 1
const exit_usage: u8 = 2
const exit_io: u8 = 3

fn pack_file(path: Path, options: Pack) -> u8 {
  out = options.out?.path()
  if io.is_same_file(path, out else "/dev/stdout") {
    return refuse_overwriting_input(if out is none { "standard output" } else { "--out" })
  }

  if io.stat(path) is some(stat) and stat.kind != :file {
    return io.report(
      exit_usage,
      "distant: FILE has to be a regular file, since parts of it are reread",
    )
  }

  file = io.open(path)
  if options.out is some(named) { check_can_be_file(named) }
  var report = ""
  io.save_or_print(out, add => {
    // The output is kept once this returns, so it mustn't hide a failure.
    claim if succeeds { pack.pack returned _ }

    limits = pack.Settings { memory_limit: options.memory.bytes, read_once: options.read_once }
    report = pack.pack(file, limits, parcel => add(parcel.bytes)).report()
  })

  if options.verbose { io.print_error(report) }
  0
}

fn restore_file(path: Path?, out: cli.File) -> u8 {
  claim before file_changes.PendingFile.commit(pending) {
    any restore.restore(_, output) returned _ { output.draft.file == pending.file }
  }

  // There's no other way for it to change a file.
  claim never uses files except [
    files.read,
    file_details.with_parent,
    file_changes.with_uncommitted_file_in,
    file_changes.PendingFile.commit,
    restore.restore,
  ]

  check_can_be_file(out)
  if io.is_same_file(path else "/dev/stdin", out.path()) {
    return refuse_overwriting_input("--out")
  }

  // The file only gets its name once its checksum has matched. `io.save_with` would do that too,
  // but copies have to read the file while it's being written.
  file_details.with_parent(out.path(), (folder, name) => {
    options = file_changes.SaveOptions { mode: 0o666 }
    file_changes.with_uncommitted_file_in(folder, name, options, pending => {
      var output = Output.new(pending.file)
      restore.restore(io.reader_or_stdin(path), edit output) catch system.FsError(reason) {
        fail io.error(out.path(), reason)
      }

      pending.commit()
    })
  })

  0
}

// Fails for a path that can only be a folder. It's quoted from its text, since a Path gets tidied.
fn check_can_be_file(out: cli.File) {
  (before_slash, after_slash) = out.text().cut_last('/')
  if (after_slash else before_slash) is "" | "." | ".." {
    fail io.Error { path: out.text(), reason: :invalid }
  }
}

fn refuse_overwriting_input(output: LogLine) -> u8 {
  io.report(exit_usage, "distant: {output} is the input file")
}

fn run(command: Command) -> u8 {
  match command {
    :pack(file, options) => pack_file(file.path(), options)
    :restore(file, options) => restore_file(file?.path(), options.out)
  } catch e {
    match e {
      packed.Damage(damage) => io.report(exit_damaged, "distant: can't restore: {damage.message}")
      io.Error(error) => io.report(exit_io, "distant: {error}")
    }
  }
}

fn main() -> u8 {
  command = cli.read<Command>("distant") catch e { return cli.report(e) }

  // A signal cancels the work, so that an unfinished output of many gigabytes is removed.
  (exit_code, received) = sockets.until_signal([:int, :term, :hup], 5s, () => run(command))
  if received is some(signal) { Signals.exit_with_signal(signal) }
  exit_code
}
