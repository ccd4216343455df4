// The command line. Only this module opens files.
import cli
import io
import ./pack

// Removes large repeats from a file, however far apart they are.
type Command = pack(file: cli.File, Pack)  // replace a file's repeats with copies

data Pack {
  out: cli.File?,  // where to write, in place of standard output
}

Command is cli.Cli
Pack is cli.Cli { out as "-o --out" }

const exit_usage: u8 = 2
const exit_io: u8 = 3

fn pack_file(path: Path, options: Pack) -> u8 {
  out = options.out?.path()
  if out is some(out_path) and io.is_same_file(path, out_path) { return refuse_overwriting_input() }

  file = io.open(path)
  io.save_or_print(out, add => pack.pack(file, pack.Settings {}, add))
  0
}

fn refuse_overwriting_input() -> u8 { io.report(exit_usage, "distant: --out is the input file") }

fn main() -> u8 {
  command = cli.read<Command>("distant") catch e { return cli.report(e) }
  match command {
    :pack(file, options) => pack_file(file.path(), options)
  } catch e {
    io.report(exit_io, "distant: {e}")
  }
}
