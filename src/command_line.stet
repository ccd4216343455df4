// The commands and their options. The comments on them are the text of --help.
import cli
import settings
import ./index
import ./pack

// Removes large repeats from a file, however far apart they are.
pub type Command =
  | pack(file: cli.File, Pack)         // replace a file's repeats with copies
  | restore(file: cli.File?, Restore)  // rebuild the original, from FILE or standard input

pub data Pack {
  out: cli.File?,   // where to write, in place of standard output
  base: cli.File?,  // an earlier file to copy from, which restoring will need too
  // the most that the index may take, such as 500K or 2G
  memory: Memory = Memory { bytes: 64 << 20 },
  verbose: Bool,    // print a summary to standard error
  read_once: Bool,  // skip the second reading, which checks that FILE and BASE haven't changed
  remove: Bool,     // delete FILE once --out is complete and safely on disk
}

pub fn Pack.settings(self) -> pack.Settings {
  pack.Settings { memory_limit: @memory.bytes, read_once: @read_once }
}

pub data Restore {
  out: cli.File,    // where to write the original
  base: cli.File?,  // the file that it was packed against, if any
}

pub data Memory { bytes: index.MemoryLimit }

pub Memory is Shown {
  fn text(self) -> Text {
    if @bytes % (1 << 20) == 0 { "{@bytes >> 20}M" } else { "{@bytes}" }
  }
}

pub Memory is FromText {
  misfit = "must be a size of at least 64 bytes, such as 500K or 2G"

  fn read(text: Str) -> Memory? {
    Memory { bytes: try index.MemoryLimit.of(try settings.SizeBase.binary.parse_size(text)) }
  }
}

pub Command is cli.Cli

pub Pack is cli.Cli {
  out as "-o --out", base as "--base BASE", memory as "-m --memory SIZE", verbose as "-v --verbose"
}

pub Restore is cli.Cli { out as "-o --out", base as "--base BASE" }
