// What each command refuses before it writes anything. Only the first fault is reported, so the
// order matters, and each `admit_` function lists all of its command's checks in that order.
import io
import ./command_line { Pack, Restore }
import ./file_paths { fail_if_folder_name }
import ./temporary

// A file that can't be opened, or an --out that can only be a folder, is an `io.Error` instead.
pub table Refusal | message: LogLine {
  temporary_file  | "FILE has or leads to the name of a temporary file"
  temporary_base  | "BASE has or leads to the name of a temporary file"
  temporary_out   | "--out has or leads to the name of a temporary file"
  out_is_base     | "--out is the base file"
  out_is_input    | "--out is the input file"
  stdout_is_base  | "standard output is the base file"
  stdout_is_input | "standard output is the input file"
  irregular_base  | "BASE has to be a regular file, since parts of it are reread"
  irregular_file  | "FILE has to be a regular file, since parts of it are reread"
  no_out          | "--remove needs --out"
  irregular_out   | "--remove needs --out to be a regular file, and not a device or a stream"
  file_is_link    | "--remove would free nothing, since FILE is a symbolic link"
  file_is_base    | "--remove would delete the base file, which restoring needs"
  out_exists      | "--remove never replaces a file, and --out already exists"
}

// Opens FILE and any BASE for a plain pack.
pub fn admit_pack(path: Path, options: Pack) -> (io.File, io.File?) {
  (base, out) = (options.base?.path(), options.out?.path())
  refuse_temporary(path, base, out)
  refuse_unfit_base(base, out)
  refuse_unfit_file(path, out)
  opened = (io.open(path), open_if_given(base))
  if options.out is some(named) { fail_if_folder_name(named.text()) }
  opened
}

// A removal has to find BASE again, by the path that was given for it.
pub data OpenedBase { path: Path, file: io.File }

// Opens FILE and any BASE for a pack with --remove, unless that would lose a file or free nothing.
// It also returns the path of the output.
pub fn admit_removal(path: Path, options: Pack) -> (io.File, OpenedBase?, Path) {
  base = options.base?.path()
  refuse_temporary(path, base, options.out?.path())
  out = options.out else fail Refusal.no_out
  if file_paths.is_device_or_irregular(out.path()) { fail Refusal.irregular_out }
  if file_paths.is_link(path) { fail Refusal.file_is_link }
  if base is some(given) and file_paths.is_same_name(path, given) { fail Refusal.file_is_base }
  refuse_unfit_base(base, out.path())
  refuse_unfit_file(path, out.path())
  file = io.open(path)
  opened_base = base.map(given => OpenedBase { path: given, file: io.open(given) })
  fail_if_folder_name(out.text())
  if io.stat(out.path()) is not none { fail Refusal.out_exists }
  (file, opened_base, out.path())
}

// Opens any FILE and any BASE for a restore. FILE is only read once, so it may be a pipe.
pub fn admit_restore(path: Path?, options: Restore) -> (io.File?, io.File?) {
  (base, out) = (options.base?.path(), options.out.path())
  refuse_temporary(path else "/dev/stdin", base, out)
  fail_if_folder_name(options.out.text())
  refuse_unfit_base(base, out)
  if io.is_same_file(path else "/dev/stdin", out) { fail Refusal.out_is_input }
  (open_if_given(path), open_if_given(base))
}

// Whether the input, if there is one, has been found to be another file than the output.
pub spec fn was_told_apart(input: Path?, out: Path?) -> Bool {
  if input is some(path) {
    any io.is_same_file(first, second) returned false {
      first == path and if out is some(named) { second == named }
    }
  }
}

fn refuse_temporary(file: Path, base: Path?, out: Path?) {
  if temporary.leads_to_temporary(file) { fail Refusal.temporary_file }
  if base is some(path) and temporary.leads_to_temporary(path) { fail Refusal.temporary_base }
  if out is some(path) and temporary.leads_to_temporary(path) { fail Refusal.temporary_out }
}

// Refuses a BASE that's the output, or can't be reread.
fn refuse_unfit_base(base: Path?, out: Path?) {
  path = base else return
  if io.is_same_file(path, out else "/dev/stdout") {
    fail if out is none { Refusal.stdout_is_base } else { Refusal.out_is_base }
  }

  if file_paths.is_irregular(path) { fail Refusal.irregular_base }
}

// Refuses a FILE to pack that's the output, or can't be reread.
fn refuse_unfit_file(path: Path, out: Path?) {
  if io.is_same_file(path, out else "/dev/stdout") {
    fail if out is none { Refusal.stdout_is_input } else { Refusal.out_is_input }
  }

  if file_paths.is_irregular(path) { fail Refusal.irregular_file }
}

fn open_if_given(path: Path?) -> io.File? { io.open(try path) }
