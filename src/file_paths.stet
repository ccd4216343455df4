// What a path leads to, by way of any links. Nothing here changes a file.
import file_details
import io
import system

// `io.save_or_print` creates no file at such a path, so that a mistyped device is refused.
pub fn is_among_devices(path: Str) -> Bool {
  path.starts_with("/dev/") and not path.contains("/shm/") and not path.contains("/../")
}

// Unlike `is_irregular`, this counts /dev/stdout even if the shell has sent that to a file.
pub fn is_device_or_irregular(path: Path) -> Bool {
  if is_irregular(path) { return true }
  target = file_details.resolve_link(path)
  is_among_devices(target.display()) or is_link(target)
}

// Whether both paths lead to one name in one folder, which two hard links don't.
pub fn is_same_name(first: Path, second: Path) -> Bool {
  if not io.is_same_file(first, second) { return false }

  // A file or a folder can be mounted in two places, and a disk may ignore case.
  (one, other) = (without_links(first), without_links(second))
  file_details.metadata(one, false)?.links == 1
    or (io.is_same_file(one.parent() else ".", other.parent() else ".")
      and file_name_in(one.display()).equals_no_case_ascii(file_name_in(other.display())))
}

// Unlike `file_details.resolve_link`, this also follows /dev/stdin to its file.
pub fn without_links(path: Path) -> Path { system.any_path(io.real_path(path)) }

pub fn is_link(path: Path) -> Bool { io.stat_no_follow(path)?.kind is some(:link) }

pub fn is_irregular(path: Path) -> Bool { io.stat(path) is some(stat) and stat.kind != :file }

// Fails if the path can only be a folder, as "new/" can. It takes text so that it can quote a path
// as it was typed, since a Path is tidied.
pub fn fail_if_folder_name(path: Str) {
  if last_part(path) is "" | "." | ".." { fail io.Error { path, reason: :invalid } }
}

pub fn file_name_in(path: Str) -> Str {
  fail_if_folder_name(path)
  last_part(path)
}

fn last_part(path: Str) -> Str {
  (before_slash, after_slash) = path.cut_last('/')
  after_slash else before_slash
}
