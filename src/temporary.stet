// The hidden name that an output has until it's complete. A save or a removal deletes a file with
// such a name, which it takes for what a killed run has left.
import file_details
import io
import system
import ./file_paths

const max_links = 40  // The system follows no more than this many.

pub fn leads_to_temporary(path: Path) -> Bool {
  // A link may lead to a file that isn't there yet, which only reading each in turn can show.
  var at = path
  for _ in 0..=max_links {
    if is_temporary(at) { return true }
    target = if_reachable(() => system.decode_file_name(file_details.link_target(at))) else break
    at = if target.starts_with("/") { system.any_path(target) } else { beside(at, target) }
  }

  // That stops at a stream such as /dev/stdin.
  if_reachable(() => file_paths.without_links(path)) is some(real_path) and is_temporary(real_path)
}

// Whether the path ends in a name like a temporary file's, if only to a disk that ignores case.
fn is_temporary(path: Path) -> Bool {
  name = system.decode_file_name(path.name()?.bytes else return false)
  lower = name.lower_ascii()
  name.starts_with(".")
    and lower.ends_with(".saving~")
    and (name.ends_with(".saving~") or io.is_same_file(path, beside(path, lower)))
}

fn beside(path: Path, relative: Str) -> Path {
  system.any_path("{(path.parent() else ".").display()}/{relative}")
}

// Returns none if what `look` asks about isn't there, or is hidden from this user.
fn if_reachable<T: Owned>(look: fn() -> T fails io.Error) -> T? {
  look() catch io.Error { reason: :missing | :not_folder | :invalid | :denied, .. } { return none }
}
