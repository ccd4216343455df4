// The ways to save an output. A file only gets its name once it's complete.
import file_changes
import file_details
import io
import system { Disk }
import ./file_paths
import ./permissions

// Like `io.save_or_print`, but a file that it creates is no more open than `source` or `base`.
pub fn save_or_print(
  source: io.File,
  base: read io.File?,
  out: Path?,
  fill: fn(fn([u8]) fails io.Error) fails io.Error,
) {
  claim before io.Folder.save_with(_, _, mode, _, _) {
    permissions.was_chosen_for(source, base, mode)
  }

  if out is some(path) and io.stat(path) is none {
    target = file_details.resolve_link(path)
    if not file_paths.is_among_devices(target.display()) {
      (folder, name) = open_place(target)
      folder.save_with(name, mode: permissions.mode_for_output(source, base, folder, name), fill)
      return
    }
  }

  io.save_or_print(out, fill)
}

// A new file: the path that was given for it, the folder that it went in, and how it was left.
pub data Saved { path: Path, folder: io.Folder, stat: io.Stat }

// Creates a file that's no more open than `source` or `base`, and never replaces one.
pub fn save_new(
  source: io.File,
  base: read io.File?,
  path: Path,
  fill: fn(fn([u8]) fails io.Error) fails io.Error,
) -> Saved {
  claim before save_new_in(_, _, mode, _) { permissions.was_chosen_for(source, base, mode) }

  (folder, name) = open_place(file_details.resolve_link(path))
  stat = save_new_in(folder, name, permissions.mode_for_output(source, base, folder, name), fill)
  Saved { path, folder, stat }
}

// Like `io.Folder.save_with`, but fails if the name is taken by the time that the file is complete.
fn save_new_in(
  folder: io.Folder,
  name: Str,
  mode: permissions.Mode,
  fill: fn(fn([u8]) fails io.Error) fails io.Error,
) -> io.Stat {
  claim before file_changes.with_uncommitted_file_in(place, _, options, _) {
    place.name == folder.name and options.mode == mode and options.overwrite == :nothing
  }

  claim before file_changes.PendingFile.commit(pending) {
    any write_buffered(file, _, _) returned _ { file == pending.file }
  }

  options = file_changes.SaveOptions { mode, overwrite: :nothing }
  file_changes.with_uncommitted_file_in(folder, name, options, pending => {
    write_buffered(pending.file, folder.name_of(name), fill)
    pending.commit()
    match Disk.stat_file(pending.file) {
      :ok(stat) => stat
      :failed(reason) => fail folder.error(name, reason)
    }
  })
}

const write_size = 64 << 10

// Writes what `fill` adds to an empty file, gathering small parts into larger writes.
fn write_buffered(
  file: system.FileId,
  name: Str,
  fill: fn(fn([u8]) fails io.Error) fails io.Error,
) {
  var held = List<u8>(), size: Size = 0
  fill(bytes => {
    if held.size + bytes.size <= write_size {
      held.extend(bytes)
    } else {
      write_at(file, name, size - held.size, held)
      write_at(file, name, size, bytes)
      held.clear()
    }

    size += bytes.size
  })

  write_at(file, name, size - held.size, held)
}

fn write_at(file: system.FileId, name: Str, at: Size, bytes: [u8]) {
  file.write_at(at, bytes) catch reason { fail io.Error { path: name, reason } }
}

// Saves a file that `fill` reads back as it writes it, which `io.save_with` doesn't allow. The file
// only gets its name if `fill` succeeds.
pub fn save_rereadable<E>(
  source: read io.File?,
  base: read io.File?,
  path: Path,
  fill: fn(system.FileId) fails E,
) {
  // It makes no file that's more open than `source` and `base` allow.
  claim before file_changes.with_uncommitted_file_in(_, _, options, _) {
    options.mode == permissions.owner_only or permissions.was_chosen_for(source, base, options.mode)
  }

  (folder, name) = open_place(path)
  mode = permissions.mode_for_output(source, base, folder, name)
  options = file_changes.SaveOptions { mode }
  file_changes.with_uncommitted_file_in(folder, name, options, pending => {
    fill(pending.file)
    pending.commit()
  })
}

// Returns the folder that a file is to go in, and its name there. Unlike
// `file_details.with_parent`, this also opens a folder that may be written but not listed.
pub fn open_place(path: Path) -> (io.Folder, Text) {
  text = path.display()
  name = file_paths.file_name_in(text)
  folder = io.Folder.open_to_edit(path.parent() else ".") catch e { fail io.error(path, e.reason) }
  (folder, name)
}
