// `pack --remove`, which deletes FILE once it can be had again from what's on the disk.
import file_changes
import file_details
import io
import system { Disk }
import tasks
import unix
import ./command_line { Pack }
import ./file_paths
import ./pack
import ./refusals { OpenedBase, was_told_apart }
import ./saving
import ./temporary

// The packed file is complete, but FILE is still there.
pub data NotRemoved { name: Text, cause: io.Error }

pub fn NotRemoved.message(self) -> LogLine {
  if @cause.path == @name { return "can't remove {@cause}" }
  "can't remove {quoted_line(@name)}, because of {@cause}"
}

pub fn pack_and_remove(path: Path, options: Pack) {
  // Apart from removing FILE, it only writes to its output, once it has seen that that isn't BASE
  // or FILE.
  claim never uses files except [files.read, prepare_removal, saving.save_new, remove_original]
  claim before saving.save_new(_, _, target, _) {
    was_told_apart(options.base?.path(), target) and was_told_apart(path, target)
  }

  // It makes no save of a kind that can replace a file.
  claim io.save_or_print never called and io.Folder.save_with never called
  claim never uses file_changes.PendingFile.commit except [saving.save_new_in]

  // Nothing is deleted until all of the output has been saved durably, and then its folder synced.
  claim before file_changes.remove_if_same_in(_, _, _, _) {
    pack.pack returned _
      and file_changes.PendingFile.commit returned _
      and saving.save_new_in returned _
      and after saving.save_new_in(saved_in, _, _, _) returned _ {
        any sync_names(synced) returned _ { synced.name == saved_in.name }
      }
  }

  // The deletion is on condition that FILE is as it was seen, and isn't BASE's name too.
  claim before file_changes.remove_if_same_in(_, _, details, _) {
    any io.open(opened) returned original {
      opened == path and any file_details.metadata_of<io.File>(asked) returned seen {
        asked.name == original.name and seen == details
      }
    }
  }

  claim before file_changes.remove_if_same_in(_, _, _, _) {
    if options.base is some(base) { file_paths.is_same_name(path, base.path()) returned false }
  }

  // After the last sync, BASE has been found to be the file that was opened, with no change since.
  claim before file_changes.remove_if_same_in(_, _, _, _) {
    if options.base is some(base) {
      any io.open(opened) returned given {
        opened == base.path() and any file_details.metadata_of<io.File>(asked) returned seen {
          asked.name == given.name and after sync_names(_) returned _ { was_found_as(opened, seen) }
        }
      }
    }
  }

  (file, base, out) = refusals.admit_removal(path, options)
  original = prepare_removal(path, file, base)
  var report = ""
  saved = saving.save_new(file, base?.file, out, add => {
    // The output is kept once this returns, so it mustn't hide a failure.
    claim if succeeds { pack.pack returned _ }

    report = pack.pack(file, base?.file, options.settings(), parcel => add(parcel.bytes)).report()
  })

  if options.verbose { io.print_error(report) }
  remove_original(original, saved) catch cause { fail NotRemoved { name: file.name, cause } }
}

// FILE and any BASE, as they were before packing.
type Original { path: Path, details: unix.Metadata, base: OriginalBase? }

// A path such as /dev/stdin still leads to a file that has lost its name, so that's kept too.
type OriginalBase { path: Path, real_path: Path, details: unix.Metadata }

// The packed file is no use without BASE, so that has to be safely on disk too.
fn prepare_removal(path: Path, file: io.File, base: read OpenedBase?) -> Original {
  var original = Original { path, details: file_details.metadata_of(file), base: none }
  if base is some(given) {
    real_path = file_paths.without_links(given.path)
    details = file_details.metadata_of(given.file)
    original.base = OriginalBase { path: given.path, real_path, details }

    // A disk that's never written, such as a DVD, has no sync.
    given.file.sync() catch io.Error { reason: :invalid | :read_only, .. } {}
    io.sync_parent(real_path)
  }

  original
}

// Deletes FILE, unless that could lose something.
fn remove_original(original: Original, saved: saving.Saved) {
  sync_names(saved.folder)
  if tasks.is_canceled() { fail io.error(original.path, :canceled) }
  if io.stat(saved.path) is some(now) and now != saved.stat { fail io.error(saved.path, :changed) }
  if original.base is some(base)
      and not (is_unchanged(base.path, base.details)
        and is_unchanged(base.real_path, base.details)) {
    fail io.error(base.path, :changed)
  }

  // Until the output was there, its name couldn't be tried in another case.
  if temporary.leads_to_temporary(saved.path) { fail io.error(saved.path, :invalid) }

  // A sync could fail once FILE had gone, and a failure has to mean that it's still there.
  (folder, name) = saving.open_place(original.path)
  file_changes.remove_if_same_in(folder, name, original.details, durable: false) catch e {
    fail io.error(original.path, if e.reason is :busy { :changed } else { e.reason })
  }
}

// Whether the path still leads to this file, and nothing has been done to it but reading.
fn is_unchanged(path: Path, was: unix.Metadata) -> Bool {
  claim if succeeds and result { was_found_as(path, was) }

  file_details.metadata(path, true) is some(now)
    and now.is_same_file(was)
    and (now.size, now.modified, now.changed) == (was.size, was.modified, was.changed)
}

// Unlike a save and the syncs in `io`, this fails if the folder is one that can't be synced.
fn sync_names(folder: io.Folder) {
  claim if succeeds {
    any Disk.sync_yielding(synced, _) returned :done { synced.id() == folder.handle.id() }
  }

  reason: system.FsError = match Disk.sync_yielding(folder.handle, true) {
    :done => return
    :failed(cause) => cause
    :canceled => :canceled
    :timed_out | :malformed => :other
  }

  fail io.Error { path: folder.name, reason }
}

// Whether the path has led to the same file, with the same size and times. Only the system sets the
// time of change, so no edit can put that back.
spec fn was_found_as(path: Path, seen: unix.Metadata) -> Bool {
  any file_details.metadata(asked, _) returned some(now) {
    asked == path
      and (now.device, now.inode, now.size) == (seen.device, seen.inode, seen.size)
      and (now.modified, now.changed) == (seen.modified, seen.changed)
  }
}
