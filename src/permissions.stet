// Who may use a new output. The system takes the umask off the modes here.
import file_changes
import file_details
import io
import unix { FileInfo, Metadata }

pub type Mode = Int where 0 < it <= 0o777

const usual: Mode = 0o666
pub const owner_only: Mode = 0o600

// The mode that the output `name` gets if it's new.
pub fn mode_for_output(
  source: read io.File?,
  base: read io.File?,
  folder: io.Folder,
  name: Str,
) -> Mode {
  claim if succeeds {
    is_allowed_by(source, result) and is_allowed_by(base, result)
  }

  common(mode_allowed_by(source, folder, name), mode_allowed_by(base, folder, name))
}

fn mode_allowed_by(given: read io.File?, folder: io.Folder, name: Str) -> Mode {
  claim if succeeds { is_allowed_by(given, result) }

  source = given else return usual
  details = file_details.metadata_of(source)
  if details.kind != :file { return usual }

  // With an access list, the mode no longer says who is kept out.
  attributes = file_details.attributes(source) catch io.Error { reason: :unsupported, .. } { [] }
  if attributes.has("system.posix_acl_access") { return owner_only }

  derive(details, group_of_new_file(folder, name))
}

// The group depends on the system, the disk and the folder, so this asks an empty, private file.
fn group_of_new_file(folder: io.Folder, name: Str) -> Int {
  options = file_changes.SaveOptions { mode: owner_only, overwrite: :any_file }
  file_changes.with_uncommitted_file_in(folder, name, options, trial => {
    match FileInfo.stat_of(trial.file) {
      :ok(details) => details.group
      :failed(reason) => fail folder.error(name, reason)
    }
  })
}

// The mode for a new file of this group, which is made from `source`.
fn derive(source: Metadata, group: Int) -> Mode {
  claim result & 0o700 == 0o600 and not exceeds(result, source)

  // In another group, anyone may be either a member of the source's group or a mere other to it.
  claim if group != source.group {
    [result >> 3, result].all(given => given & 0o7 & ~(source.mode & (source.mode >> 3)) == 0)
  }

  if group == source.group { return owner_only | (source.mode & 0o066) }

  for_both = (source.mode >> 3) & source.mode & 0o6
  owner_only | (for_both << 3) | for_both
}

// The mode that gives only what both of these do.
fn common(first: Mode, second: Mode) -> Mode {
  claim every source: Metadata {
    if exceeds(result, source) { exceeds(first, source) and exceeds(second, source) }
  }

  first & second
}

// Whether `mode` has been worked out from these two files.
pub spec fn was_chosen_for(source: read io.File?, base: read io.File?, mode: Int?) -> Bool {
  any mode_for_output(file, base_file, _, _) returned chosen {
    file?.name == source?.name and base_file?.name == base?.name and mode == chosen
  }
}

// Whether the mode gives nothing that the file withholds, if there is one and it's regular.
spec fn is_allowed_by(source: read io.File?, mode: Mode) -> Bool {
  if source is some(given) {
    any file_details.metadata_of<io.File>(file) returned details {
      file.name == given.name and (details.kind != :file or not exceeds(mode, details))
    }
  }
}

// Whether `mode` lets a group or others do anything that `source` doesn't let them.
spec fn exceeds(mode: Int, source: Metadata) -> Bool {
  [0o040, 0o020, 0o010, 0o004, 0o002, 0o001].any(bit => mode & bit != 0 and source.mode & bit == 0)
}
