// Who may use a new output. The system takes the umask off the modes here.
import unix { Metadata }

pub type Mode = Int where 0 < it <= 0o777

pub const usual: Mode = 0o666
pub const owner_only: Mode = 0o600

// Whether `mode` lets a group or others do anything that `source` doesn't let them.
pub spec fn exceeds(mode: Int, source: Metadata) -> Bool {
  [0o040, 0o020, 0o010, 0o004, 0o002, 0o001].any(bit => mode & bit != 0 and source.mode & bit == 0)
}

// The mode for a new file of this group, which is made from `source`.
pub fn derive(source: Metadata, group: Int) -> Mode {
  claim result & 0o700 == 0o600 and not exceeds(result, source)

  // In another group, anyone may be either a member of the source's group or a mere other to it.
  claim if group != source.group {
    [result >> 3, result].all(given => given & 0o7 & ~(source.mode & (source.mode >> 3)) == 0)
  }

  if group == source.group { return owner_only | (source.mode & 0o066) }

  for_both = (source.mode >> 3) & source.mode & 0o6
  owner_only | (for_both << 3) | for_both
}

// The mode that gives only what both of these do.
pub fn common(first: Mode, second: Mode) -> Mode {
  claim every source: Metadata {
    if exceeds(result, source) { exceeds(first, source) and exceeds(second, source) }
  }

  first & second
}
