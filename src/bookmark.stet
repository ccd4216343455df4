// One recent landmark, kept whatever its rank. However long a run is, it only has the landmarks of
// its pattern, and a thinned index may admit none of them. But any one of them soon comes again.
import ./landmarks { Landmark }

pub type Bookmark { kept: Landmark? }

pub fn Bookmark.new() -> Bookmark { Bookmark { kept: none } }

// Returns where the kept landmark ended, if this one is like it. This one takes its place once
// they're more than `lifetime` bytes apart.
pub fn Bookmark.visit(edit self, landmark: Landmark, lifetime: Int) -> Size? {
  if @kept is some(kept) and landmark.end - kept.end <= lifetime {
    return if kept.key == landmark.key { kept.end } else { none }
  }

  @kept = landmark
  none
}
