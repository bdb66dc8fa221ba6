// The old Rust module, which old_focus.rs holds.
import ./geometry { Direction, Rect }
import ./links { Links, Neighbors }

// Lower is closer.
pub type Score = Int where it >= 0

pub port OldFocus {
  // For each control, the closest one in each direction.
  nearest(rects: [Rect]) readonly -> List<Neighbors>

  // A score for each candidate. They all have to lie in that direction.
  scores(from: Rect, direction: Direction, candidates: [Rect]) readonly -> List<Score>
}

pub fn old_links(rects: [Rect]) -> Links {
  claim if succeeds { result.point_true(rects) }

  Links.checked(OldFocus.nearest(rects), rects)
}
