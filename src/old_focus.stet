// The old Rust module, which old_focus.rs holds, and the checks on what it answers.
import ./geometry { Direction, Rect }
import ./links { Links, Neighbors }

// Lower is closer.
pub type Score = Int where it >= 0

pub port OldFocus {
  // For each control, the closest one in each direction.
  nearest(rects: [Rect]) readonly -> List<Neighbors>

  // A score for each candidate. They all have to lie in that direction.
  scores(from: Rect, direction: Direction, candidates: [Rect]) readonly -> List<Int>
}

// An answer that can't be used. A link that leads the wrong way is a `links.WrongLink`.
pub type BadAnswer =
  | row_count(given: Size, wanted: Size)
  | score_count(given: Size, wanted: Size)
  | negative_score(Int)

pub fn old_links(rects: [Rect]) -> Links {
  claim if succeeds { result.point_true(rects) }
  claim if succeeds { last OldFocus.nearest returned rows and result.rows == rows }

  rows = OldFocus.nearest(rects)
  if rows.size != rects.size { fail BadAnswer.row_count(rows.size, rects.size) }
  Links.checked(rows, rects)
}

pub fn old_scores(from: Rect, direction: Direction, candidates: [Rect]) -> List<Score> {
  claim last OldFocus.scores returned given
    and succeeds == (given.size == candidates.size and every score in given { score >= 0 })
  claim if succeeds {
    last OldFocus.scores returned given
      and result.size == given.size
      and every at, score in result { score == given[at] }
  }

  scores = OldFocus.scores(from, direction, candidates)
  if scores.size != candidates.size { fail BadAnswer.score_count(scores.size, candidates.size) }
  scores.map(score => Score.of(score) else fail BadAnswer.negative_score(score))
}
