//! The old way to move the focus: each arrow goes to the candidate with the lowest score, whatever
//! that does to the rest of the screen.

// This generated module has the types that old_focus.stet uses.
mod stet;
use stet::{Direction, Neighbors, Rect};

/// What a rectangle covers on one axis.
#[derive(Clone, Copy)]
struct Span {
    start: i64,
    end: i64,
}

impl Span {
    fn new(start: i32, length: i32) -> Span {
        let start = i64::from(start);
        Span { start, end: start + i64::from(length) }
    }

    fn mirrored(self) -> Span {
        Span { start: -self.end, end: -self.start }
    }

    fn twice_center(self) -> i64 {
        self.start + self.end
    }
}

/// A rectangle's spans along the direction of travel, and across it.
fn spans(rect: &Rect, direction: Direction) -> (Span, Span) {
    let horizontal = Span::new(rect.x, rect.width);
    let vertical = Span::new(rect.y, rect.height);
    match direction {
        Direction::Up => (vertical.mirrored(), horizontal),
        Direction::Down => (vertical, horizontal),
        Direction::Left => (horizontal.mirrored(), vertical),
        Direction::Right => (horizontal, vertical),
    }
}

fn is_candidate(from: &Rect, direction: Direction, to: &Rect) -> bool {
    let (from, _) = spans(from, direction);
    let (to, _) = spans(to, direction);
    to.twice_center() > 2 * from.end && from.twice_center() < 2 * to.start
}

/// The gap ahead, plus twice the sideways distance between the centers.
fn score(from: &Rect, direction: Direction, to: &Rect) -> i64 {
    let (from_along, from_across) = spans(from, direction);
    let (to_along, to_across) = spans(to, direction);
    let gap = (to_along.start - from_along.end).max(0);
    gap + (to_across.twice_center() - from_across.twice_center()).abs()
}

/// A tie goes to the earlier control.
fn closest(from: &Rect, direction: Direction, rects: &[Rect]) -> Option<usize> {
    (0..rects.len())
        .filter(|&to| is_candidate(from, direction, &rects[to]))
        .min_by_key(|&to| score(from, direction, &rects[to]))
}

/// For each control, the closest one in each direction.
pub fn nearest(rects: &[Rect]) -> Vec<Neighbors> {
    rects
        .iter()
        .map(|from| Neighbors {
            up: closest(from, Direction::Up, rects),
            down: closest(from, Direction::Down, rects),
            left: closest(from, Direction::Left, rects),
            right: closest(from, Direction::Right, rects),
        })
        .collect()
}

/// A score for each candidate. They all have to lie in that direction.
pub fn scores(from: &Rect, direction: Direction, candidates: &[Rect]) -> Vec<i64> {
    candidates.iter().map(|to| score(from, direction, to)).collect()
}
