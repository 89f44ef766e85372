// Slides an opening to the middle of the wall that's beside it.
import ./brick { gauge }
import ./opening { Opening }
import ./sizes
import ./sketch { Refusal, Sketch }
import ./span { Span }

// The course that an opening is centered along.
pub fn level_of(opening: Opening) -> Int {
  if opening.kind == :bullseye { opening.spring } else { opening.sill }
}

// The sketch with one of its openings centered. True faces have to stay true, so with brick sizes
// the opening only slides from mark to mark.
pub fn centered(drawn: Sketch, index: Int, has_brick_sizes: Bool) -> Sketch {
  var after = drawn
  var moved = after.openings.remove(index)
  step = if has_brick_sizes and moved.kind != :bullseye { sizes.spacing } else { 1 }
  level = level_of(moved)
  walls = span.merged(after.wall_along(level, gauge / 2))

  // One slide is enough, unless it uncovers a notch that the opening was stranded across. That
  // shortens the wall behind it, so the next slide goes the same way.
  loop {
    (left, right) = lengths_beside(moved.across(level, gauge / 2), walls) else fail Refusal.outside
    if (right - left).abs() <= step { break }
    moved.center += slide(left, right, step)
  }

  if after.refusal(moved) is some(refusal) { fail refusal }
  after.openings.insert(index, moved)
  after
}

// The lengths of wall against a gap's two sides, if it has both. `walls` are as they'd be without
// it.
fn lengths_beside(gap: Span, walls: [Span]) -> (Int, Int)? {
  left = try walls.first_where(it => it.from < gap.from <= it.to)
  right = try walls.first_where(it => it.from <= gap.to < it.to)
  (gap.from - left.from, right.to - gap.to)
}

// The shortest slide to the right, in whole steps, that brings two lengths within a step of equal.
fn slide(left: Int, right: Int, step: Int) -> Int {
  distance = ((right - left).abs() - step).ceil_div(2 * step) * step
  if left < right { distance } else { -distance }
}
