// Erase, which is a tap until the pointer moves, and from then on a rub.
import ../outline { Point }
import ../sketch { Corner, Sketch }
import ./draft { Draft }
import ./picking

const radius = 170.0

// A tap can take a corner that's within `reach`.
pub type EraseStroke = tap(at: Point, reach: F64) | rub(last: Point)

pub fn EraseStroke.begin(at: Point, reach: F64) -> EraseStroke { :tap(at, reach) }

// A rub takes only the pattern, from the press onward.
pub fn EraseStroke.move_to(edit self, edit draft: Draft, at: Point) {
  from = match self {
    :tap(last, _) | :rub(last) => last
  }

  draft.sketch.pattern.sweep(from, at, radius, false)
  self = :rub(at)
}

// A tap takes an opening, or else a corner that the outline can spare, or else a dab of pattern.
pub fn EraseStroke.finish(self, edit draft: Draft) {
  :tap(at, reach) = self else return
  if picking.opening_at(draft.before, at) is some(index) {
    _ = draft.sketch.openings.remove(index)
  } else if without_corner_near(draft.before, at, reach) is some(corners) {
    draft.draw_outline(corners)
  } else {
    draft.sketch.pattern.sweep(at, at, radius, false)
  }
}

// An outline can't spare its two feet, or the last corner between them.
fn without_corner_near(sketch: Sketch, at: Point, reach: F64) -> List<Corner>? {
  (index, corners) = (try picking.corner_near(sketch, at, reach), sketch.corners)
  is_spare = 0 < index < corners.size - 1 and corners.size > 3
  if is_spare { corners[..index] + corners[index + 1..] } else { none }
}
