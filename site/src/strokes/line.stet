// Outline, which draws a new skyline freehand.
import ../outline { Point }
import ../sketch
import ./draft { Draft }

pub type LineStroke { points: List<Point> }

pub fn LineStroke.begin(at: Point) -> LineStroke { LineStroke { points: [at] } }

// The openings that are still inside the new outline stay.
pub fn LineStroke.move_to(edit self, edit draft: Draft, at: Point) {
  @points.push(at)
  corners = outline.from_line(@points) else {
    (draft.sketch, draft.refusal) = (draft.before, none)
    return
  }

  draft.draw_outline(corners)
  draft.sketch.openings =
    draft.before.openings.filter(it => sketch.outline_accepts(draft.sketch.corners, it))
}
