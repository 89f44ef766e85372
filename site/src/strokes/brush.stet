// Brush, which darkens the pattern along the pointer's path, from the press onward.
import ../outline { Point }
import ./draft { Draft }

const radius = 90.0

pub type BrushStroke { last: Point }

pub fn BrushStroke.begin(edit draft: Draft, at: Point) -> BrushStroke {
  var stroke = BrushStroke { last: at }
  stroke.move_to(edit draft, at)
  stroke
}

pub fn BrushStroke.move_to(edit self, edit draft: Draft, at: Point) {
  draft.sketch.pattern.sweep(@last, at, radius, true)
  @last = at
}
