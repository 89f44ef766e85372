// One press, drag and lift of a tool. What each tool does is in a file of its own, in strokes/.
import ./outline { Point }
import ./sketch { Sketch }
import ./strokes/box { BoxStroke }
import ./strokes/brush { BrushStroke }
import ./strokes/center { CenterStroke }
import ./strokes/draft { Draft }
import ./strokes/erase { EraseStroke }
import ./strokes/line { LineStroke }
import ./strokes/move { MoveStroke }
import ./tools { Tool }

type Grip =
  | box(BoxStroke)
  | line(LineStroke)
  | brush(BrushStroke)
  | move(MoveStroke)
  | center(CenterStroke)
  | erase(EraseStroke)

pub type Stroke { pub readonly draft: Draft, grip: Grip }

spec fn Stroke.is_eraser(self) -> Bool { @grip is :erase(_) }

// Returns none if there's nothing here for this tool to take hold of. `reach` is how near the
// pointer has to be to a corner or an edge to touch it.
pub fn Stroke.begin(
  tool: Tool,
  take sketch: Sketch,
  at: Point,
  reach: F64,
  has_brick_sizes: Bool = false,
) -> Stroke? {
  // A press with Move or Erase changes nothing.
  claim if tool is :move | :erase and result is some(stroke) {
    stroke.draft.sketch == old sketch and stroke.draft.refusal is none
  }

  claim if tool == :erase { result is some(stroke) and stroke.is_eraser() }

  var draft = Draft { before: sketch, has_brick_sizes, sketch }
  grip: Grip = match tool {
    :outline => :line(LineStroke.begin(at))
    :brush => :brush(BrushStroke.begin(edit draft, at))
    :move => :move(try MoveStroke.begin(draft.before, at, reach))
    :center => :center(try CenterStroke.begin(edit draft, at))
    :erase => :erase(EraseStroke.begin(at, reach))
    else => :box(BoxStroke.begin(edit draft, try tool.kind, at))
  }

  Stroke { draft, grip }
}

// Whether this is a press with Move or Erase that hasn't been moved yet.
pub fn Stroke.is_waiting(self) -> Bool {
  match @grip {
    :move(held) => not held.has_moved
    :erase(held) => held is :tap(_, _)
    else => false
  }
}

pub fn Stroke.move_to(edit self, at: Point) {
  // A rub changes only the pattern, and goes on being a rub.
  claim if (old self).is_eraser() {
    @is_eraser()
      and not @is_waiting()
      and @draft.sketch == Sketch { ..old @draft.sketch, pattern: @draft.sketch.pattern }
  }

  match edit @grip {
    :box(held) => held.move_to(edit @draft, at)
    :line(held) => held.move_to(edit @draft, at)
    :brush(held) => held.move_to(edit @draft, at)
    :move(held) => held.move_to(edit @draft, at)
    :erase(held) => held.move_to(edit @draft, at)
    :center(_) => {}
  }
}

// The pointer has lifted.
pub fn Stroke.finish(edit self) {
  // Lifting adds nothing to a rub.
  claim if (old self).is_eraser() and not (old self).is_waiting() { identical(self, old self) }

  match @grip {
    :center(held) => held.finish(edit @draft)
    :erase(held) => held.finish(edit @draft)
    else => {}
  }
}
