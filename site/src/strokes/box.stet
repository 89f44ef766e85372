// The five tools for openings, which draw one in the box between the press and the pointer.
import ../opening { Kind, Opening }
import ../outline { Point }
import ../sizes
import ../sketch
import ../span { Span }
import ./draft { Draft }

pub type BoxStroke { kind: Kind, from: Point }

pub fn BoxStroke.begin(edit draft: Draft, kind: Kind, at: Point) -> BoxStroke {
  stroke = BoxStroke { kind, from: at }
  stroke.move_to(edit draft, at)
  stroke
}

pub fn BoxStroke.move_to(self, edit draft: Draft, at: Point) {
  // A box that's all in the yard is no doorway, though the nearest course to it is the lowest.
  if @from.y < 0 and at.y < 0 {
    draft.sketch.openings = draft.before.openings
    draft.refusal = :outside
    draft.tape_level = none
    return
  }

  drawn = @opening_to(at)
  opening = if draft.has_brick_sizes { sizes.true_opening(drawn, draft.mark()) } else { drawn }

  // A new opening takes the place of any that are in its way.
  draft.sketch.openings = draft.before.openings.filter(it => not sketch.are_crowded(opening, it))
  draft.refusal = draft.sketch.refusal(opening)
  draft.sketch.openings.push(opening)
  draft.tape_level = opening.sill
}

// A tap makes an opening of a usual size. One that reaches nearly to the ground is a doorway.
fn BoxStroke.opening_to(self, to: Point) -> Opening {
  (a, b) = (@from.corner(), to.corner())
  if @from.distance_to(to) < 120.0 {
    return Opening.in_box(@kind, Span.around(@from.x, 310), max(a.level - 6, 0), a.level + 6)
  }

  across = Span { from: min(a.x, b.x), to: max(a.x, b.x) }
  bottom = if min(a.level, b.level) <= 1 { 0 } else { min(a.level, b.level) }
  Opening.in_box(@kind, across, bottom, max(a.level, b.level))
}
