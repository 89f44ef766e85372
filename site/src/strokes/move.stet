// Move, which drags a corner or an opening. Pulling on an edge makes a new corner in it.
import ../brick { gauge }
import ../outline { Point, plumb_snap, shortest_footing }
import ../sizes
import ../sketch { Corner, Sketch, most_corners }
import ./draft { Draft }
import ./picking

// A corner keeps its `shift` from the pointer. It's one of the `corners`, which are as they were at
// the press, and not as the draft has since made them true.
type Hold =
  | corner(corners: List<Corner>, index: Int, shift: Point)
  | opening(index: Int, from: Point)

pub type MoveStroke { hold: Hold, pub readonly has_moved: Bool = false }

// Returns none if there's nothing here to take hold of.
pub fn MoveStroke.begin(sketch: Sketch, at: Point, reach: F64) -> MoveStroke? {
  MoveStroke { hold: try grab(sketch, at, reach) }
}

pub fn MoveStroke.move_to(edit self, edit draft: Draft, at: Point) {
  @has_moved = true
  match @hold {
    :corner(corners, index, shift) => move_corner(edit draft, corners, index, at.plus(shift))
    :opening(index, from) => move_opening(edit draft, index, at.minus(from))
  }
}

// Takes a corner, or else an opening, or else an edge.
fn grab(sketch: Sketch, at: Point, reach: F64) -> Hold? {
  corners = sketch.corners
  if picking.corner_near(sketch, at, reach) is some(nearest) {
    index = wall_corner(corners, nearest)
    return :corner(corners, index, Point.of(corners[index]).minus(at))
  }

  if picking.opening_at(sketch, at) is some(index) { return :opening(index, at) }
  if corners.size >= most_corners { return none }
  for i in 1..corners.size {
    on_edge = at.nearest_on_line(Point.of(corners[i - 1]), Point.of(corners[i]))
    if at.distance_to(on_edge) < reach {
      return :corner(corners[..i] + [on_edge.corner()] + corners[i..], i, on_edge.minus(at))
    }
  }

  none
}

// Of the corners that are in the same place as this one, the first that has an edge off the ground.
// Moving any other would leave the wall's shape as it was.
fn wall_corner(corners: [Corner], index: Int) -> Int {
  for i, corner in corners {
    with_neighbors = corners[max(i - 1, 0)..min(i + 2, corners.size)]
    if corner == corners[index] and with_neighbors.any(it => it.level > 0) { return i }
  }

  index
}

// The two ends of the outline stay on the ground, and can't pass each other.
fn move_corner(edit draft: Draft, corners: [Corner], index: Int, at: Point) {
  var corner = at.corner()
  last = corners.size - 1
  for beside in [index - 1, index + 1] {
    if corners.get(beside) is some(other) and (other.x - corner.x).abs() < plumb_snap {
      corner.x = other.x
    }
  }

  if index == 0 or index == last {
    corner.level = 0
    other_end = corners[last - index].x
    length = if index == 0 { other_end - corner.x } else { corner.x - other_end }
    if length < shortest_footing { return }
  }

  draft.draw_outline(corners[..index] + [corner] + corners[index + 1..])
}

fn move_opening(edit draft: Draft, index: Int, gone: Point) {
  var moved = draft.before.openings[index]
  rise = max(gone.y / gauge, -moved.sill)
  keeps_to_marks = draft.has_brick_sizes and moved.has_faces()
  shift = if keeps_to_marks { sizes.true_shift(gone.x) } else { gone.x / 10 * 10 }
  (moved.center, moved.sill, moved.spring) =
    (moved.center + shift, moved.sill + rise, moved.spring + rise)

  draft.sketch.openings[index] = moved
  draft.refusal = draft.before.refusal_to_move(index, moved)
  draft.tape_level = moved.sill
}
