// One press and drag of a tool, and the sketch that it would leave.
import ./brick { gauge }
import ./opening { Kind, Opening }
import ./outline { Point, plumb_snap, shortest_footing }
import ./sketch { Refusal, Sketch, most_corners }
import ./span { Span }
import ./tools { Tool }

const brush_radius = 90.0
const eraser_radius = 170.0

// A corner, or the place on an edge that's to become one, keeps its `shift` from the pointer.
type Grip =
  | line(List<Point>)
  | box(kind: Kind, from: Point)
  | corner(index: Int, shift: Point)
  | edge(index: Int, shift: Point)
  | opening(index: Int, from: Point)
  | brush(last: Point, is_dark: Bool)
  | spent

// A stroke of Move `is_only_held` until it's first moved.
pub type Stroke {
  pub readonly draft: Sketch,
  pub readonly refusal: Refusal? = none,
  pub readonly is_only_held: Bool,
  before: Sketch,
  grip: Grip,
}

// Returns none if there's nothing here for this tool to take hold of. `reach` is how near the
// pointer has to be to a corner or an edge to touch it.
pub fn Stroke.begin(tool: Tool, take sketch: Sketch, at: Point, reach: F64) -> Stroke? {
  // Taking hold of something with Move changes nothing.
  claim if tool == :move and result is some(stroke) {
    stroke.draft == old sketch and stroke.refusal is none
  }

  grip: Grip = match tool {
    :outline => :line([])
    :move => try grab(sketch, at, reach)
    :brush => :brush(at, true)
    :erase => if erase(edit sketch, at, reach) { :spent } else { :brush(at, false) }
    else => :box(try tool.kind, at)
  }

  var stroke = Stroke { draft: sketch, is_only_held: tool == :move, before: sketch, grip }
  if not stroke.is_only_held { stroke.move_to(at) }
  stroke
}

fn grab(sketch: Sketch, at: Point, reach: F64) -> Grip? {
  if corner_near(sketch, at, reach) is some(index) {
    return :corner(index, Point.of(sketch.corners[index]).minus(at))
  }

  if sketch.openings.find_where(it => is_on(it, at)) is some(index) { return :opening(index, at) }
  if sketch.corners.size >= most_corners { return none }
  for i in 1..sketch.corners.size {
    on_edge = at.nearest_on_line(Point.of(sketch.corners[i - 1]), Point.of(sketch.corners[i]))
    if at.distance_to(on_edge) < reach { return :edge(i, on_edge.minus(at)) }
  }

  none
}

fn corner_near(sketch: Sketch, at: Point, reach: F64) -> Int? {
  nearest = try sketch.corners.min_by(corner => at.distance_to(Point.of(corner)))
  if at.distance_to(Point.of(nearest)) < reach { sketch.corners.find(nearest) } else { none }
}

fn is_on(opening: Opening, at: Point) -> Bool {
  trim = opening.trim(at.y.floor_div(gauge))
  trim.length() > 0 and trim.has(at.x)
}

pub fn Stroke.move_to(edit self, at: Point) {
  @is_only_held = false
  match copy @grip {
    :line(points) => @draw_line(points + [at])
    :box(kind, from) => @draw_opening(boxed(kind, from, at))
    :corner(index, shift) => @move_corner(index, at.plus(shift))
    // Pulling on an edge makes a new corner in it.
    :edge(index, shift) => {
      @draft.corners.insert(index, at.plus(shift).corner())
      @grip = :corner(index, shift)
      @move_corner(index, at.plus(shift))
    }
    :opening(index, from) => @move_opening(index, at.x - from.x, at.y - from.y)
    :brush(last, is_dark) => {
      @draft.pattern.sweep(last, at, if is_dark { brush_radius } else { eraser_radius }, is_dark)
      @grip = :brush(at, is_dark)
    }
    :spent => {}
  }
}

// The openings that are still inside the new outline stay.
fn Stroke.draw_line(edit self, take points: List<Point>) {
  @draft = @before
  if outline.from_line(points) is some(corners) {
    bare = Sketch { ..@before, corners, openings: [] }
    @draft = Sketch { ..bare, openings: @before.openings.filter(it => bare.refusal(it) is none) }
  }

  @grip = :line(points)
}

// A tap makes an opening of a usual size. One that reaches nearly to the ground is a doorway.
fn boxed(kind: Kind, from: Point, to: Point) -> Opening {
  (middle, is_tap) = (from.corner().level, from.distance_to(to) < 120.0)
  if is_tap {
    return Opening.in_box(kind, Span.around(from.x, 310), max(middle - 6, 0), middle + 6)
  }

  (a, b) = (from.corner(), to.corner())
  bottom = if min(a.level, b.level) <= 1 { 0 } else { min(a.level, b.level) }
  Opening.in_box(
    kind,
    Span { from: min(a.x, b.x), to: max(a.x, b.x) },
    bottom,
    max(a.level, b.level),
  )
}

// A new opening takes the place of any that are in its way.
fn Stroke.draw_opening(edit self, opening: Opening) {
  @draft.openings = @before.openings.filter(other => not sketch.are_crowded(opening, other))
  @refusal = @draft.refusal(opening)
  @draft.openings.push(opening)
}

fn Stroke.move_opening(edit self, index: Int, across: Int, up: Int) {
  var moved = @before.openings[index]
  rise = max(up / gauge, -moved.sill)
  (moved.center, moved.sill, moved.spring) =
    (moved.center + across / 10 * 10, moved.sill + rise, moved.spring + rise)

  @draft.openings = @before.openings
  _ = @draft.openings.remove(index)
  @refusal = @draft.refusal(moved)
  @draft.openings.insert(index, moved)
}

// The two ends of the outline stay on the ground, and can't pass each other.
fn Stroke.move_corner(edit self, index: Int, at: Point) {
  var corner = at.corner()
  last = @draft.corners.size - 1
  for beside in [index - 1, index + 1] {
    if @draft.corners.get(beside) is some(other) and (other.x - corner.x).abs() < plumb_snap {
      corner.x = other.x
    }
  }

  if index == 0 or index == last {
    corner.level = 0
    other_end = @draft.corners[last - index].x
    length = if index == 0 { other_end - corner.x } else { corner.x - other_end }
    if length < shortest_footing { return }
  }

  @draft.corners[index] = corner
}

// Returns false if there's no opening here, and no corner that the outline can do without.
fn erase(edit sketch: Sketch, at: Point, reach: F64) -> Bool {
  if sketch.openings.find_where(it => is_on(it, at)) is some(index) {
    _ = sketch.openings.remove(index)
    return true
  }

  index = corner_near(sketch, at, reach) else return false
  is_spare = 0 < index < sketch.corners.size - 1 and sketch.corners.size > 3
  if is_spare { _ = sketch.corners.remove(index) }
  is_spare
}
