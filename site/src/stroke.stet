// One press and drag of a tool, and the sketch that it would leave.
import ./brick { gauge }
import ./centering
import ./opening { Kind, Opening }
import ./outline { Point, plumb_snap, shortest_footing }
import ./sizes
import ./sketch { Corner, Refusal, Sketch, most_corners }
import ./span { Span }
import ./tools { Tool }

const brush_radius = 90.0
const eraser_radius = 170.0

// A corner, or the place on an edge that's to become one, keeps its `shift` from the pointer.
type Grip =
  | line(List<Point>)
  | box(kind: Kind, from: Point)
  | corner(index: Int, shift: Point)
  | edge(index: Int, shift: Point)
  | opening(index: Int, from: Point)
  | tapped(index: Int)
  | brush(last: Point, is_dark: Bool)

// A stroke of Move or Erase `is_only_held` until it's first moved. `tape_level` is the course to
// measure, if the stroke has an opening in hand. `corners` are where the stroke has put them,
// before they're made true. There's a `mark` if it has to keep to brick sizes.
pub type Stroke {
  pub readonly draft: Sketch,
  pub readonly refusal: Refusal? = none,
  pub readonly is_only_held: Bool,
  pub readonly tape_level: Int? = none,
  before: Sketch,
  grip: Grip,
  reach: F64,
  corners: List<Corner>,
  mark: Int?,
}

spec fn Stroke.is_eraser(self) -> Bool { @grip is :brush(_, false) }

// Returns none if there's nothing here for this tool to take hold of. `reach` is how near the
// pointer has to be to a corner or an edge to touch it.
pub fn Stroke.begin(
  tool: Tool,
  take sketch: Sketch,
  at: Point,
  reach: F64,
  has_brick_sizes: Bool = false,
) -> Stroke? {
  // A press with Move or Erase changes nothing.
  claim if tool is :move | :erase and result is some(stroke) {
    stroke.draft == old sketch and stroke.refusal is none
  }

  claim if tool == :erase { result is some(stroke) and stroke.is_eraser() }

  grip: Grip = match tool {
    :outline => :line([])
    :move => try grab(sketch, at, reach)
    :center => :tapped(try sketch.openings.find_where(it => is_on(it, at)))
    :brush => :brush(at, true)
    :erase => :brush(at, false)
    else => :box(try tool.kind, at)
  }

  var stroke = Stroke {
    draft: sketch,
    is_only_held: tool is :move | :erase,
    before: sketch,
    grip,
    reach,
    corners: sketch.corners,
    mark: if has_brick_sizes { sketch.corners[0].x } else { none },
  }

  if not stroke.is_only_held { stroke.move_to(at) }
  stroke
}

fn grab(sketch: Sketch, at: Point, reach: F64) -> Grip? {
  if corner_near(sketch, at, reach) is some(nearest) {
    index = wall_corner(sketch.corners, nearest)
    return :corner(index, Point.of(sketch.corners[index]).minus(at))
  }

  if sketch.openings.find_where(it => is_on(it, at)) is some(index) { return :opening(index, at) }
  if sketch.corners.size >= most_corners { return none }
  for i in 1..sketch.corners.size {
    on_edge = at.nearest_on_line(Point.of(sketch.corners[i - 1]), Point.of(sketch.corners[i]))
    if at.distance_to(on_edge) < reach { return :edge(i, on_edge.minus(at)) }
  }

  none
}

// Of the corners that are in the same place as this one, the first that has an edge off the ground.
// Moving any other would leave the wall's shape as it was.
fn wall_corner(corners: [Corner], index: Int) -> Int {
  for i, corner in corners {
    with_neighbors = corners[max(i - 1, 0)..min(i + 2, corners.size)]
    if corner == corners[index] and with_neighbors.any(it => it.level > 0) { return i }
  }

  index
}

fn corner_near(sketch: Sketch, at: Point, reach: F64) -> Int? {
  nearest = try sketch.corners.min_by(corner => at.distance_to(Point.of(corner)))
  if at.distance_to(Point.of(nearest)) < reach { sketch.corners.find(nearest) } else { none }
}

fn is_on(opening: Opening, at: Point) -> Bool {
  trim = opening.trim(at.y.floor_div(gauge))
  trim.length() > 0 and trim.has(at.x)
}

pub fn Stroke.move_to(edit self, at: Point) {
  // A rub changes only the pattern, and goes on being a rub.
  claim if (old self).is_eraser() {
    @is_eraser()
      and not @is_only_held
      and @draft == Sketch { ..old @draft, pattern: @draft.pattern }
  }

  @is_only_held = false
  match copy @grip {
    :line(points) => @draw_line(points + [at])
    // A box that's all in the yard is no doorway, though the nearest course to it is the lowest.
    :box(_, from) if from.y < 0 and at.y < 0 =>
      (@draft, @refusal, @tape_level) = (@before, some(Refusal.outside), none)
    :box(kind, from) => @draw_opening(boxed(kind, from, at))
    :corner(index, shift) => @move_corner(index, at.plus(shift))
    // Pulling on an edge makes a new corner in it.
    :edge(index, shift) => {
      @corners.insert(index, at.plus(shift).corner())
      @grip = :corner(index, shift)
      @move_corner(index, at.plus(shift))
    }
    :opening(index, from) => @move_opening(index, at.x - from.x, at.y - from.y)
    :tapped(index) => @tape_level = centering.level_of(@before.openings[index])
    :brush(last, is_dark) => {
      @draft.pattern.sweep(last, at, if is_dark { brush_radius } else { eraser_radius }, is_dark)
      @grip = :brush(at, is_dark)
    }
  }
}

// The pointer has lifted, which is when Center acts, and Erase if it was only a tap.
pub fn Stroke.finish(edit self) {
  // Lifting adds nothing to a rub.
  claim if (old self).is_eraser() and not old @is_only_held { identical(self, old self) }

  match copy @grip {
    :tapped(index) => @center(index)
    :brush(at, false) if @is_only_held => if not @erase(at) { @move_to(at) }
    else => {}
  }
}

fn Stroke.center(edit self, index: Int) {
  @draft = centering.centered(@before, index, @mark is not none) catch refusal {
    @refusal = refusal
    return
  }
}

// The openings that are still inside the new outline stay.
fn Stroke.draw_line(edit self, take points: List<Point>) {
  (@draft, @refusal) = (@before, none)
  if outline.from_line(points) is some(corners) {
    @draw_outline(corners)
    bare = Sketch { ..@draft, openings: [] }
    @draft.openings = @before.openings.filter(it => bare.refusal(it) is none)
  }

  @grip = :line(points)
}

// An outline that can't be made true shows as it was drawn.
fn Stroke.draw_outline(edit self, take corners: List<Corner>) {
  made_true = if @mark is some(mark) { sizes.true_outline(corners, mark) } else { some(corners) }
  @refusal = if made_true is none { :no_room } else { none }
  @draft.corners = made_true else corners
  @corners = corners
}

// A tap makes an opening of a usual size. One that reaches nearly to the ground is a doorway.
fn boxed(kind: Kind, from: Point, to: Point) -> Opening {
  (middle, is_tap) = (from.corner().level, from.distance_to(to) < 120.0)
  if is_tap {
    return Opening.in_box(kind, Span.around(from.x, 310), max(middle - 6, 0), middle + 6)
  }

  (a, b) = (from.corner(), to.corner())
  bottom = if min(a.level, b.level) <= 1 { 0 } else { min(a.level, b.level) }
  Opening.in_box(
    kind,
    Span { from: min(a.x, b.x), to: max(a.x, b.x) },
    bottom,
    max(a.level, b.level),
  )
}

// A new opening takes the place of any that are in its way.
fn Stroke.draw_opening(edit self, drawn: Opening) {
  opening = if @mark is some(mark) { sizes.true_opening(drawn, mark) } else { drawn }
  @draft.openings = @before.openings.filter(other => not sketch.are_crowded(opening, other))
  @refusal = @draft.refusal(opening)
  @draft.openings.push(opening)
  @tape_level = opening.sill
}

fn Stroke.move_opening(edit self, index: Int, across: Int, up: Int) {
  var moved = @before.openings[index]
  rise = max(up / gauge, -moved.sill)
  has_faces = @mark is not none and moved.kind != :bullseye
  shift = if has_faces { sizes.true_shift(across) } else { across / 10 * 10 }
  (moved.center, moved.sill, moved.spring) =
    (moved.center + shift, moved.sill + rise, moved.spring + rise)

  @draft.openings = @before.openings
  _ = @draft.openings.remove(index)
  @refusal = @draft.refusal(moved)
  @draft.openings.insert(index, moved)
  @tape_level = moved.sill
}

// The two ends of the outline stay on the ground, and can't pass each other.
fn Stroke.move_corner(edit self, index: Int, at: Point) {
  var corner = at.corner(), corners = @corners
  last = corners.size - 1
  for beside in [index - 1, index + 1] {
    if corners.get(beside) is some(other) and (other.x - corner.x).abs() < plumb_snap {
      corner.x = other.x
    }
  }

  if index == 0 or index == last {
    corner.level = 0
    other_end = corners[last - index].x
    length = if index == 0 { other_end - corner.x } else { corner.x - other_end }
    if length < shortest_footing { return }
  }

  corners[index] = corner
  @draw_outline(corners)
}

// Returns false if there's no opening here, and no corner that the outline can do without.
fn Stroke.erase(edit self, at: Point) -> Bool {
  if @draft.openings.find_where(it => is_on(it, at)) is some(index) {
    _ = @draft.openings.remove(index)
    return true
  }

  index = corner_near(@draft, at, @reach) else return false
  is_spare = 0 < index < @corners.size - 1 and @corners.size > 3
  if is_spare { @draw_outline(@corners[..index] + @corners[index + 1..]) }
  is_spare
}
