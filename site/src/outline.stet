// Turns a line that's drawn by hand into an outline with a few corners.
import ./brick { gauge }
import ./sketch { Corner, levels, most_corners, plot_width }

// A place on the site, in millimeters.
pub data Point { x: Int, y: Int }

pub const shortest_footing = 350

// An edge that's within this of being plumb is made plumb.
pub const plumb_snap = 60

pub fn Point.of(corner: Corner) -> Point { Point { x: corner.x, y: corner.level * gauge } }

// The nearest place on the plot that's on a line between courses.
pub fn Point.corner(self) -> Corner {
  Corner { x: @x.clamp(0, plot_width), level: ((@y + gauge / 2) / gauge).clamp(0, levels) }
}

pub fn Point.plus(self, other: Point) -> Point { Point { x: @x + other.x, y: @y + other.y } }

pub fn Point.minus(self, other: Point) -> Point { Point { x: @x - other.x, y: @y - other.y } }

pub fn Point.distance_to(self, other: Point) -> F64 {
  F64((@x - other.x).pow(2) + (@y - other.y).pow(2)).sqrt()
}

pub fn Point.distance_to_line(self, from: Point, to: Point) -> F64 {
  @distance_to(@nearest_on_line(from, to))
}

pub fn Point.nearest_on_line(self, from: Point, to: Point) -> Point {
  (across, up) = (to.x - from.x, to.y - from.y)
  whole = max(across * across + up * up, 1)
  along = ((@x - from.x) * across + (@y - from.y) * up).clamp(0, whole)
  Point { x: from.x + across * along / whole, y: from.y + up * along / whole }
}

// The line's two ends are dropped to the ground. Returns none if that leaves no wall to speak of.
pub fn from_line(line: [Point]) -> List<Corner>? {
  (first, last) = ((try line.first()).corner(), (try line.last()).corner())
  if (last.x - first.x).abs() < shortest_footing { return none }

  ordered = if first.x < last.x { line.list() } else { line.reversed() }
  (left, right) = (min(first.x, last.x), max(first.x, last.x))
  path = [Point { x: left, y: 0 }] + ordered[..] + [Point { x: right, y: 0 }]
  var corners = try without_wandering(salient(path).map(point => point.corner()))
  for i in 1..corners.size {
    if (corners[i].x - corners[i - 1].x).abs() < plumb_snap * 2 { corners[i].x = corners[i - 1].x }
  }

  // A foot is one corner, so that Move takes all of it.
  if corners[0] == corners[1] { _ = corners.remove(0) }
  if corners[corners.size - 1] == corners[corners.size - 2] { _ = corners.pop() }
  corners
}

// Goes straight from each end to where the line leaves the ground. Returns none if it never does.
fn without_wandering(corners: [Corner]) -> List<Corner>? {
  first_up = try corners.find_where(it => it.level > 0)
  last_up = try corners.find_last_where(it => it.level > 0)
  corners[..1] + corners[first_up - 1..last_up + 2] + corners[corners.size - 1..]
}

// Starts with the two ends, and keeps adding whichever point is furthest from the outline so far.
fn salient(path: [Point]) -> List<Point> {
  var kept: List<Int> = [0, path.size - 1]
  while kept.size < most_corners {
    var furthest = 70.0, found: (Int, Int)? = none
    for k in 1..kept.size {
      for i in kept[k - 1] + 1..kept[k] {
        distance = path[i].distance_to_line(path[kept[k - 1]], path[kept[k]])
        if distance > furthest { (furthest, found) = (distance, some((k, i))) }
      }
    }

    (place, index) = found else break
    kept.insert(place, index)
  }

  kept.map(index => path[index])
}
