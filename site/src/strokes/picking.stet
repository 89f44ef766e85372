// Finds the opening or the corner that the pointer is on, and gives its index.
import ../brick { gauge }
import ../outline { Point }
import ../sketch { Sketch }

pub fn opening_at(sketch: Sketch, at: Point) -> Int? {
  sketch.openings.find_where(opening => {
    trim = opening.trim(at.y.floor_div(gauge))
    trim.length() > 0 and trim.has(at.x)
  })
}

pub fn corner_near(sketch: Sketch, at: Point, reach: F64) -> Int? {
  nearest = try sketch.corners.min_by(corner => at.distance_to(Point.of(corner)))
  if at.distance_to(Point.of(nearest)) < reach { sketch.corners.find(nearest) } else { none }
}
