// The tape, which measures the wall along the middle of one course.
import ./brick { gauge, usual_joint }
import ./sizes { spacing }
import ./sketch { Sketch }
import ./span { Span }

// A length of wall, or the gap between two.
pub data Reading { span: Span, is_wall: Bool }

pub data Tape { level: Int, readings: List<Reading> }

// Over the top of the wall or under the ground, it measures the nearest course.
pub fn Tape.across(drawn: Sketch, wanted_level: Int) -> Tape {
  // Walls and gaps take turns from one end of the wall to the other, and leave nothing out.
  claim every i, reading in result.readings {
    reading.is_wall == (i % 2 == 0)
      and (i == 0 or reading.span.from == result.readings[i - 1].span.to)
  }

  claim result.readings.is_empty() or result.readings.size % 2 == 1

  top = drawn.corners.map(corner => corner.level).max() else 0
  level = max(min(wanted_level, top - 1), 0)
  var readings = List<Reading>()
  for wall in span.merged(drawn.wall_along(level, gauge / 2)) {
    if readings.last() is some(last) {
      readings.push(Reading { span: Span { from: last.span.to, to: wall.from }, is_wall: false })
    }

    readings.push(Reading { span: wall, is_wall: true })
  }

  Tape { level, readings }
}

// A wall has one joint fewer than its bricks, and a gap one more.
pub fn Reading.is_brick_size(self) -> Bool {
  (@span.length() + (if @is_wall { usual_joint } else { -usual_joint })) % spacing == 0
}
