// Helpers for the tests of the rules. Those for the tests of the page are in tabs.tests.
import ./facades { Facade }
import ./job { Job }
import ./opening { Kind, Opening }
import ./sizes
import ./sketch { Corner, Sketch }
import ./span { Span }
import ./tally { Tally }
import ./tape { Tape }

pub const blank = Facade.blank.sketch()

pub fn corners_at(points: [(Int, Int)]) -> List<Corner> {
  points.map(((x, level)) => Corner { x, level })
}

pub fn boxed(kind: Kind, from: Int, to: Int, bottom: Int = 10, top: Int = 22) -> Opening {
  Opening.in_box(kind, Span { from, to }, bottom, top)
}

pub fn fitted(drawn: Sketch) -> Sketch { sizes.set_out(drawn) else panic("there isn't room") }

pub fn sides_of(drawn: Sketch) -> List<(Int, Int)> {
  drawn.openings.map(it => (it.center - it.half, it.center + it.half))
}

// What the tape reads along a course.
pub fn lengths(drawn: Sketch, level: Int) -> List<Int> {
  Tape.across(drawn, level).readings.map(it => it.span.length())
}

pub fn finished(drawn: Sketch) -> Job {
  var building = Job(drawn)
  while building.step() is not none {}
  building
}

pub fn tally_of(drawn: Sketch) -> Tally { Tally.of(finished(drawn), true) }
