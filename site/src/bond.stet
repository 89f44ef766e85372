// The bonds, and where each would put its joints on a wall that had no ends or openings.
import ./brick { usual_joint }
import ./span { Span }

// Bonds are measured in quarters of a stretcher and its joint.
pub const quarter = 60

pub table Bond | title: Str {
  stretcher    | "Stretcher"
  flemish      | "Flemish"
  english      | "English"
  cross        | "English cross"
  monk         | "Monk"
  garden       | "Garden wall"
  header       | "Header"
}

// The lengths that a course repeats, and how far along the first of them begins, in quarters.
data Repeat { lengths: List<Int>, shift: Int }

fn Bond.repeat(self, level: Int) -> Repeat {
  odd = level % 2
  match self {
    :stretcher => Repeat { lengths: [4], shift: odd * 2 }
    :flemish => Repeat { lengths: [4, 2], shift: odd * 3 }
    :english => Repeat { lengths: [4 - odd * 2], shift: odd }
    :cross => Repeat { lengths: [4 - odd * 2], shift: level % 4 }
    :monk => Repeat { lengths: [4, 4, 2], shift: odd * 5 }
    :garden => Repeat { lengths: [4, 4, 4, 2], shift: odd * 7 }
    :header => Repeat { lengths: [2], shift: odd }
  }
}

// A bond's quarters, spaced along a wall's footing. `quarters` of it take up `length`.
pub data BondGrid { bond: Bond, origin: Int, length: Int = quarter, quarters: Int = 1 }

// The lines are spread or closed up a little, so that the footing takes a whole number of headers.
// A short footing has too few joints to hide that in, and keeps the usual spacing.
pub fn BondGrid.new(bond: Bond, footing: Span) -> BondGrid {
  origin = footing.from - usual_joint / 2
  length = footing.length() + usual_joint
  headers = max((length + quarter) / (2 * quarter), 1)
  error = (length - headers * 2 * quarter).abs()
  if error * 2 > headers * 3 { return BondGrid { bond, origin } }

  BondGrid { bond, origin, length, quarters: headers * 2 }
}

// The places of the bond's bricks along a span, each from the middle of one joint to the next.
pub fn BondGrid.slots(self, level: Int, span: Span) -> List<Span> {
  repeat = @bond.repeat(level)
  period = repeat.lengths.sum()
  first_quarter = ((span.from - @origin) * @quarters).floor_div(@length)
  var at = (first_quarter - repeat.shift).floor_div(period) * period + repeat.shift
  var slots = List<Span>()
  while @line(at) <= span.to {
    for length in repeat.lengths {
      slots.push(Span { from: @line(at), to: @line(at + length) })
      at += length
    }
  }

  slots.filter(slot => slot.to > span.from and slot.from <= span.to)
}

fn BondGrid.line(self, quarters: Int) -> Int { @origin + (quarters * @length).floor_div(@quarters) }
