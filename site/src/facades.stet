// Sketches to start from.
import ./bond
import ./opening { Kind, Opening }
import ./pattern { Pattern }
import ./sizes
import ./sketch { Corner, Sketch }
import ./span { Span }

pub table Facade | title: Str {
  chapel         | "Chapel"
  arcade         | "Arcade"
  merchant       | "Merchant's house"
  folly          | "Folly"
  blank          | "Blank wall"
}

const middle = 3360

pub fn Facade.sketch(self) -> Sketch {
  match self {
    :chapel => chapel()
    :arcade => arcade()
    :merchant => merchant()
    :folly => folly()
    :blank => Sketch { corners: mirrored([(365, 0), (365, 40)]), bond: :stretcher }
  }
}

// The facade that a sketch still is, in whatever bond and whether or not it's been set out, or none
// if it has been drawn on.
pub fn Facade.of(sketch: Sketch) -> Facade? {
  Facade.all.first_where(it => {
    plain = Sketch { ..it.sketch(), bond: sketch.bond, offset: sketch.offset }
    plain == sketch or (plain.pattern == sketch.pattern and sizes.set_out(plain) == sketch)
  })
}

pub fn Facade.next(self) -> Facade {
  match self {
    :chapel => :arcade
    :arcade => :merchant
    :merchant => :folly
    :folly | :blank => :chapel
  }
}

fn chapel() -> Sketch {
  Sketch {
    corners: mirrored([(365, 0), (365, 33), (725, 33), (725, 31), (3120, 49), (3120, 51)]),
    openings: [
      opening(:round, middle, 1100, 0, 25),
      opening(:pointed, 1520, 620, 10, 27),
      opening(:pointed, 5200, 620, 10, 27),
      opening(:bullseye, middle, 560, 34, 42),
    ],
    bond: :cross,
    pattern: Pattern.of((column, level) => match level {
      0..=8 => is_on_lattice(column, level, 16)
      30 => true
      32..=48 => is_on_lattice(column, level, 24)
      else => false
    }),
  }
}

fn arcade() -> Sketch {
  var left: List<(Int, Int)> = [(365, 0), (365, 34), (185, 39)]
  for x in 185..2800 by 840 {
    left.extend([(x, 46), (x + 470, 46), (x + 470, 42), (x + 840, 42)])
  }

  // The two halves meet in the middle of a notch.
  left.truncate(left.size - 1)
  Sketch {
    corners: mirrored(left),
    openings: [
      opening(:round, 1520, 1120, 0, 25),
      opening(:round, middle, 1400, 0, 28),
      opening(:round, 5200, 1120, 0, 25),
    ],
    bond: :english,
    pattern: Pattern.of((column, level) => match level {
      0 | 1 | 6 | 11 | 16 | 35 | 41 => true
      37..=39 => column % 8 == 0
      else => false
    }),
  }
}

fn merchant() -> Sketch {
  steps = [(725, 0), (725, 31), (1325, 31), (1325, 36), (1925, 36), (1925, 41), (2405, 41)]
  Sketch {
    corners: mirrored(steps[..] + [(2405, 46), (2885, 46), (2885, 50)]),
    openings: [
      opening(:segmental, middle, 920, 0, 24),
      opening(:segmental, 1720, 900, 9, 23),
      opening(:segmental, 5000, 900, 9, 23),
      opening(:window, 2810, 520, 30, 37),
      opening(:window, 3910, 520, 30, 37),
      opening(:bullseye, middle, 360, 42, 48),
    ],
    bond: :flemish,
    // These are the places of the headers, which make a checkerboard.
    pattern: Pattern.of(
      (column, level) => level < 3 or level == 28 or (level > 28 and (column + level * 3) % 6 == 5)
    ),
  }
}

// This one asks for too much: its pier is too slim to bond, and its tower leans out too far.
fn folly() -> Sketch {
  outline = [(420, 0), (640, 22), (300, 30), (1500, 40), (2350, 31), (3500, 27), (4330, 33)]
  tower = [(4480, 46), (5350, 51), (6560, 44), (5980, 40), (6290, 0)]
  Sketch {
    corners: corners(outline[..] + tower),
    openings: [
      opening(:pointed, 3250, 1000, 0, 21),
      opening(:bullseye, 1480, 820, 20, 30),
      opening(:window, 1080, 420, 6, 13),
      opening(:window, 1980, 420, 6, 13),
      opening(:round, 5230, 560, 28, 40),
      opening(:segmental, 5220, 900, 7, 19),
    ],
    bond: :monk,
    pattern: Pattern.of(
      (column, level) => (F64(level) - (F64(column) / 7.0).sin() * 2.0 - 3.0).abs() < 1.2
    ),
  }
}

// Diagonals that cross every `period` columns. Bricklayers call it diaper work.
fn is_on_lattice(column: Int, level: Int, period: Int) -> Bool {
  from_middle = column - middle / bond.quarter
  (from_middle + level + 1).floor_mod(period) <= 2
    or (from_middle - level + 1).floor_mod(period) <= 2
}

fn opening(kind: Kind, center: Int, width: Int, bottom: Int, top: Int) -> Opening {
  Opening.in_box(kind, Span.around(center, width / 2), bottom, top)
}

fn corners(points: [(Int, Int)]) -> List<Corner> { points.map(((x, level)) => Corner { x, level }) }

fn mirrored(left: [(Int, Int)]) -> List<Corner> {
  corners(left + left.reversed().map(((x, level)) => (2 * middle - x, level)))
}
