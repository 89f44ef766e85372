import random
import ./faces { is_true_to, model_faces }
import ./facades { Facade }
import ./helpers { blank, boxed, corners_at, fitted, sides_of, tally_of }
import ./samples

fn with_windows(sides: [(Int, Int)]) -> Sketch {
  Sketch { ..blank, openings: sides.map(((from, to)) => boxed(:window, from, to)) }
}

fn outlined(points: [(Int, Int)]) -> Sketch { Sketch { ..blank, corners: corners_at(points) } }

test "a window that's set out needs few cuts" {
  drawn = with_windows([(1000, 1900)])
  expect sides_of(fitted(drawn)) == [(955, 1925)]
  expect tally_of(fitted(drawn)).cuts <= 6 and tally_of(drawn).cuts == 14
}

test "an opening's sides move least, and a tie goes to the narrower and then left" {
  expect sides_of(fitted(with_windows([(1015, 1865)]))) == [(1075, 1805)]
  expect sides_of(fitted(with_windows([(1020, 1380)]))) == [(955, 1325)]
  expect sides_of(fitted(with_windows([(980, 3580)]))) == [(955, 3485)]
}

test "openings are fitted from left to right, whichever was drawn first" {
  expect sides_of(fitted(with_windows([(1000, 1880), (2180, 3000)]))) == [(955, 1925), (2275, 3005)]
  expect sides_of(fitted(with_windows([(2180, 3000), (1000, 1880)]))) == [(2275, 3005), (955, 1925)]
}

test "a pier of 240 mm loses its flags when it's set out to 230" {
  drawn = Sketch {
    ..outlined([(760, 0), (760, 30), (6355, 30), (6355, 0)]),
    openings: [Opening.in_box(:segmental, Span { from: 1000, to: 1700 }, 0, 20)],
  }

  expect sides_of(fitted(drawn)) == [(990, 1720)] and fitted(drawn).footing().to == 6390
  expect tally_of(drawn).stacked == 18 and tally_of(fitted(drawn)).stacked == 0
}

test "plumb edges go to the nearest true place, a tie goes inward, and other corners stay" {
  drawn = outlined([
    (400, 0), (400, 30), (1660, 30), (1660, 40), (3000, 48), (4530, 40), (4530, 30), (6000, 30),
    (6000, 0),
  ])
  expect fitted(drawn) == outlined([
    (400, 0), (400, 30), (1720, 30), (1720, 40), (3000, 48), (4470, 40), (4470, 30), (6030, 30),
    (6030, 0),
  ])
}

test "a tie in the middle of the footing goes left, and no face leaves the plot" {
  expect fitted(outlined([(0, 0), (0, 9), (1260, 9), (1260, 20), (2520, 20), (2520, 0)]))
    == outlined([(0, 0), (0, 9), (1200, 9), (1200, 20), (2510, 20), (2510, 0)])
  expect fitted(outlined([(20, 0), (20, 9), (6720, 9), (6720, 0)])).footing().to == 6610
  expect fitted(outlined([(230, 0), (0, 9), (0, 20), (3000, 20), (3000, 0)])).corners[1].x == 110
}

test "a spike can't be set out if its sides would pass each other" {
  spike = [
    (365, 0), (365, 20), (1030, 20), (1030, 30), (1060, 30), (1060, 20), (6355, 20), (6355, 0),
  ]
  expect set_out(outlined(spike)) is none
}

test "faces that are at different heights are never in each other's way" {
  top = [(1030, 20), (1030, 30), (3000, 30), (1060, 10), (1060, 0)]
  expect fitted(outlined([(365, 0), (365, 20)] + top[..])).corners.map(it => it.x)
    == [365, 365, 1085, 1085, 3000, 1075, 1075]
}

test "there's no room if a face would still be untrue" {
  // The wedge would be turned over, and the slit has brickwork on both sides.
  wedge = [(1030, 20), (1030, 30), (1060, 20)]
  slit = [(1085, 20), (1085, 10), (1085, 20)]
  expect set_out(outlined([(365, 0), (365, 20)] + each(wedge, slit)[..] + [(6355, 20), (6355, 0)]))
    is none
}

test "there's no room if an opening can't be fitted, or a bullseye would be stranded" {
  expect set_out(with_windows([(540, 900), (1200, 1560), (1860, 2220)])) is none

  bullseye = Opening.in_box(:bullseye, Span.around(6040, 180), 10, 20)
  drawn = Sketch { ..outlined([(365, 0), (365, 30), (6400, 30), (6400, 0)]), openings: [bullseye] }
  expect Sketch { ..drawn, openings: [] }.refusal(bullseye) is none and set_out(drawn) is none
}

test "a true sketch stays as it is, even if an opening is stranded" {
  stranded = Sketch {
    ..fitted(with_windows([(1000, 1900)])),
    corners: corners_at([(1085, 0), (1085, 40), (6355, 40), (6355, 0)]),
  }

  expect set_out(stranded) == stranded
  expect set_out(Sketch { ..stranded, openings: with_windows([(1000, 1900)]).openings }) is none
}

test "set out, the sound facades are built whole, with no flags and fewer cuts" {
  set_time_limit(2m)
  drawn = each(Facade.chapel, Facade.arcade, Facade.merchant).sketch()
  after = tally_of(fitted(drawn))
  expect after.stacked == 0 and after.unsupported == 0 and after.cuts < tally_of(drawn).cuts
}

test "set out, the Folly's two small windows are 370 and 490 mm wide" {
  windows = fitted(Facade.folly.sketch()).openings.filter(it => it.kind == :window)
  expect windows.map(it => 2 * it.half) == [370, 490]
}

// Tries every millimeter for both sides of each opening. Returns none if one can't be fitted.
fn model_openings(drawn: Sketch, corners: [Corner]) -> List<Opening>? {
  mark = drawn.corners[0].x
  var done = Sketch { corners, openings: drawn.openings.filter(it => it.kind == :bullseye) }
  for opening in drawn.openings
      .filter(it => it.kind != :bullseye)
      .sorted_by(it => (it.center - it.half, it.sill)) {
    (left, right) = (opening.center - opening.half, opening.center + opening.half)
    var found = List<((Int, Int, Int), Opening)>()
    for from in left - 119..=left + 119 {
      for to in right - 119..=right + 119 {
        if (from + 10 - mark) % 120 != 0 or (to - mark) % 120 != 0 { continue }
        tried = Opening { ..opening, center: (from + to) / 2, half: (to - from) / 2 }
        if 370 <= to - from <= 2530 and done.refusal(tried) is none {
          found.push((((from - left).abs() + (to - right).abs(), to - from, from), tried))
        }
      }
    }

    done.openings.push((try found.min_by(it => it.0)).1)
  }

  done.openings
}

test "any sketch that's set out is true, has moved least, and then stays put" (seed: Int) {
  var rng = random.new(seed)
  drawn = samples.any_sketch(edit rng, 52)
  mark = drawn.corners[0].x
  corners = true_outline(drawn.corners, mark) else return
  expect is_true_to(Sketch { corners }, mark)
  for at, corner in drawn.corners {
    is_face = model_faces(drawn.corners).any(it => drawn.corners[it.0].x == corner.x)
    is_by_edge = corner.x < 60 or corner.x > 6660
    expect (corners[at].x - corner.x).abs()
      <= (if not is_face { 0 } else if is_by_edge { 119 } else { 60 })
  }

  modeled = model_openings(drawn, corners)
  after = set_out(drawn) else {
    expect modeled is none
      or drawn.openings.any(
        it => it.kind == :bullseye and Sketch { corners }.refusal(it) is not none
      )
    return
  }

  expect is_true_to(after, mark) and set_out(after) == after and after.corners == corners
  if after != drawn {
    expect modeled.map(all => all.all(it => after.openings.has(it))) == true
  }
}

test "the outline of any plain wall can be set out" (seed: Int) {
  var rng = random.new(seed)
  expect set_out(Sketch { ..samples.plain_wall(edit rng, 52), openings: [] }) is not none
}
