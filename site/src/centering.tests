import random
import ./facades { Facade }
import ./faces { is_true_to }
import ./helpers { blank, boxed, corners_at, fitted, lengths }
import ./samples
import ./tape { Tape }

const window = boxed(:window, 1000, 1900)

test "a window slides just far enough to be midway between its neighbors" {
  expect lengths(centered(Sketch { ..blank, openings: [window] }, 0, false), 10)
    == [2545, 900, 2545]

  first = centered(Sketch { ..blank, openings: [window, boxed(:window, 4000, 4600)] }, 0, false)
  expect lengths(first, 10) == [1367, 900, 1368, 600, 1755]
  expect lengths(centered(first, 1, false), 10) == [1367, 900, 1561, 600, 1562]
}

test "a place that Move would refuse is refused, as too close to another or outside the wall" {
  crowded = Sketch { ..blank, openings: [window, boxed(:window, 3000, 3700, bottom: 20, top: 30)] }
  expect centered(crowded, 0, false) fails Refusal.crowded

  valley = corners_at([(365, 0), (365, 40), (3360, 15), (6355, 40), (6355, 0)])
  expect centered(
    Sketch { corners: valley, openings: [window] },
    0,
    false,
  ) fails Refusal.outside_if_centered
}

test "a bullseye is centered along the course that begins at its center" {
  drawn = Sketch {
    corners: corners_at([(365, 0), (365, 20), (2365, 50), (6355, 20), (6355, 0)]),
    openings: [boxed(:bullseye, 1900, 2500, bottom: 28, top: 36)],
  }

  expect lengths(drawn, 32) == [584, 836, 2074]
  expect lengths(centered(drawn, 0, each(false, true)), 32) == [1329, 836, 1329]
}

test "an opening that has no wall against a side is refused, even if there's room for it" {
  // It's past the end, half out or flush at either end, and over the top.
  (left, right, top) =
    each((365, 4355, 40), (365, 5500, 40), (365, 5900, 40), (5000, 6720, 40), (365, 6355, 10))

  corners = corners_at([(left, 0), (left, top), (right, top), (right, 0)])
  drawn = Sketch { corners, openings: [boxed(:window, 5000, 5900)] }
  expect centered(drawn, 0, false) fails Refusal.outside
}

test "the Chapel's doorway and bullseye are in the middle already, and its windows aren't" {
  chapel = Facade.chapel.sketch()
  expect centered(chapel, 0, false) == chapel and centered(chapel, 3, false) == chapel
  expect lengths(centered(centered(chapel, 1, false), 2, false), 10)
    == [912, 620, 913, 1100, 913, 620, 912]
}

test "a window that slides clear of a notch is centered on the wall that it comes to" {
  notch = [(1400, 40), (1400, 5), (1501, 5), (1501, 40)]
  corners = corners_at([(365, 0), (365, 40)] + notch[..] + [(6355, 40), (6355, 0)])
  once = centered(Sketch { corners, openings: [window] }, 0, false)
  expect lengths(once, 10) == [1035, 101, 1977, 900, 1977] and centered(once, 0, false) == once
}

test "a window that's across two notches can slide clear of one and then the other" {
  notches = [1100, 1200].flat_map(x => [(x, 40), (x, 5), (x + 20, 5), (x + 20, 40)])
  corners = corners_at([(365, 0), (365, 40)] + notches + [(2835, 40), (2835, 0)])
  expect lengths(centered(Sketch { corners, openings: [window] }, 0, false), 10)
    == [735, 20, 80, 20, 357, 900, 358]
}

test "a wall that has all the openings and corners that it can take still centers one" {
  openings = List.filled_by(12, k => {
    (from, bottom) = (800 + k % 6 * 800, 5 + k / 6 * 15)
    boxed(:window, from, from + 400, bottom: bottom, top: bottom + 8)
  })

  skyline = List.filled_by(45, k => (365 + k * 130, 50 + k % 2 * 2))
  corners = corners_at([(365, 0)] + skyline + [(6355, 52), (6355, 0)])
  expect lengths(centered(Sketch { corners, openings }, 5, false), 5)[10..] == [777, 400, 778]
}

test "in brick sizes, an opening goes to the true place nearest the middle, or stays at a tie" {
  lone = fitted(Sketch { ..blank, openings: [window] })
  expect lengths(centered(lone, 0, true), 10) == [2510, 970, 2510]

  (from, wanted) = each((1000, [2510, 850, 2630]), (4960, [2630, 850, 2510]))
  narrower = fitted(Sketch { ..blank, openings: [boxed(:window, from, from + 800)] })
  expect lengths(centered(narrower, 0, true), 10) == wanted

  chapel = fitted(Facade.chapel.sketch())
  for index in 0..4 { expect centered(chapel, index, true) == chapel }
}

// The lengths of wall that the tape shows against an opening's two sides, if it has both.
fn walls_beside(drawn: Sketch, index: Int) -> (Int, Int)? {
  opening = drawn.openings[index]
  level = if opening.kind == :bullseye { opening.spring } else { opening.sill }
  (measured, gap) = (Tape.across(drawn, level), opening.across(level, 40))
  if measured.level != level { return none }
  left = try measured.readings.first_where(it => it.is_wall and it.span.to == gap.from)
  right = try measured.readings.first_where(it => it.is_wall and it.span.from == gap.to)
  (left.span.length(), right.span.length())
}

// The apprentice's way: he nudges the opening along with Move until the tape reads even, and lets
// go.
fn nudged(drawn: Sketch, index: Int, step: Int) -> Sketch {
  others = Sketch { ..drawn, openings: drawn.openings[..index] + drawn.openings[index + 1..] }
  var now = drawn
  loop {
    (left, right) = walls_beside(now, index) else fail Refusal.outside
    var shift = 0
    while (right - shift) - (left + shift) > step { shift += step }
    while (left + shift) - (right - shift) > step { shift -= step }
    if shift == 0 { break }
    now.openings[index].center += shift
  }

  was_inside = Sketch { corners: drawn.corners }.refusal(drawn.openings[index]) is none
  match others.refusal(now.openings[index]) {
    some(:outside) if was_inside => fail Refusal.outside_if_centered
    some(refusal) => fail refusal
    none => {}
  }

  now
}

test "on any sketch, centering does what nudging by the tape would, once and for all" (seed: Int) {
  set_time_limit(2m)
  var rng = random.new(seed)
  for _ in 0..10 {
    var drawn = samples.any_sketch(edit rng, 52)
    for _ in 0..rng.below(12) { samples.change(edit drawn, edit rng, 52) }
    has_brick_sizes = rng.below(3) == 0
    if has_brick_sizes { drawn = sizes.set_out(drawn) else continue }
    for index in 0..drawn.openings.size {
      step = if has_brick_sizes and drawn.openings[index].kind != :bullseye { 120 } else { 1 }
      wanted = nudged(drawn, index, step) catch reason {
        expect refusal_of(drawn, index, has_brick_sizes) == reason
        continue
      }

      drawn = centered(drawn, index, has_brick_sizes)
      expect drawn == wanted and centered(drawn, index, has_brick_sizes) == drawn
      expect not has_brick_sizes or is_true_to(drawn, drawn.corners[0].x)
    }
  }
}

fn refusal_of(drawn: Sketch, index: Int, has_brick_sizes: Bool) -> Refusal? {
  _ = centered(drawn, index, has_brick_sizes) catch reason { return reason }
  none
}
