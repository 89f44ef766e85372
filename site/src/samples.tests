// Sketches for tests to build, made from a seed.
import random { Rng }
import ./bond { Bond }
import ./helpers { corners_at }
import ./opening { Kind, Opening }
import ./outline { Point }
import ./sketch { Corner, Sketch, plot_width }
import ./span { Span }

// A wall of any width that the plot allows and up to `tallest` courses, with any bond, offset,
// openings and brushwork.
pub fn plain_wall(edit rng: Rng, tallest: Int) -> Sketch {
  width = if rng.below(4) == 0 { plot_width } else { 350 + rng.below(plot_width - 349) }
  left = rng.below(plot_width - width + 1)
  top = tallest - rng.below(tallest / 2)
  var drawn = Sketch {
    corners: corners_at([(left, 0), (left, top), (left + width, top), (left + width, 0)]),
    bond: Bond.all[rng.below(7)],
    offset: 20 + rng.below(17) * 5,
  }

  for _ in 0..rng.below(8) { add_opening(edit drawn, edit rng, tallest) }
  for _ in 0..rng.below(4) { brush(edit drawn, edit rng, tallest) }
  drawn
}

// A plain wall with openings of every kind and size, each about as close to another, or to an end
// of the wall, as it's accepted.
pub fn crowded_wall(edit rng: Rng) -> Sketch {
  var drawn = Sketch { ..plain_wall(edit rng, 40), openings: [] }
  for _ in 0..30 {
    kind = if rng.below(3) == 0 { Kind.bullseye } else { Kind.all[rng.below(5)] }
    (half, bottom) = (180 + rng.below([400, 1121][rng.below(2)]), rng.below(20))
    var new = Opening.in_box(kind, Span.around(0, half), bottom, bottom + 3 + rng.below(20))
    (is_leftward, spare) = (rng.below(2) == 0, rng.below([1, 60][rng.below(2)]))
    var room = drawn.footing().widened(-new.depth() / 2)
    if drawn.openings.get(rng.below(drawn.openings.size + 1)) is some(other) {
      room = Span { from: other.extent().to + 60, to: other.extent().from - 60 }
      if rng.below(4) == 0 {
        // This one goes just over the other.
        rise = other.top() + 1 - new.sill
        (new.sill, new.spring) = (new.sill + rise, new.spring + rise)
        room = other.extent().widened(-rng.below(other.half))
      }
    }

    reach = new.extent().to + spare
    new.center = if is_leftward { room.to - reach } else { room.from + reach }
    if drawn.refusal(new) is none { drawn.openings.push(new) }
  }

  drawn
}

pub fn any_sketch(edit rng: Rng, tallest: Int) -> Sketch {
  var drawn = plain_wall(edit rng, tallest)
  for _ in 0..rng.below(6) { change(edit drawn, edit rng, tallest) }
  drawn
}

// A low wall with a wedge out of each side. Their edges are level or nearly so, and they may be on
// the ground.
pub fn undercut_wall(edit rng: Rng) -> Sketch {
  var drawn = plain_wall(edit rng, 12)
  (footing, top) = (drawn.footing(), drawn.corners[1].level)
  left = wedge(footing.from, footing.from + rng.below(footing.length() / 2), edit rng)
  right = wedge(footing.to, footing.to - rng.below(footing.length() / 2), edit rng)
  drawn.corners = corners_at(left + [(footing.from, top), (footing.to, top)] + right.reversed())
  drawn
}

// The corners of a side from the ground up, as far as the top of a wedge that's cut into it.
fn wedge(side: Int, tip: Int, edit rng: Rng) -> List<(Int, Int)> {
  floor = rng.below(3)
  point = floor + rng.below(2)
  [(side, 0), (side, floor), (tip, point), (side, point + rng.below(3))]
}

// A low wall that stands on a row of legs. Many of those are thinner than a header, and many of the
// gaps between them can be bridged by a brick.
pub fn wall_on_legs(edit rng: Rng) -> Sketch {
  var drawn = plain_wall(edit rng, 12), x = 0, legs = List<(Int, Int)>()
  for _ in 0..1 + rng.below(5) {
    x += 25 + rng.below([25, 110, 600][rng.below(3)])
    (gap, height) = (1 + rng.below([90, 90, 400][rng.below(3)]), 1 + rng.below(2))
    legs.extend([(x, 0), (x, height), (x + gap, height), (x + gap, 0)])
    x += gap
  }

  // The outline has to end on the right, so it comes back along the ground.
  x += 25 + rng.below(110)
  drawn.corners = corners_at([(0, 0)] + legs + [(x, 0), (x, 8), (0, 8), (0, 0), (x, 0)])
  Sketch { ..drawn, openings: [] }
}

// A wall with a gateway in its outline, and an opening close over that if it accepts one.
pub fn wall_over_gateway(edit rng: Rng) -> Sketch {
  (half, height) = (50 + rng.below(300), 1 + rng.below(4))
  gateway = [
    (0, 0),
    (1200 - half, 0),
    (1200 - half, height),
    (1200 + half, height),
    (1200 + half, 0),
  ]
  corners = corners_at(gateway[..] + [(2400, 0), (2400, 24), (0, 24), (0, 0), (2400, 0)])
  var drawn = Sketch { ..plain_wall(edit rng, 24), corners, openings: [] }
  (across, bottom) =
    (Span.around(900 + rng.below(600), 180 + rng.below(400)), height + rng.below(4))
  opening = Opening.in_box(Kind.all[rng.below(5)], across, bottom, bottom + 3 + rng.below(12))
  if drawn.refusal(opening) is none { drawn.openings.push(opening) }
  drawn
}

// A wall whose right-hand side has been pulled in as far as an opening.
pub fn wall_cut_short(edit rng: Rng) -> Sketch {
  (across, bottom) = (Span.around(1200, 180 + rng.below(400)), rng.below(6))
  opening = Opening.in_box(Kind.all[rng.below(5)], across, bottom, bottom + 8 + rng.below(8))
  whole = Sketch { corners: corners_at([(0, 0), (0, 28), (2400, 28), (2400, 0)]) }
  openings = [opening].filter(it => whole.refusal(it) is none)
  (side, top) = (across.from + rng.below(across.length()), 8 + rng.below(20))
  corners = corners_at([(0, 0), (0, top), (side, top), (side, 0)])
  Sketch { ..plain_wall(edit rng, 24), corners, openings }
}

// A short wall with up to three slim piers on it. It may have a slit or a window under them, or
// stand on a leg that its courses have to step out from.
pub fn wall_with_piers(edit rng: Rng) -> Sketch {
  base = 2 + rng.below(3)
  var x = rng.below(2) * rng.below(200), top = List<(Int, Int)>()
  for _ in 0..1 + rng.below(3) {
    width = [231 + rng.below(120), 240 + rng.below(20), 335 + rng.below(16)][rng.below(3)]
    top.extend([(x, base), (x, base + 2), (x + width, base + 2), (x + width, base)])
    x += width + 20 + rng.below(100)
  }

  right = top[top.size - 1].0 + rng.below(2) * rng.below(200)
  at = 100 + rng.below(right - 200)
  var bottom = List<(Int, Int)>(), openings = List<Opening>()
  match rng.below(5) {
    0 => bottom = [(at + 10, 0), (at + 10, base), (at, base), (at, 0)]
    1 => bottom = [(right, 1), (min(at, 300), 1), (min(at, 300), 0)]
    2 | 3 => if right > 800 and base == 4 {
      openings.push(Opening { kind: :window, center: 400, half: 180, sill: 0, spring: 2 })
    }
    else => {}
  }

  outline = [(0, 0), (0, base)] + top + [(right, base), (right, 0)] + bottom + [(right, 0)]
  Sketch { ..plain_wall(edit rng, 12), corners: corners_at(outline), openings }
}

// A low wall with two or three openings, whose heads are at about the same level. Its piers are
// mostly short.
pub fn wall_with_heads(edit rng: Rng) -> Sketch {
  var x = 0, openings = List<Opening>()
  for _ in 0..2 + rng.below(2) {
    kind = [Kind.window, Kind.round, Kind.pointed][rng.below(3)]
    (half, sill, spring) = (180 + rng.below(80) * 5, rng.below(4), 5 + rng.below(4) / 3)
    opening = Opening { kind, center: 0, half, sill, spring }
    x += opening.extent().to + 60 + rng.below([120, 500][rng.below(2)])
    openings.push(Opening { ..opening, center: x })
    x += opening.extent().to
  }

  right = x + 120 + rng.below(500)
  corners = corners_at([(0, 0), (0, 8), (right, 8), (right, 0)])
  Sketch { ..plain_wall(edit rng, 8), corners, openings }
}

// A wall that stands on a narrow foot or a wide one, and leans or spreads. It may fork into two
// horns that lean their own ways, and may have openings.
pub fn leaning_wall(edit rng: Rng) -> Sketch {
  (foot, waist, top) = (150 + rng.below([400, 1600][rng.below(2)]), 1 + rng.below(16), 30)
  (left, right) = (2500, 2500 + foot)
  drift = rng.below(91) - 45
  (low, high) = (left + min(drift, rng.below(46)) * waist, right + drift * waist)
  var horns = List<(Int, Int)>()
  fork = low + rng.below(high - low)
  for (from, to) in [(low, fork), (fork + rng.below(high - fork), high)] {
    lean = (rng.below(91) - 45) * (top - waist)
    horns.extend([(from, waist), (from + lean, top), (to + lean, top), (to, waist)])
  }

  if rng.below(2) == 0 { horns = [horns[0], horns[1], horns[6], horns[7]] }
  corners = corners_at([(left, 0)] + horns + [(right, 0)])
  var drawn = Sketch { ..plain_wall(edit rng, top), corners, openings: [] }
  for _ in 0..8 { add_opening(edit drawn, edit rng, 16) }
  drawn
}

// Makes one change of a kind that the page allows. Like the page, it may leave the outline crossing
// itself, or an opening outside it.
pub fn change(edit drawn: Sketch, edit rng: Rng, tallest: Int) {
  last = drawn.corners.size - 1
  at = 1 + rng.below(last - 1)
  corner = drawn.corners[at]
  anywhere = Corner { x: rng.below(plot_width + 1), level: rng.below(tallest + 1) }
  near = Corner { ..anywhere, x: (corner.x + rng.below(161) - 80).clamp(0, plot_width) }
  match rng.below(12) {
    0 => drawn.corners[at] = anywhere
    1 => drawn.corners[at].level = anywhere.level
    2 => drawn.corners.insert(at, anywhere)
    3 => drawn.corners.insert(at, near)
    // This makes a spike, a notch or a slit.
    4 => drawn.corners =
      drawn.corners[..at + 1] + [near, Corner { ..corner, x: near.x }] + drawn.corners[at + 1..]
    5 => if last > 2 { _ = drawn.corners.remove(at) }
    6 => add_opening(edit drawn, edit rng, tallest)
    7 => if drawn.openings.size > 0 { _ = drawn.openings.remove(rng.below(drawn.openings.size)) }
    8 => brush(edit drawn, edit rng, tallest)
    9 => drawn.bond = Bond.all[rng.below(7)]
    10 => drawn.offset = 20 + rng.below(17) * 5
    else => drawn.corners[last].x = max(anywhere.x, drawn.corners[0].x + 350)
  }
}

fn add_opening(edit drawn: Sketch, edit rng: Rng, tallest: Int) {
  footing = drawn.footing()
  across = Span.around(footing.from + rng.below(footing.length()), 180 + rng.below(tallest * 25))
  bottom = rng.below(tallest / 2)
  opening =
    Opening.in_box(Kind.all[rng.below(5)], across, bottom, bottom + 3 + rng.below(tallest / 2))
  if drawn.refusal(opening) is none { drawn.openings.push(opening) }
}

fn brush(edit drawn: Sketch, edit rng: Rng, tallest: Int) {
  from = Point { x: rng.below(plot_width), y: rng.below(tallest * 80) }
  to = Point { x: rng.below(plot_width), y: rng.below(tallest * 80) }
  drawn.pattern.sweep(from, to, 90.0, rng.below(4) > 0)
}
