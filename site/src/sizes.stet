// Sets a sketch out to brick sizes, so that its piers and openings take whole and half bricks.
import ./brick { header, usual_joint }
import ./opening { Opening, narrowest, widest }
import ./sketch { Corner, Sketch, outline_accepts, plot_width }
import ./span { Span }

// From one mark to the next.
pub const spacing = header + usual_joint

// The side of a face that its brickwork is on, and how far left of a mark it's then true.
table Side | back: Int {
  left     | usual_joint
  right    | 0
}

// A foot, or a plumb edge that ends at this `corner`.
data Face { corner: Int, side: Side, levels: Span }

// Every face is true, to the marks that go both ways from the left foot.
pub spec fn is_in_brick_sizes(corners: [Corner], openings: [Opening]) -> Bool {
  corners.size > 0
    and has_true_faces(corners, corners[0].x)
    and (every opening in openings { has_true_sides(opening, corners[0].x) })
}

pub spec fn has_true_faces(corners: [Corner], mark: Int) -> Bool {
  corners.size > 0
    and (corners[0].x - mark).floor_mod(120) == 0
    and (corners[corners.size - 1].x - mark).floor_mod(120) == 110
    and (every i in 1..corners.size {
      if corners[i - 1].x == corners[i].x {
        (if has_brickwork(corners, i, :right) { (corners[i].x - mark).floor_mod(120) == 0 })
          and (if has_brickwork(corners, i, :left) { (corners[i].x - mark).floor_mod(120) == 110 })
      }
    })
}

pub spec fn has_true_sides(opening: Opening, mark: Int) -> Bool {
  opening.kind == :bullseye
    or ((opening.center - opening.half - mark).floor_mod(120) == 110
      and (opening.center + opening.half - mark).floor_mod(120) == 0)
}

spec fn are_shifted(before: [Corner], after: [Corner]) -> Bool {
  after.size == before.size
    and (every i, corner in before {
      after[i].level == corner.level and -120 < after[i].x - corner.x < 120
    })
}

spec fn is_shifted(before: Opening, after: Opening) -> Bool {
  (after.kind, after.sill, after.spring) == (before.kind, before.sill, before.spring)
    and (before.kind != :bullseye or after == before)
    and -120 < (after.center - after.half) - (before.center - before.half) < 120
    and -120 < (after.center + after.half) - (before.center + before.half) < 120
}

// Makes every face true, or returns none if there isn't room.
pub fn set_out(drawn: Sketch) -> Sketch? {
  claim if result is some(after) { is_in_brick_sizes(after.corners, after.openings) }
  claim if is_in_brick_sizes(drawn.corners, drawn.openings) { result == drawn }

  // No corner or opening is lost, and they only move sideways, by less than a mark.
  claim if result is some(after) {
    are_shifted(drawn.corners, after.corners)
      and after.corners[0].x == drawn.corners[0].x
      and after.openings.size == drawn.openings.size
      and (every i, opening in drawn.openings { is_shifted(opening, after.openings[i]) })
      and after == Sketch { ..drawn, corners: after.corners, openings: after.openings }
  }

  mark = drawn.corners[0].x
  if is_true(drawn) { return drawn }

  corners = try true_outline(drawn.corners, mark)

  // An opening with no faces stays where it is, and the outline mustn't strand it.
  staying = drawn.openings.filter(it => not it.has_faces())
  if staying.any(it => outline_accepts(drawn.corners, it) and not outline_accepts(corners, it)) {
    return none
  }

  var done = Sketch { corners, openings: staying }, openings = drawn.openings
  order = left_to_right(openings)
  for step, at in order {
    invariant every i in order[..step] { has_true_sides(openings[i], mark) }

    if not openings[at].has_faces() { continue }
    openings[at] =
      try true_choices(drawn.openings[at], mark).first_where(it => done.refusal(it) is none)
    done.openings.push(openings[at])
  }

  Sketch { ..drawn, corners, openings }
}

fn left_to_right(openings: [Opening]) -> List<Int> {
  claim every at in 0..openings.size { result.has(at) }
  claim every at in result { 0 <= at < openings.size }

  List
    .filled_by(openings.size, at => at)
    .sorted_by(at => (openings[at].center - openings[at].half, openings[at].sill))
}

fn is_true(drawn: Sketch) -> Bool {
  claim result == is_in_brick_sizes(drawn.corners, drawn.openings)

  mark = drawn.corners[0].x
  are_faces_true(drawn.corners, mark)
    and drawn.openings.all(
      it => not it.has_faces()
        or (past_true(it.center - it.half, :left, mark) == 0
          and past_true(it.center + it.half, :right, mark) == 0)
    )
}

fn are_faces_true(corners: [Corner], mark: Int) -> Bool {
  require corners.size > 0
  claim result == has_true_faces(corners, mark)

  faces(corners).all(face => past_true(corners[face.corner].x, face.side, mark) == 0)
}

// How far a face is to the right of the last place where it would be true.
fn past_true(x: Int, side: Side, mark: Int) -> Int { (x + side.back - mark).floor_mod(spacing) }

// The true places that are less than a spacing away, from left to right.
fn true_places(x: Int, side: Side, mark: Int) -> List<Int> {
  claim every place in result { past_true(place, side, mark) == 0 and -120 < place - x < 120 }

  past = past_true(x, side, mark)
  if past == 0 { [x] } else { [x - past, x - past + spacing] }
}

// Moves the feet and the plumb edges to the nearest true places. Returns none if two of them would
// pass each other, or if a face would still be untrue.
pub fn true_outline(corners: [Corner], mark: Int) -> List<Corner>? {
  claim if result is some(after) { has_true_faces(after, mark) and are_shifted(corners, after) }

  found = faces(corners)
  moved = List.filled_by(corners.size, at => {
    face = found.first_where(it => are_plumb(corners, at, it.corner)) else return corners[at]
    Corner { ..corners[at], x: nearest_place(corners, face, mark) }
  })

  for a in found {
    for b in found.filter(it => it.levels.distance_to(a.levels) <= 0) {
      if corners[a.corner].x < corners[b.corner].x and moved[a.corner].x > moved[b.corner].x {
        return none
      }
    }
  }

  if are_faces_true(moved, mark) { moved } else { none }
}

// Whether the outline goes straight up or down, all the way from one corner to another.
fn are_plumb(corners: [Corner], a: Int, b: Int) -> Bool {
  corners[min(a, b)..max(a, b) + 1].all(it => it.x == corners[a].x)
}

fn nearest_place(corners: [Corner], face: Face, mark: Int) -> Int {
  (x, twice_middle) = (corners[face.corner].x, corners[0].x + corners[corners.size - 1].x)
  true_places(x, face.side, mark)
      .filter(it => 0 <= it <= plot_width)
      .min_by(it => ((it - x).abs(), (2 * it - twice_middle).abs(), it))
    else panic("a face is off the plot")
}

spec fn is_face(corners: [Corner], corner: Int, side: Side) -> Bool {
  (corner == 0 and side == :right)
    or (corner == corners.size - 1 and side == :left)
    or (1 <= corner < corners.size
      and corners[corner - 1].x == corners[corner].x
      and has_brickwork(corners, corner, side))
}

// An edge that crosses or doubles back on the outline may have brickwork on both sides, or neither.
fn faces(corners: [Corner]) -> List<Face> {
  claim every face in result { is_face(corners, face.corner, face.side) }
  claim has_face(result, 0, :right) and has_face(result, corners.size - 1, :left)
  claim every corner in 1..corners.size { has_faces_of(result, corners, corner) }

  ground = Span { from: 0, to: 0 }
  var found: List<Face> = [
    Face { corner: 0, side: :right, levels: ground },
    Face { corner: corners.size - 1, side: :left, levels: ground },
  ]

  for corner in 1..corners.size {
    if corners[corner - 1].x != corners[corner].x { continue }
    levels = levels_of(corners, corner)
    if has_brickwork(corners, corner, :left) { found.push(Face { corner, side: :left, levels }) }
    if has_brickwork(corners, corner, :right) { found.push(Face { corner, side: :right, levels }) }
  }

  found
}

spec fn has_face(found: [Face], corner: Int, side: Side) -> Bool {
  any it in found { it.corner == corner and it.side == side }
}

spec fn has_faces_of(found: [Face], corners: [Corner], corner: Int) -> Bool {
  (if is_face(corners, corner, :left) { has_face(found, corner, :left) })
    and (if is_face(corners, corner, :right) { has_face(found, corner, :right) })
}

// From the bottom to the top of the edge that ends at a corner.
fn levels_of(corners: [Corner], corner: Int) -> Span {
  (a, b) = (corners[corner - 1].level, corners[corner].level)
  Span { from: min(a, b), to: max(a, b) }
}

// Whether there's wall on this side of a plumb edge, along the middle of any course. There is if
// the outline crosses that line an odd number of times on the way to it from the left.
fn has_brickwork(corners: [Corner], corner: Int, side: Side) -> Bool {
  (x, levels) = (corners[corner].x, levels_of(corners, corner))
  for level in levels.from..levels.to {
    var crossings = 0
    for i in 1..corners.size {
      (a, b) = (corners[i - 1], corners[i])
      if (a.level <= level) == (b.level <= level) { continue }
      rise = b.level - a.level
      to_the_right = (2 * (a.x - x) * rise + (b.x - a.x) * (2 * (level - a.level) + 1)) * rise
      if to_the_right < 0 or (to_the_right == 0 and side == :right) { crossings += 1 }
    }

    if crossings % 2 == 1 { return true }
  }

  false
}

// The ways to give an opening true sides, with the one that moves them least first.
fn true_choices(opening: Opening, mark: Int) -> List<Opening> {
  claim every choice in result {
    has_true_sides(choice, mark)
      and 370 <= 2 * choice.half <= 2530
      and (opening.kind == :bullseye or is_shifted(opening, choice))
  }

  (left, right) = (opening.center - opening.half, opening.center + opening.half)
  var choices = List<Opening>()
  for from in true_places(left, :left, mark) {
    for to in true_places(right, :right, mark) {
      half = (to - from) / 2
      prove 2 * half == to - from and (to - from).floor_mod(120) == 10
      if narrowest <= to - from <= widest {
        choices.push(Opening { ..opening, center: from + half, half })
      }
    }
  }

  choices.sorted_by(it => {
    moved = (it.center - it.half - left).abs() + (it.center + it.half - right).abs()
    (moved, it.half, it.center)
  })
}

// A new opening, with the nearest true sides that make it a width that the page allows.
pub fn true_opening(opening: Opening, mark: Int) -> Opening {
  claim has_true_sides(result, mark) and is_shifted(opening, result)
  claim opening.kind == :bullseye or 370 <= 2 * result.half <= 2530

  if not opening.has_faces() { return opening }
  true_choices(opening, mark).first() else panic("an opening is too narrow or too wide")
}

// The nearest distance that leaves a true face true. A tie goes left.
pub fn true_shift(across: Int) -> Int {
  claim result.floor_mod(120) == 0 and -60 <= result - across < 60

  (across + spacing / 2 - 1).floor_div(spacing) * spacing
}
