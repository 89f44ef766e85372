// Slides an opening to the middle of the wall that's beside it.
import ./brick { gauge }
import ./opening { Opening }
import ./sizes
import ./sketch { Refusal, Sketch }
import ./span { Span }

// An opening slides by millimeters, or from mark to mark if its faces have to stay true.
type Step = Int where it == 1 or it == sizes.spacing

// The course that an opening is centered along.
pub fn level_of(opening: Opening) -> Int {
  if opening.kind == :bullseye { opening.spring } else { opening.sill }
}

// The sketch with one of its openings centered. Fails with a Refusal if that can't be done.
pub fn centered(drawn: Sketch, index: Int, has_brick_sizes: Bool) -> Sketch {
  // Only this opening moves, and only sideways.
  claim if succeeds {
    result == Sketch { ..drawn, openings: result.openings }
      and result.openings.size == drawn.openings.size
      and (every i, it in drawn.openings {
        result.openings[i]
          == if i == index { Opening { ..it, center: result.openings[i].center } } else { it }
      })
  }

  claim if succeeds and has_brick_sizes and sizes.is_in_brick_sizes(drawn.corners, drawn.openings) {
    sizes.is_in_brick_sizes(result.corners, result.openings)
  }

  // It's only said to be outside if the wall wouldn't accept it where it is, and its new place is
  // only blamed if the wall would.
  spec is_inside = sketch.outline_accepts(drawn.corners, drawn.openings[index])
  claim if fails Refusal.outside { not is_inside }
  claim if fails Refusal.outside_if_centered { is_inside }

  opening = drawn.openings[index]
  rest = Sketch { ..drawn, openings: drawn.openings_besides(index) }
  step = if has_brick_sizes and opening.has_faces() { sizes.spacing } else { 1 }
  moved = slid_to_middle(opening, rest, step) else fail reason_outside(drawn, opening)
  if drawn.refusal_to_move(index, moved) is some(refusal) {
    fail if refusal == :outside { reason_outside(drawn, opening) } else { refusal }
  }

  var after = Sketch { ..rest, openings: drawn.openings }
  after.openings[index] = moved
  after
}

// Nobody sees the new place when Center is refused, so it has to say which of the two is outside.
fn reason_outside(drawn: Sketch, opening: Opening) -> Refusal {
  if sketch.outline_accepts(drawn.corners, opening) { :outside_if_centered } else { :outside }
}

// Centering the same opening a second time changes nothing.
pub proof fn stays_centered(drawn: Sketch, index: Int, has_brick_sizes: Bool) {
  claim if centered(drawn, index, has_brick_sizes) returns once {
    if centered(once, index, has_brick_sizes) returns twice { twice == once }
  }
}

// `rest` is the sketch without this opening. Returns none if a side has no wall against it.
fn slid_to_middle(opening: Opening, rest: Sketch, step: Step) -> Opening? {
  claim if result is some(slid) { is_in_middle(slid, rest, step) }
  claim if is_in_middle(opening, rest, step) { result == opening }
  claim if result is some(slid) {
    slid == Opening { ..opening, center: slid.center }
      and (slid.center - opening.center).floor_mod(step) == 0
  }

  // One slide is enough, unless it uncovers a notch that the opening was stranded across. That
  // shortens the wall behind it, so the next slide goes the same way.
  var moved = opening
  loop {
    invariant if is_in_middle(opening, rest, step) { moved == opening }

    (left, right) = try lengths_beside(moved, rest)
    if (right - left).abs() <= step { break }
    moved.center += slide(left, right, step)
  }

  moved
}

spec fn is_in_middle(opening: Opening, rest: Sketch, step: Step) -> Bool {
  lengths_beside(opening, rest) is some((left, right)) and -step <= right - left <= step
}

// The lengths of wall that the tape shows against an opening's two sides, if it has both.
fn lengths_beside(opening: Opening, rest: Sketch) -> (Int, Int)? {
  level = level_of(opening)
  (walls, gap) = (span.merged(rest.wall_along(level, gauge / 2)), opening.across(level, gauge / 2))
  left = try walls.first_where(it => it.from < gap.from <= it.to)
  right = try walls.first_where(it => it.from <= gap.to < it.to)
  (gap.from - left.from, right.to - gap.to)
}

// The shortest slide to the right, in whole steps, that brings two lengths within a step of equal.
fn slide(left: Int, right: Int, step: Step) -> Int {
  spec difference = (right - result) - (left + result)
  claim result.floor_mod(step) == 0 and -step <= difference <= step
  claim (if result > 0 { difference > -step }) and (if result < 0 { difference < step })

  distance = ((right - left).abs() - step).ceil_div(2 * step) * step
  if left < right { distance } else { -distance }
}
