// Windows, doorways and their arches: how much of each course they take up.
// A level is the number of a course, counted from 0 at the ground.
import ./brick { gauge, header, stretcher, usual_joint }
import ./span { Span }

pub type Kind = window | round | segmental | pointed | bullseye

pub const narrowest = 360
pub const widest = 2600
pub const lintel_courses = 2

// Courses are measured this far inside their top and bottom. A thinner wedge than that is mortar.
pub const sample_inset = 10

// `half` is half of the clear width. The sides rise from the level `sill`, and the arch or the
// lintel begins at the level `spring`. A bullseye has its center there.
pub data Opening { kind: Kind, center: Int, half: Int, sill: Int, spring: Int }

// The right-hand curve of an arch, whose center is `back` to the left of the opening's, and `drop`
// below the springing line. The left-hand curve is its mirror image.
pub data Arc { radius: Int, back: Int = 0, drop: Int = 0 }

// The opening that best fills a box, from the level `bottom` up to the level `top`.
pub fn Opening.in_box(kind: Kind, across: Span, bottom: Int, top: Int) -> Opening {
  half = across.length().clamp(narrowest, widest) / 10 * 5
  center = (across.from + across.to) / 20 * 10
  var opening = Opening { kind, center, half, sill: bottom, spring: top }
  if kind == :bullseye {
    opening.spring = (bottom + top) / 2
    opening.sill = opening.spring - (half + opening.depth() + usual_joint).ceil_div(gauge)
  } else {
    opening.spring = max(top - opening.rise() / gauge, bottom + 2)
  }

  opening
}

// Whether it has plumb sides, which Brick sizes makes true.
pub fn Opening.has_faces(self) -> Bool { @kind != :bullseye }

pub fn Opening.arc(self) -> Arc {
  match @kind {
    :segmental => Arc { radius: @half * 145 / 100, drop: @half * 105 / 100 }
    :pointed => Arc { radius: @half * 160 / 100, back: @half * 60 / 100 }
    else => Arc { radius: @half }
  }
}

// The thickness of an arch's ring, or how far a lintel goes into the wall at each end.
pub fn Opening.depth(self) -> Int {
  if @kind != :window and @half >= 400 { stretcher } else { header }
}

// The height of the hole above the springing line.
pub fn Opening.rise(self) -> Int {
  arc = @arc()
  if @kind == :window { 0 } else { other_side(arc.radius, arc.back) - arc.drop }
}

// The first level that's clear of the arch or the lintel.
pub fn Opening.top(self) -> Int {
  if @kind == :window { return @spring + lintel_courses }
  arc = @arc()
  @spring + (other_side(@outer_radius(), arc.back) - arc.drop).ceil_div(gauge)
}

// The head is built when the wall reaches this level. A segmental arch leans on sloping bricks, so
// it has to wait for those.
pub fn Opening.head_level(self) -> Int { @spring + @depth() * @arc().drop / @arc().radius / gauge }

// The most that the opening and its head take up of any course.
pub fn Opening.extent(self) -> Span { Span.around(@center, @half + @depth() + usual_joint) }

// The part of a course that has no brick in it.
pub fn Opening.gap(self, level: Int) -> Span {
  (low, high) = @reaches(level)
  Span.around(@center, min(low, high))
}

// The gap, and the parts beside it where bricks are trimmed to the curve.
pub fn Opening.trim(self, level: Int) -> Span {
  (low, high) = @reaches(level)
  Span.around(@center, max(low, high))
}

// What the opening and its head take up of a level line, this far above the bottom of a course.
pub fn Opening.across(self, level: Int, up: Int) -> Span {
  Span.around(@center, if level < @sill { 0 } else { @reach((level - @spring) * gauge + up) })
}

// Where a course rests on the back of the arch or on the lintel, once that's built.
pub fn Opening.shoulders(self, level: Int) -> List<Span> {
  if level < @head_level() { [] } else { span.without([@gap(level - 1)], [@gap(level)]) }
}

// The joints that a course has with the ends of a lintel, or with the feet of an arch that rises
// straight up. The other joints round an arch slope or curve, and aren't counted.
pub fn Opening.upright_joints(self, level: Int) -> List<Span> {
  courses = match @kind {
    :window => lintel_courses
    :round | :pointed => 1
    :segmental | :bullseye => 0
  }

  if not (@spring <= level < @spring + courses) { return [] }
  span.without([@extent()], [@extent().widened(-usual_joint)])
}

fn Opening.outer_radius(self) -> Int { @arc().radius + @depth() + usual_joint }

fn Opening.reaches(self, level: Int) -> (Int, Int) {
  if level < @sill { return (0, 0) }
  bottom = (level - @spring) * gauge
  (@reach(bottom + sample_inset), @reach(bottom + gauge - sample_inset))
}

// How far from the center the wall begins, at a height above the springing line.
fn Opening.reach(self, height: Int) -> Int {
  if @kind == :bullseye { return other_side(@outer_radius(), height) }
  if height < 0 { return @half }
  if @kind == :window {
    return if height < lintel_courses * gauge { @extent().length() / 2 } else { 0 }
  }

  arc = @arc()
  curve = max(other_side(@outer_radius(), height + arc.drop) - arc.back, 0)
  if arc.drop == 0 { curve } else { min(curve, @half + height * @half / arc.drop + usual_joint) }
}

// The third side of a right triangle, or 0 if there's no such triangle.
fn other_side(hypotenuse: Int, side: Int) -> Int {
  F64(max(hypotenuse * hypotenuse - side * side, 0)).sqrt().round().to_int_clamped()
}
