// The sketch as shaders see it: how far each place is from the outline, the holes and their heads.
import gpu
import graphics as g
import shading { Camera2d, Vec2, abs, mix, rgba, transparent, vec2 }
import ./bond { quarter }
import ./brick { gauge }
import ./opening { Kind, Opening, lintel_courses }
import ./pattern
import ./shapes
import ./sketch { Corner, Sketch, levels }

pub data Edge { from: Vec2, to: Vec2 }

pub fn place_of(corner: Corner) -> Vec2 { vec2(F32(corner.x), F32(corner.level * gauge)) }

// The last edge closes the outline along the ground.
pub fn edges(sketch: Sketch) -> List<Edge> {
  places = sketch.corners.map(place_of)
  List.filled_by(places.size, k => Edge { from: places[k], to: places[(k + 1) % places.size] })
}

// An Opening in millimeters. `origin` is the middle of its springing line.
pub data Hole {
  kind: Kind,
  origin: Vec2,
  half: F32,
  sill: F32,
  rise: F32,
  radius: F32,
  shift: Vec2,
  depth: F32,
}

pub fn Hole.of(opening: Opening) -> Hole {
  arc = opening.arc()
  Hole {
    kind: opening.kind,
    origin: vec2(F32(opening.center), F32(opening.spring * gauge)),
    half: F32(opening.half),
    sill: F32(opening.sill * gauge),
    rise: F32(opening.rise()),
    radius: F32(arc.radius),
    shift: vec2(F32(arc.back), F32(arc.drop)),
    depth: F32(opening.depth()),
  }
}

// The two halves of an opening are alike, so this folds the left one onto the right.
pub fn Hole.folded(self, at: Vec2) -> Vec2 { vec2(abs(at.x - @origin.x), at.y - @origin.y) }

pub fn Hole.to_void(self, at: Vec2) -> F32 {
  p = @folded(at)
  if @kind == :bullseye { return p.length() - @radius }
  to_curve = vec2(p.x + @shift.x, max(p.y + @shift.y, 0)).length() - @radius
  max(max(p.x - @half, @sill - at.y), if @kind == :window { p.y } else { to_curve })
}

pub fn Hole.to_head(self, at: Vec2) -> F32 {
  p = @folded(at)
  if @kind == :window {
    middle = F32(lintel_courses * gauge) / 2
    return shapes.box(p - vec2(0, middle), vec2(@half + @depth, middle))
  }

  to_ring = abs((p + @shift).length() - @radius - @depth / 2) - @depth / 2
  if @kind == :bullseye { return to_ring }

  // The ring ends on the line from its center through the top of the opening's side.
  max(to_ring, (p + @shift).cross(vec2(@half + @shift.x, @shift.y).normalize_or_zero()))
}

// Distances are worked out once for each centimeter of the plot. They change so evenly that
// blending the nearest four is as good as exact.
const area = Camera2d { top_left: vec2(-200, -100), size: vec2(7120, 4400) }

pub type Stencil { distances: g.Texture }

// `brushed` isn't a distance. It runs from 0 to 1, and is a half at the edge of the pattern.
pub data Distances { outline: F32, void: F32, head: F32, brushed: F32 }

pub fn Stencil.of(sketch: Sketch, edit frame: g.Frame) -> Stencil {
  sides = gpu.Buffer.of(edges(sketch))
  holes = gpu.Buffer.of(sketch.openings.map(Hole.of))
  var brushed = g.Grid.filled(pattern.columns, levels, F32(0))
  brushed.cells =
    gpu.Buffer.of(sketch.pattern.cells.map(is_dark => F32(if is_dark { 1 } else { 0 })))
  distances = frame.render_to_texture(712, 440, transparent, (edit pass) => {
    pass.camera = area
    pass.fill_with_alpha(:replace, pixel => {
      at = pixel.position_2d()
      var void: F32 = 1000, head: F32 = 1000
      for hole in holes.items() {
        void = min(void, hole.to_void(at))
        head = min(head, hole.to_head(at))
      }

      cell =
        (at + vec2(F32(quarter) / 2, 0)) / vec2(F32(pattern.columns * quarter), F32(levels * gauge))
      rgba(to_outline(at, sides.items()), void, head, brushed.sample(cell, mix))
    })
  })

  Stencil { distances }
}

fn to_outline(at: Vec2, sides: [Edge]) -> F32 {
  var nearest: F32 = 1000, is_inside = false
  for side in sides {
    nearest = min(nearest, shapes.line(at, side.from, side.to))
    span = side.to - side.from
    is_level_with = (side.from.y < at.y) != (side.to.y < at.y)
    if is_level_with and span.cross(at - side.from) * span.y > 0 { is_inside = not is_inside }
  }

  if is_inside { -nearest } else { nearest }
}

pub fn Stencil.at(self, place: Vec2) -> Distances {
  texel = @distances.sample((place - area.top_left) / area.size)
  Distances { outline: texel.r, void: texel.g, head: texel.b, brushed: texel.a }
}

// The distance to the wall's face, with the holes cut out of it.
pub fn Distances.wall(self) -> F32 { max(@outline, -@void) }
