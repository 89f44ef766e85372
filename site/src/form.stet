// The timber form that an arch is built over, and the props that hold it up.
import math { pi }
import shading { Vec2, abs, direction, fract, noise, rgb, round, smoothstep, vec2 }
import ./lens { Lens }
import ./relief { Surface }
import ./shapes
import ./stencil { Hole }

const rib: F32 = 85
const lagging: F32 = 24

// The nearest timber so far. `grain` is a place on it, with x along its length.
data Timber { edge: F32, grain: Vec2, height: F32 }

fn Timber.add(edit self, at: Vec2, from: Vec2, to: Vec2, half_width: F32, height: F32) {
  p = shapes.local(at, (from + to) / 2, (to - from).normalize_or_zero())
  edge = shapes.box(p, vec2((to - from).length() / 2, half_width))
  if edge < 0 or edge < @edge {
    self = Timber { edge: min(edge, @edge), grain: p + from, height }
  }
}

pub fn surface(hole: Hole, at: Vec2, lens: Lens) -> Surface {
  p = hole.folded(at)
  is_wheel = hole.kind == :bullseye
  var timber = Timber { edge: 1000, grain: p, height: 0 }
  if not is_wheel { add_props(edit timber, hole, p) }

  // Struts fan out from the middle of the tie beam, and only the nearest can be under this pixel.
  spoke = round(p.y.atan2(p.x) / (pi / 4)) * (pi / 4)
  if is_wheel or spoke > 0.1 { timber.add(p, Vec2.zero(), direction(spoke) * 3000, 22, -26) }
  if is_wheel or p.y > 0 { add_rib(edit timber, hole, p, -hole.to_void(at)) }
  timber.add(p, vec2(-100, 0), vec2(hole.half, 0), 36, -8)

  streaks = noise(timber.grain / vec2(170, 7))
  color = rgb(0.52, 0.33, 0.14).mix(rgb(0.72, 0.53, 0.27), streaks) * (1 + timber.height / 110)
  cover = lens.cover(max(timber.edge, hole.to_void(at) + 2))
  Surface { color, height: timber.height + streaks, cover }
}

fn add_props(edit timber: Timber, hole: Hole, p: Vec2) {
  (x, floor) = (hole.half - 62, hole.sill - hole.origin.y)
  timber.add(p, vec2(0, floor / 2), vec2(x, -150), 20, -40)
  timber.add(p, vec2(0, floor / 2), vec2(x, floor + 90), 20, -40)
  timber.add(p, vec2(x, floor), vec2(x, -80), 34, -22)

  // Knocking out this pair of wedges lets the form down gently.
  timber.add(p, vec2(x - 85, -54), vec2(x + 60, -48), 13, -16)
  timber.add(p, vec2(x - 70, -78), vec2(x + 60, -72), 13, -10)
}

// A curved rib, with the ends of the slats that the bricks lie on along its back.
fn add_rib(edit timber: Timber, hole: Hole, p: Vec2, depth: F32) {
  if depth > rib + 20 and timber.edge < 0 { return }
  from_center = p + hole.shift
  along = from_center.y.atan2(from_center.x) * hole.radius
  between_slats = smoothstep(0.36, 0.44, abs(fract(along / 46) - 0.5))
  height = if depth < lagging { -6 - between_slats * 60 } else { -14 }
  edge = depth - rib
  if edge < 0 or edge < timber.edge {
    timber = Timber { edge: min(edge, timber.edge), grain: vec2(along, depth), height }
  }
}
