// The windows and doors that go into the finished openings.
import math { pi }
import shading { Rgb, Vec2, abs, floor, noise, random, rgb, round, sin, smoothstep, vec2 }
import ./doors { Filling }
import ./lens { Lens }
import ./light { Light }
import ./relief { Surface }
import ./shapes { to_lines }
import ./stencil { Hole }
import ./stones { limestone }

const sill_height: F32 = 56
const frame_width: F32 = 36

const white_paint = rgb(0.72, 0.7, 0.62)
const ruby = rgb(0.62, 0.025, 0.02)
const sapphire = rgb(0.025, 0.11, 0.56)
const emerald = rgb(0.04, 0.3, 0.08)
const lamplight = rgb(1, 0.44, 0.08)
const lead = rgb(0.025, 0.025, 0.03)

pub fn surface(filling: Filling, hole: Hole, at: Vec2, light: Light, lens: Lens) -> Surface? {
  match filling {
    :window => window(hole, at, light, lens)
    :door => door(hole, at, light, lens)
    :archway => none
  }
}

fn window(hole: Hole, at: Vec2, light: Light, lens: Lens) -> Surface {
  p = hole.folded(at)
  to_sill =
    shapes.box(vec2(p.x, at.y - hole.sill - sill_height / 2), vec2(hole.half + 45, sill_height / 2))
  has_sill = hole.kind != :bullseye
  if has_sill and to_sill < lens.pixel {
    color = limestone * (0.9 + noise(at / vec2(60, 14)) * 0.16)
    cover = lens.cover(min(to_sill, hole.to_void(at)))
    return Surface { color, height: 22 - smoothstep(-8, 0, to_sill) * 4, cover }
  }

  inset = min(-hole.to_void(at), if has_sill { to_sill } else { 1000 })
  pane = match hole.kind {
    :pointed => leaded_glass(at - hole.origin, light, lens)
    :bullseye => rose_glass(at - hole.origin, hole.radius, light, lens)
    else => sash_glass(hole, at, light, lens)
  }

  framed = pane.under(painted(white_paint, -48), lens.cover(inset - frame_width))
  Surface { ..framed, cover: lens.cover(hole.to_void(at) - 4) }
}

fn painted(color: Rgb, height: F32) -> Surface { Surface { color, height, cover: 1 } }

// By day glass reflects the sky, and at dusk there's a lamp behind it.
fn glass(at: Vec2, tint: Rgb, light: Light) -> Surface {
  streak = smoothstep(0.3, 1, sin((at.x + at.y * 0.7) / 110) * sin((at.x + at.y * 0.7) / 47 + 1))
  by_day = (rgb(0.03, 0.06, 0.09) + tint * 0.07) * (1 + streak * 0.9)
  lamp = smoothstep(0.6, 1, light.dusk)
  flicker = 0.55 + noise(at / 300 + vec2(0, light.time * 0.4)) * 0.6 + noise(at / 30) * 0.2
  Surface { color: by_day.mix(tint * 0.2, lamp), height: -66, cover: 1, glow: lamp * flicker * 6 }
}

fn sash_glass(hole: Hole, at: Vec2, light: Light, lens: Lens) -> Surface {
  p = hole.folded(at)
  across = hole.half / max(round(hole.half / 230), 1)
  height = max(hole.origin.y - hole.sill - sill_height, 1)
  to_bar = min(to_lines(p.x, across), to_lines(min(p.y, 0), height / max(round(height / 280), 1)))
  bars = if p.y > 0 { min(p.y, p.x) } else { to_bar }
  glass(at, lamplight, light).under(painted(white_paint, -56), lens.cover(bars - 10))
}

fn leaded_glass(p: Vec2, light: Light, lens: Lens) -> Surface {
  lattice = vec2(p.x + p.y * 0.62, p.x - p.y * 0.62) / 120
  number = (floor(lattice.x) * 31 + floor(lattice.y) * 7).to_int_clamped(-9999, 9999)
  tint = if random(number) < 0.2 {
    jewel(number + 1)
  } else {
    lamplight * (0.7 + random(number + 2) * 0.5)
  }

  to_lead = min(to_lines(lattice.x, 1), to_lines(lattice.y, 1)) * 100
  glass(p, tint, light).under(painted(lead, -63), lens.cover(to_lead - 4))
}

fn rose_glass(p: Vec2, radius: F32, light: Light, lens: Lens) -> Surface {
  (turn, reach) = (p.y.atan2(p.x) / (pi / 4) + 8, p.length())
  to_hub = reach - radius * 0.3
  to_spoke = to_lines(turn, 1) * reach * (pi / 4)
  to_petal = vec2(to_spoke * 1.35, reach - radius * 0.56).length() - radius * 0.26
  tint = if to_hub < 0 { lamplight } else if to_petal < 0 { ruby } else { sapphire }
  glass(p, tint, light).under(painted(lead, -63), lens.cover(min(abs(to_hub), abs(to_petal)) - 6))
}

fn jewel(number: Int) -> Rgb {
  pick = random(number)
  if pick < 0.4 { ruby } else if pick < 0.8 { sapphire } else { emerald }
}

// A pair of boarded doors with iron straps, and a fanlight in the arch.
fn door(hole: Hole, at: Vec2, light: Light, lens: Lens) -> Surface {
  p = hole.folded(at)
  board = hole.half / max(round(hole.half / 115), 1)
  groove = lens.cover(to_lines(p.x, board) - (if p.x < board / 2 { 6 } else { 2.5 }))
  grain = noise(vec2(at.x / 9, at.y / 260))
  paint = rgb(0.025, 0.13, 0.14) * (0.8 + grain * 0.4) * (1 - groove * 0.7)
  var leaves = painted(paint, -72 - groove * 5 + grain * 0.6)

  strap = vec2(hole.half - p.x, abs(abs(at.y - hole.origin.y / 2) - hole.origin.y * 0.3))
  to_strap = shapes.line(strap, Vec2.zero(), vec2(hole.half * 0.7, 0)) - 20 + strap.x * 0.025
  to_ring = abs((vec2(p.x, at.y) - vec2(75, hole.origin.y * 0.52)).length() - 32) - 7
  leaves = leaves.under(painted(lead, -64), lens.cover(min(to_strap, to_ring)))
  if p.y > 0 { leaves = fanlight(p, at, light, lens) }

  to_frame = min(-hole.to_void(at) - frame_width, abs(p.y) - 24)
  framed = leaves.under(painted(white_paint, -52), lens.cover(to_frame))
  Surface { ..framed, cover: lens.cover(hole.to_void(at) - 4) * lens.cover(-at.y) }
}

fn fanlight(p: Vec2, at: Vec2, light: Light, lens: Lens) -> Surface {
  to_hub = p.length() - 120
  to_spoke = if to_hub < 0 { 1000 } else { to_lines(p.y.atan2(p.x), pi / 6) * p.length() }
  glass(at, lamplight, light)
    .under(painted(white_paint, -58), lens.cover(min(abs(to_hub), to_spoke) - 8))
}
