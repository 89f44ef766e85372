// How a brick or a stone looks, in the wall or in the air.
import shading { Quad, Rgb, Vec2, direction, mix, noise, random, rgb, smoothstep, vec2 }
import ./brick { gauge, header, usual_joint }
import ./lens { Lens }
import ./pattern { Clay }
import ./progress { Laid }
import ./relief { Surface }
import ./shapes
import ./stencil { Stencil }
import ./stock { Source }

// `home` is its place in the wall, where it's trimmed if it `is_shaped`. A wedge gets wider along
// its length by `taper`. `seed` runs from 0 to 1, and gives each piece its own grain.
pub data Piece {
  at: Vec2,
  half: Vec2,
  color: Rgb,
  seed: F32,
  angle: F32 = 0,
  taper: F32 = 0,
  proud: F32 = 0,
  home: Vec2 = Vec2.zero(),
  is_shaped: Bool = false,
  source: Source = :whole,
}

pub const half_height = F32(gauge - usual_joint) / 2

pub fn Piece.of(laid: Laid) -> Piece {
  (brick, number) = (laid.brick, laid.level * 10_000 + laid.brick.from)
  half = vec2(F32(brick.length) / 2, half_height)
  at = vec2(F32(brick.from) + half.x, (F32(laid.level) + 0.5) * F32(gauge))

  // The ends of a brick burn darker in the kiln than its sides, which brings out the bond.
  color = fired(laid.clay, number)
    * (if brick.length == header { rgb(0.8, 0.8, 0.95) } else { rgb(1, 1, 1) })
  proud = random(number + 3) * 2.4 - 1.2
  Piece {
    at,
    half,
    color,
    seed: random(number),
    proud,
    home: at,
    is_shaped: brick.is_shaped,
    source: laid.source,
  }
}

// No two bricks come out of the kiln quite the same color.
pub fn fired(clay: Clay, number: Int) -> Rgb {
  if clay == :dark {
    return rgb(0.028, 0.03, 0.042).mix(rgb(0.06, 0.058, 0.075), random(number + 1))
  }

  red = rgb(0.34, 0.082, 0.042).mix(rgb(0.47, 0.165, 0.07), random(number + 1))
  red.mix(rgb(0.23, 0.075, 0.06), random(number + 2).powi(5))
}

// The quad leaves room for the mortar.
pub fn Piece.quad(self) -> Quad {
  Quad.rectangle(@at, (@half + vec2(22, 22 + @taper * @half.x)) * 2, @angle)
}

fn Piece.local(self, at: Vec2) -> Vec2 { shapes.local(at, @at, direction(@angle)) }

fn Piece.to_edge(self, p: Vec2) -> F32 {
  shapes.box(p, vec2(@half.x - 3, @half.y - 3 + @taper * p.x)) - 3
}

// `marked` is how strongly a cut brick is picked out, from 0 to 1.
pub fn Piece.surface(self, at: Vec2, stencil: Stencil, lens: Lens, marked: F32 = 0) -> Surface {
  p = @local(at)
  grain = p + vec2(@seed * 900, @seed * 517)
  var edge = @to_edge(p) + (noise(grain / 19) - 0.55) * 2.6
  if @is_shaped {
    distances = stencil.at(@home + p)
    edge = max(edge, max(distances.wall(), F32(usual_joint) - distances.head))
  }

  // Detail that's smaller than a pixel would only shimmer.
  detail = smoothstep(9, 2, lens.pixel)
  (blotch, sand) = (noise(grain / vec2(46, 22)), noise(grain / 4.5) - 0.5)
  pits = smoothstep(0.8, 0.95, noise(grain / vec2(13, 6)))
  color = @color * (0.84 + blotch * 0.32 + (sand * 0.3 - pits * 0.3) * detail)
  tilt = (@seed - 0.5) * p.x * 0.014
  rounding = smoothstep(-6, 1, edge) * 2.5
  height = @proud + tilt + blotch * 1.3 + (sand * 0.3 - pits * 0.8) * detail - rounding
  plain = Surface { color, height, cover: lens.cover(edge) }
  if @source == :whole { plain } else { picked_out(plain, @source, edge, marked) }
}

const new_cut = rgb(0.95, 0.6, 0.08)
const reused_cut = rgb(0.1, 0.62, 0.5)

// A cut brick eases out of the wall to catch the light, and its rim shines. Its middle keeps the
// color of its clay.
fn picked_out(plain: Surface, source: Source, edge: F32, marked: F32) -> Surface {
  shine = marked * smoothstep(-17, -12, edge)
  color = plain.color.mix(if source == :offcut { reused_cut } else { new_cut }, shine)
  Surface { color, height: plain.height + marked * 7, cover: plain.cover, glow: shine * 0.35 }
}

pub fn Piece.blurred_cover(self, at: Vec2) -> F32 { smoothstep(12, -12, @to_edge(@local(at))) }

// The mortar round a piece, which is raked back from the face.
pub fn Piece.mortar(self, at: Vec2, stencil: Stencil, lens: Lens) -> Surface {
  distances = stencil.at(at)
  var edge = max(@to_edge(@local(at)) - 12, distances.wall() + 2)
  if @is_shaped { edge = max(edge, -distances.head) }
  grit = noise(at / 5)
  color = rgb(0.47, 0.42, 0.35) * mix(0.88, 1.08, grit)
  Surface { color, height: grit * 0.4 - 4.5, cover: lens.cover(edge) }
}
