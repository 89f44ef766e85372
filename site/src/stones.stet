// The shapes of lintels, keystones and the wedges of an arch. These come ready-made, so they aren't
// part of the stock of bricks.
import math { pi }
import shading { cos, direction, random, rgb, sin, vec2 }
import ./brick { gauge }
import ./head
import ./opening { Opening, lintel_courses }
import ./piece { Piece }
import ./stencil { Hole }

pub const limestone = rgb(0.62, 0.55, 0.41)

// The piece for one of a head's stones, in the order that they're laid.
pub fn piece(opening: Opening, number: Int, count: Int) -> Piece {
  hole = Hole.of(opening)
  if opening.kind == :window { return lintel(hole) }

  // The two sides stop short of the crown, to leave room for the key.
  (start, end) = head.sweep(opening)
  key_angle = F32(end) - (if opening.kind == :pointed { 22 } else { 40 }) / hole.radius
  if number == count - 1 { return keystone(hole, key_angle) }

  step = (key_angle - F32(start)) / F32(count / 2)
  var wedge =
    voussoir(hole, F32(start) + (F32(number / 2) + 0.5) * step, step, opening.center + number * 7)
  if (count / 2 - number / 2) % 4 == 0 { wedge.color = limestone * (0.9 + wedge.seed * 0.15) }
  if number % 2 == 1 {
    wedge.at.x = 2 * hole.origin.x - wedge.at.x
    wedge.angle = pi - wedge.angle
  }

  wedge
}

fn lintel(hole: Hole) -> Piece {
  middle = F32(lintel_courses * gauge) / 2
  half = vec2(hole.half + hole.depth, middle - 3)
  Piece { at: hole.origin + vec2(0, middle - 2), half, color: limestone, seed: 0.5, proud: 5 }
}

fn voussoir(hole: Hole, angle: F32, step: F32, number: Int) -> Piece {
  middle = hole.radius + hole.depth / 2
  Piece {
    at: hole.origin - hole.shift + direction(angle) * middle,
    half: vec2(hole.depth / 2, middle * step / 2 - 4),
    color: rgb(0.46, 0.125, 0.045).mix(rgb(0.56, 0.2, 0.07), random(number)),
    seed: random(number + 1),
    angle,
    taper: step / 2,
    proud: 6 + random(number + 2) * 1.5,
  }
}

// Its sides lie along the last joints of the two curves, and it stands out above and below them.
fn keystone(hole: Hole, angle: F32) -> Piece {
  corner = direction(angle) * hole.radius - hole.shift
  taper = cos(angle) / sin(angle)
  (below, above) = (F32(14), hole.depth + 34)
  middle = (above - below) / 2
  Piece {
    at: hole.origin + vec2(0, corner.y + middle),
    half: vec2((above + below) / 2, corner.x + middle * taper - 4),
    color: limestone * 1.08,
    seed: 0.5,
    angle: pi / 2,
    taper,
    proud: 18,
  }
}
