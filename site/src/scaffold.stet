// The poles and the plank that the apprentice stands on. They grow and shrink with his height.
import shading { vec2 }
import ./piece { Piece }
import ./span { Span }
import ./yard { block, timber }

const lift: F32 = 950
const longest_bay = 1700

pub fn pieces(footing: Span, deck: F32) -> List<Piece> {
  var parts = List<Piece>()
  if deck < 25 { return parts }

  ends = footing.widened(130)
  bays = ends.length().ceil_div(longest_bay)
  (middle, width) = (F32(ends.from + ends.to) / 2, F32(ends.length() + 240))
  height = deck + min(deck, 260)
  for k in 0..=bays {
    x = F32(ends.from + ends.length() * k / bays)
    parts.push(Piece { ..block(x, height / 2, 50, height, timber * 0.75), seed: 0.5 })
  }

  for k in 1..=(deck / lift).to_int_clamped(0, 9) {
    parts.push(Piece {
      ..block(middle, F32(k) * lift - 70, width - 90, 38, timber * 0.6),
      seed: 0.5,
    })
  }

  parts.push(Piece {
    at: vec2(middle, deck - 22),
    half: vec2(width / 2, 22),
    color: timber * 1.3,
    seed: 0.5,
  })

  parts
}
