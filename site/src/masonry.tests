import shading { black }

fn piece_at(x: F32, y: F32) -> Piece {
  Piece { at: vec2(x, y), half: vec2(115, 35), color: black, seed: 0.5 }
}

test "a thrown piece leaves from its source, and ends in its place" {
  var masonry = Masonry()
  masonry.throw(piece_at(3000, 1000), 12, vec2(500, -400))
  expect (masonry.in_air()[0].at - vec2(500, -400)).length() < 60
  masonry.step(flight_seconds * 0.99)
  expect (masonry.in_air()[0].at - vec2(3000, 1000)).length() < 20
  masonry.step(0.1)
  expect masonry.in_air().is_empty() and masonry.in_wall() == [piece_at(3000, 1000)]
}

test "what's taken down falls and crumbles, and the rest stays" {
  var masonry = Masonry()
  for level in 0..4 {
    masonry.throw(piece_at(0, F32(level) * 80), level, Vec2.zero())
  }

  masonry.step(1)
  masonry.take_down(3)
  expect masonry.in_wall().size == 3 and masonry.in_air().size == 1
  for _ in 0..100 { masonry.step(0.03) }
  expect masonry.in_wall().size == 3 and masonry.in_air().is_empty()
}
