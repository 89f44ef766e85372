test "however strongly a cut is marked, its middle is its clay's color, and its rim the mark's" (
  clay: Clay,
  number: u16,
  strength: u8,
  depth: u8,
) {
  (source, mark) = each((Source.new_brick, new_cut), (Source.offcut, reused_cut))
  plain = Surface { color: fired(clay, number), height: 0, cover: 1 }

  // The shortest closer is 50 mm long, so this leaves it a middle of 14.
  middle = picked_out(plain, source, -F32(18 + depth % 18), F32(strength) / 255)
  expect middle.color == plain.color and middle.glow == 0

  rim = picked_out(plain, source, -F32(depth % 6), 1).color
  expect (rim.r - mark.r).abs() + (rim.g - mark.g).abs() + (rim.b - mark.b).abs() < 0.001
}
