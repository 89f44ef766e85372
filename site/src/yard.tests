test "each offcut and each scrap is in the yard, at its own length" (cuts: List<u8>) {
  var red = Stock()
  for length in cuts { _ = red.cut(Int(length) % stretcher + 1) }

  on_bench = offcuts(red, Stock()).filter(it => it.half.y == half_height)
  expect on_bench.map(it => it.half.x * 2) == red.offcuts.map(length => F32(length))
  expect on_bench.all(it => (it.at.x - bench).abs() + it.half.x <= bench_length / 2)
  expect scraps(red, Stock()).size == red.scraps.size
}

test "a trimming goes on the heap, even if it's long enough for the bench" {
  var red = Stock()
  _ = red.cut(230, trimming: 115)
  expect scraps(red, Stock()).map(it => it.half.x * 2) == [115]
  expect offcuts(red, Stock()) == offcuts(Stock(), Stock())
}
