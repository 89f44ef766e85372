test "the shortest offcut that will do is used before a new brick" {
  var stock = Stock()
  expect stock.cut(160) == :new_brick
  expect stock.cut(80) == :new_brick
  expect stock.offcuts == [67, 147]

  expect stock.cut(60) == :offcut
  expect (stock.offcuts, stock.scraps, stock.drawn) == ([147], [4], 2)

  expect stock.cut(148) == :new_brick
  expect stock.cut(147) == :offcut
  expect stock.offcuts == [79]
  expect (stock.drawn, stock.cuts, stock.reuses, stock.waste()) == (3, 5, 2, 16)
}

test "a whole brick leaves the offcuts alone" {
  var stock = Stock()
  _ = stock.cut(50)
  stock.take_whole()
  expect (stock.drawn, stock.in_wall, stock.offcuts) == (2, 280, [177])
}
