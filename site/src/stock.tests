test "the shortest offcut that will do is used before a new brick" {
  var stock = Stock()
  expect stock.cut(160) == :new_brick
  expect stock.cut(80) == :new_brick
  expect stock.offcuts == [67, 147]

  expect stock.cut(60) == :offcut
  expect (stock.offcuts, stock.scraps, stock.drawn) == ([147], [4], 2)

  expect stock.cut(148) == :new_brick
  expect stock.cut(147) == :offcut
  expect stock.offcuts == [79]
  expect (stock.drawn, stock.cuts, stock.reuses, stock.waste()) == (3, 5, 2, 16)
}

test "a whole brick leaves the offcuts alone" {
  var stock = Stock()
  _ = stock.cut(50)
  stock.take_whole()
  expect (stock.drawn, stock.in_wall, stock.offcuts) == (2, 280, [177])
}

test "the bench agrees with a plain list that's kept in order of length" (lengths: List<Length>) {
  var stock = Stock(), bench = List<Int>(), opened = 0, wasted = 0
  for length in lengths {
    fitting = bench.find_where(offcut => offcut >= length)
    expect stock.cut(length) == (if fitting is none { Source.new_brick } else { Source.offcut })

    if fitting is none { opened += 1 }
    spare = (if fitting is some(at) { bench.remove(at) } else { 230 }) - length
    if spare >= 53 { bench.push(spare - 3) }
    wasted += if spare >= 53 { 3 } else { spare }
    bench.sort()
    expect (stock.offcuts.sorted(), stock.drawn, stock.waste()) == (bench, opened, wasted)
  }
}

test "an offcut of 50 mm is kept, and one of 49 is scrapped" {
  var stock = Stock()
  _ = stock.cut(177)
  _ = stock.cut(178)
  expect (stock.offcuts, stock.scraps) == ([50], [49])
}
