import ./bond { Bond }
import ./facades { Facade }
import ./helpers { finished }
import ./sketch { Sketch }

test "each offcut and each scrap is in the yard, at its own length" (cuts: List<u8>) {
  var red = Stock()
  for length in cuts { _ = red.cut(Int(length) % stretcher + 1) }

  on_bench = offcuts(red, Stock()).filter(it => it.half.y == half_height)
  expect on_bench.map(it => it.half.x * 2) == red.offcuts.map(length => F32(length))
  expect on_bench.all(it => (it.at.x - bench).abs() + it.half.x <= bench_length / 2)
  expect scraps(red, Stock()).size == red.scraps.size
}

test "a trimming goes on the heap, even if it's long enough for the bench" {
  var red = Stock()
  _ = red.cut(230, trimming: 115)
  expect scraps(red, Stock()).map(it => it.half.x * 2) == [115]
  expect offcuts(red, Stock()) == offcuts(Stock(), Stock())
}

// However a scrap is turned, it's clear of the bench's plank, and inside a phone's picture.
fn expect_heap_in_its_place(red: Stock, dark: Stock) {
  plank = offcuts(red, dark)[0]
  for scrap in scraps(red, dark) {
    expect plank.at.x + plank.half.x < scrap.at.x - scrap.half.length()
    expect scrap.at.x + scrap.half.length() < 6900
  }
}

test "the Folly's heap is off the bench" {
  building = finished(Sketch { ..Facade.folly.sketch(), bond: each(Bond.monk, Bond.header) })
  expect_heap_in_its_place(building.now.red, building.now.dark)
}

test "so is a heap of any size" {
  var red = Stock()
  for _ in 0..1000 { _ = red.cut(230, trimming: 229) }
  expect_heap_in_its_place(red, Stock())
}
