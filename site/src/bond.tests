const footing = Span { from: 0, to: 2390 }

fn lengths(bond: Bond, level: Int) -> List<Int> {
  BondGrid(bond, footing).slots(level, Span { from: 0, to: 700 }).map(slot => slot.length())
}

expect lengths(:flemish, 0) == [240, 120, 240, 120]
expect lengths(:english, 0) == [240, 240, 240]
expect lengths(:english, 1).all(length => length == 120)
expect lengths(:monk, 0) == [240, 240, 120, 240]

test "no bond stacks its own joints" (bond: Bond, level: u8) {
  grid = BondGrid(bond, footing)
  for lower in grid.slots(level, footing) {
    expect grid.slots(Int(level) + 1, footing).all(upper => (upper.to - lower.to).abs() >= quarter)
  }
}

test "slots cover a span, wherever it is" (bond: Bond, level: u8, from: i16, length: u8) {
  span = Span { from, to: Int(from) + length }
  slots = BondGrid(bond, Span { from: 35, to: 5000 }).slots(level, span)
  expect slots[0].from <= span.from and span.to < slots[slots.size - 1].to
  for i in 1..slots.size { expect slots[i - 1].to == slots[i].from }
}

test "a footing that's 40 mm too long has that shared among its bricks" {
  long = Span { from: 0, to: 4830 }
  expect BondGrid(:stretcher, long).slots(0, long).map(it => it.length()) == List.filled(20, 242)
}
