fn run(level: Int, from: Int, to: Int) -> Block {
  span = Span { from, to }
  Block { level, span, is_run: true, underside: [span], full_height: [span] }
}

fn stack(blocks: [Block]) -> Balance {
  var balance = Balance()
  for block in blocks { expect balance.add(block) }
  balance
}

test "a run may have its center right over the edge of what it's on, and no further" {
  var balance = stack([run(0, 0, 1000)])
  (from, is_added) = each((900, true), (901, false), (-100, true), (-101, false))
  expect balance.add(run(1, from, from + 200)) == is_added
  expect balance.blocks.size == (if is_added { 3 } else { 2 })
}

test "a run that's steady itself can tip what's under it, by its length" {
  // The second run is 400 long, and has its center 50 inside the first one's end.
  var balance = stack([run(0, 0, 1000), run(1, 750, 1150)])
  (half, is_added) = each((100, true), (101, false))
  expect balance.add(run(2, 1100 - half, 1100 + half)) == is_added
}

test "a part gets no help from one that it doesn't touch" {
  var balance = stack([run(0, 0, 1000), run(1, 0, 600), run(1, 900, 1100)])
  expect not balance.add(run(2, 950, 1150))
  expect balance.add(run(2, 550, 1150))
}

test "a lintel ties its piers together, and what's on it rests on its back" {
  lintel = Block {
    level: 2,
    span: Span { from: 500, to: 1100 },
    is_run: false,
    underside: [Span { from: 500, to: 600 }, Span { from: 1000, to: 1100 }],
    ledges: [Ledge { level: 4, span: Span { from: 500, to: 1100 } }],
  }

  var balance = stack([run(0, 0, 1000), run(1, 0, 600), run(1, 900, 1100), lintel])
  expect not balance.add(run(4, 1001, 1201))
  expect balance.add(run(4, 950, 1150))
}
