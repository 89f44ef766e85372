test "a run grows by a joint and a brick at a time" {
  var run = Run(Brick { from: 100, length: 230 })
  run.extend(12, 110)
  run.extend(8, 170)
  expect run.span == Span { from: 100, to: 630 }
  expect run.joints == [Span { from: 330, to: 342 }, Span { from: 452, to: 460 }]
  expect run.bricks.map(it => it.is_cut()) == [false, false, true]
}
