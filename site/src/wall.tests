import ./opening { Kind, Opening }

fn run_of(from: Int, lengths: [Int]) -> Run {
  var run = Run(Brick { from, length: lengths[0] })
  for length in lengths[1..] { run.extend(10, length) }
  run
}

const everywhere = Span { from: 0, to: 2000 }

fn Wall.lay_course(
  edit self,
  runs: [Run],
  full_height: Span = everywhere,
  underside: Span = everywhere,
) {
  while @lay_brick() is not none {}
  if @unlaid.is_empty() { @begin_course(runs, [underside], [full_height]) }
  while @lay_brick() is not none {}
}

fn Wall.try_head(edit self, opening: Opening) -> Bool {
  @unlaid.is_empty() and @begin_head(Head(opening))
}

test "a joint is flagged when it's nearer than the offset to one below" {
  var wall = Wall(30)
  wall.lay_course([run_of(0, [230, 230, 230])])
  wall.lay_course([run_of(0, [190, 230, 110, 150])])
  expect wall.courses[1].stacked.is_empty()
  wall.lay_course([run_of(0, [229, 110, 130, 211])])
  expect wall.courses[2].stacked == [Span { from: 229, to: 239 }]
}

test "a gap between two runs is a joint if it's no wider than one" {
  (width, flags) = each((1, 1), (13, 1), (14, 0))
  var wall = Wall(30)
  wall.lay_course([run_of(0, [230, 230])])
  wall.lay_course([run_of(0, [230]), run_of(230 + width, [200])])
  wall.lay_course([run_of(0, [230, 200])])
  expect wall.courses.map(course => course.stacked.size) == [0, flags, flags]
}

test "a run is left out if the middle of a brick would be over nothing" {
  var wall = Wall(30)
  wall.lay_course([run_of(0, [230]), run_of(1000, [230])])
  wall.lay_course([run_of(115, [230]), run_of(1116, [230])])
  expect wall.courses[1].runs == [run_of(115, [230])]
}

test "a brick carries nothing where its top is trimmed away" {
  (untrimmed_to, runs) = each((115, 1), (114, 0))
  var wall = Wall(30)
  wall.lay_course([run_of(0, [230])], Span { from: 0, to: untrimmed_to })
  wall.lay_course([run_of(0, [230])])
  expect wall.courses[1].runs.size == runs
}

test "a run is left out if a brick's underside is trimmed away at its middle" {
  (untrimmed_to, runs) = each((115, 1), (114, 0))
  var wall = Wall(30)
  wall.lay_course([run_of(0, [230])], underside: Span { from: 0, to: untrimmed_to })
  expect wall.courses[0].runs.size == runs
}

// Two piers, two courses high, with a doorway between them.
fn piers() -> Wall {
  var wall = Wall(30)
  for _ in 0..2 { wall.lay_course([run_of(0, [230]), run_of(630, [230])]) }
  wall
}

const doorway = Opening { kind: :round, center: 430, half: 200, sill: 0, spring: 2 }

test "an arch needs both of its piers" {
  var wall = piers()
  expect not wall.try_head(Opening { ..doorway, center: 200 })
  expect not wall.try_head(Opening { ..doorway, spring: 3 })
  expect wall.try_head(doorway)
}

test "an arch keeps its form, and carries nothing, until its keystone is in" {
  var wall = piers()
  expect wall.try_head(doorway)
  for _ in 0..wall.heads[0].stones {
    wall.strike_form(0)
    expect wall.heads[0].has_form and not wall.carries(6, 430)
    wall.lay_stone(0)
  }

  wall.strike_form(0)
  expect not wall.heads[0].has_form and wall.carries(6, 430)
}

test "the joint at a lintel's end is flagged over another, and so is one over it" {
  var wall = piers()
  wall.lay_course([run_of(0, [110, 110]), run_of(630, [160, 60])])
  expect wall.try_head(Opening { ..doorway, kind: :window, spring: 3 })
  wall.lay_stone(0)
  for _ in 0..2 { wall.lay_course([run_of(0, [110]), run_of(750, [110])]) }
  wall.lay_course([run_of(0, [200, 230, 200, 100, 90])])

  // The lintel's joints are from 110 to 120, and from 740 to 750.
  expect wall.courses[3..].map(course => course.stacked.map(it => it.from)) == [[110], [], [760]]
}
