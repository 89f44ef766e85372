import ./helpers { corners_at }

fn line_through(points: [(Int, Int)]) -> List<Point> { points.map(((x, y)) => Point { x, y }) }

test "a shaky gable becomes five corners, whichever way it's drawn" {
  line = line_through([
    (1000, 900), (1030, 2000), (2010, 2530), (3000, 3030), (4000, 2480), (4960, 2000), (5000, 700),
  ])
  wanted = [(1000, 0), (1000, 25), (3000, 38), (4960, 25), (4960, 0)]
  expect from_line(line) == corners_at(wanted)
  expect from_line(line.reversed()) == from_line(line)
}

expect from_line([]) is none
expect from_line(line_through([(1000, 900), (1200, 2000)])) is none
expect from_line(line_through([(1000, -90), (5000, 10)])) is none
