import random
import ./brick { gauge }
import ./facades { Facade }
import ./faces { is_true_to }
import ./helpers { blank, corners_at, fitted, sides_of }
import ./opening { Kind, Opening }
import ./pattern { Pattern }
import ./sketch { Corner, levels, most_corners, plot_width }

// Presses at the first place of a path, moves through the others, and lifts.
fn stroked(tool: Tool, sketch: Sketch, path: [(Int, Int)], has_brick_sizes: Bool = false) -> Draft {
  points = path.map(((x, y)) => Point { x, y })
  var stroke = Stroke.begin(tool, sketch, points[0], 120.0, has_brick_sizes: has_brick_sizes)
    else panic("nothing to hold")
  for point in points[1..] { stroke.move_to(point) }
  stroke.finish()
  stroke.draft
}

fn with_door() -> Sketch { stroked(:round, blank, [(3000, 2000), (2000, 70)]).sketch }

test "a box that reaches the ground makes a doorway" {
  expect with_door().openings
    == [Opening { kind: :round, center: 2500, half: 500, sill: 0, spring: 19 }]
}

test "a new opening replaces one in its way, but can't stick out of the wall" {
  expect stroked(:window, with_door(), [(2900, 800), (3500, 1600)]).sketch.openings
      .map(it => it.kind)
    == [Kind.window]
  expect stroked(:window, with_door(), [(4900, 800), (5500, 1600)]).sketch.openings.size == 2
  expect stroked(:window, blank, [(100, 800), (900, 1600)]).refusal == :outside
}

test "an opening's stroke is refused if both ends are in the yard, and is a doorway if one is" (
  seed: Int,
) {
  var rng = random.new(seed)
  var sketch = Facade.all[rng.below(5)].sketch()
  has_brick_sizes = rng.below(2) == 0
  if has_brick_sizes { sketch = fitted(sketch) }

  // The places are close to each other and to the ground as often as not.
  (x, spread) = (rng.below(plot_width), [2, 100, 3000][rng.below(3)])
  path = List.filled_by(1 + rng.below(4), _ => {
    (x + rng.below(spread), rng.below(2 * spread) - spread)
  })

  ends_in_yard = [path[0], path[path.size - 1]].count(((_, y)) => y < 0)
  for tool in Tool.all.filter(it => it.kind is not none) {
    draft = stroked(tool, sketch, path, has_brick_sizes: has_brick_sizes)
    if ends_in_yard == 2 {
      expect draft.refusal == :outside and draft.sketch.openings == sketch.openings
      continue
    }

    var others = copy draft.sketch
    drawn = others.openings.pop() else panic("nothing was drawn")
    expect drawn.kind == tool.kind and draft.refusal == others.refusal(drawn)
    if ends_in_yard == 1 and tool != :bullseye { expect drawn.sill == 0 }
  }
}

test "an opening can be moved, but not onto another" {
  two = stroked(:window, with_door(), [(4900, 800), (5500, 1600)]).sketch
  moved = stroked(:move, two, [(5200, 1000), (4700, 1250)])
  expect moved.refusal is none
  expect moved.sketch.openings[1]
    == Opening { kind: :window, center: 4700, half: 300, sill: 13, spring: 23 }
  expect stroked(:move, two, [(5200, 1000), (3400, 1000)]).refusal == :crowded
}

test "a corner that's held from beside it doesn't jump to the pointer" {
  expect stroked(:move, blank, [(450, 3150), (1050, 3150)]).sketch.corners[1]
    == Corner { x: 965, level: 40 }
}

test "wherever a corner or an edge is held from, it moves by as far as the pointer does" (
  beside: (u8, u8),
  across: u8,
  courses: u8,
) {
  (x, y) = (Int(beside.0) % 161 - 80, Int(beside.1) % 161 - 80)
  (right, up) = (Int(across) * 2 - 255, Int(courses) % 21 - 10)

  // These are the top left corner, the left side and the top, each with the point that's held.
  (near, index, held) = each(
    ((365, 3200), 1, (365, 3200)),
    ((365, 1600), 1, (365, 1600 + y)),
    ((3000, 3200), 2, (3000 + x, 3200)),
  )

  from = (near.0 + x, near.1 + y)
  corners = stroked(:move, blank, [from, (from.0 + right, from.1 + up * 80)]).sketch.corners
  is_plumb = (held.0 + right - 365).abs() < 60
  expect corners[index]
    == Corner { x: if is_plumb { 365 } else { held.0 + right }, level: (held.1 + 40) / 80 + up }
  expect corners[..index] + corners[index + 1..]
    == blank.corners.filter(it => Point.of(it) != Point { x: near.0, y: near.1 })
}

// A skyline from 2,000 to 5,000 across. Before it rises, each end may wander off along the ground
// or under it, and come back.
fn line_from_the_yard(edit rng: random.Rng) -> List<(Int, Int)> {
  ends = [2000, 5000].map(x => {
    var path: List<(Int, Int)> = [(x, 0)]
    for _ in 0..rng.below(3) { path.extend([(x + rng.below(801) - 400, 0), (x, 0)]) }
    path.map(((across, _)) => (across, -rng.below(2) * rng.below(900))) + [(x, 2400)]
  })

  line = ends[0] + ends[1].reversed()
  if rng.below(2) == 0 { line } else { line.reversed() }
}

test "a line that begins or ends in the yard makes the outline that it would on the ground" (
  seed: Int,
) {
  var rng = random.new(seed)
  line = line_from_the_yard(edit rng).map(((x, y)) => Point { x, y })
  expect outline.from_line(line) == corners_at([(2000, 0), (2000, 30), (5000, 30), (5000, 0)])
}

test "either side of the wall follows its foot, whatever other corners are on the ground" (
  seed: Int,
) {
  var rng = random.new(seed)

  // Move can leave corners like these, and so can Erase and Brick sizes.
  ends = [2000, 5000].map(x => List.filled_by(rng.below(4), _ => (x + (rng.below(3) - 1) * 200, 0)))
  wall = [(2000, 0), (2000, 30), (5000, 30), (5000, 0)]
  sketch = Sketch { corners: corners_at(ends[0] + wall[..] + ends[1]) }
  (foot, to, bottom) = each((2000, 2600, (2590, 5000)), (5000, 4400, (2000, 4410)))
  beside = rng.below(101) - 50
  moved = stroked(:move, sketch, [(foot + beside, 0), (to + beside, 0)]).sketch
  expect moved.wall_along(0, 40).map(it => (it.from, it.to)) == [bottom]
}

test "pulling an edge makes a corner, which can be erased" {
  gabled = stroked(:move, blank, [(3000, 3250), (3300, 4050)]).sketch
  expect gabled.corners[2] == Corner { x: 3300, level: 50 }
  expect stroked(:erase, gabled, [(3300, 3950)]).sketch == blank
  expect Stroke.begin(:move, blank, Point { x: 3000, y: 1000 }, 120.0) is none
}

test "the eraser rubs out a pattern, and spares an opening that it only passes over" {
  brushed = stroked(:brush, with_door(), [(1000, 1000), (4000, 1000)]).sketch
  expect brushed != with_door()
  expect stroked(:erase, brushed, [(1000, 1000), (4000, 1000)]).sketch == with_door()
  expect stroked(:erase, with_door(), [(2500, 1000)]).sketch == blank
}

test "a tap with Erase dabs out the pattern where there's no opening, and no corner to spare" {
  at = each((3000, 1000), (365, 40))
  brushed = stroked(:brush, blank, [at, at]).sketch
  expect brushed != blank and stroked(:erase, brushed, [at]).sketch == blank
}

test "a rub clears its whole path from the press and nothing else, wherever it begins" (seed: Int) {
  var rng = random.new(seed)
  sketch = Sketch { ..Facade.all[rng.below(5)].sketch(), pattern: Pattern.of((_, _) => true) }
  middles = sketch.openings.map(it => Point { x: it.center, y: it.spring * gauge })
  places = sketch.corners.map(Point.of) + middles
  path = List.filled_by(2 + rng.below(3), _ => {
    places[rng.below(places.size)].plus(Point { x: rng.below(601) - 300, y: rng.below(601) - 300 })
  })

  var stroke = Stroke.begin(:erase, sketch, path[0], 470.0) else panic("nothing to hold")
  var wanted = copy sketch
  for i in 1..path.size {
    stroke.move_to(path[i])
    wanted.pattern.sweep(path[i - 1], path[i], 170.0, false)
  }

  stroke.finish()
  expect stroke.draft.sketch.corners == sketch.corners
    and stroke.draft.sketch.openings == sketch.openings
  expect stroke.draft.sketch == wanted and stroke.draft.refusal is none
}

test "no strokes take the outline off the plot or its ends off the ground" (
  strokes: List<(Tool, List<(u8, u8)>)>,
) {
  var sketch = Facade.folly.sketch()
  for (tool, path) in strokes {
    points = path.map(((x, y)) => Point { x: Int(x) * 32 - 700, y: Int(y) * 22 - 700 })
    start = points.first() else continue
    var stroke = Stroke.begin(tool, sketch, start, 900.0) else continue
    is_tap = tool == :erase and points.size % 3 > 0
    if not is_tap {
      for point in points { stroke.move_to(point) }
    }

    stroke.finish()
    if stroke.draft.refusal is none { sketch = stroke.draft.sketch }

    expect 3 <= sketch.corners.size <= most_corners
    expect sketch.corners[0].level == 0 and sketch.corners[sketch.corners.size - 1].level == 0
    expect sketch.corners.all(it => 0 <= it.x <= plot_width and 0 <= it.level <= levels)
    expect sketch.openings.all(it => it.sill >= 0 and it.top() <= levels)
  }
}

fn sized(tool: Tool, sketch: Sketch, path: [(Int, Int)]) -> Draft {
  stroked(tool, sketch, path, has_brick_sizes: true)
}

fn with_true_window() -> Sketch { sized(:window, blank, [(1000, 800), (1900, 1760)]).sketch }

test "in brick sizes, a new opening gets the nearest true sides, from 370 to 2,530 mm apart" {
  expect sides_of(sized(:window, blank, [(1000, 800), (1900, 1760)]).sketch) == [(955, 1925)]
  expect sides_of(sized(:round, blank, [(2760, 0), (3960, 2080)]).sketch) == [(2755, 3965)]
  expect sides_of(sized(:window, blank, [(1200, 800), (1300, 1760)]).sketch) == [(1075, 1445)]
  expect sides_of(sized(:window, blank, [(1000, 800), (5000, 1760)]).sketch) == [(1675, 4205)]
  expect sized(:bullseye, blank, [(1000, 800), (1900, 1760)]).sketch
    == stroked(:bullseye, blank, [(1000, 800), (1900, 1760)]).sketch
}

test "in brick sizes, it's the true opening that's refused or put in place of others" {
  expect stroked(:window, blank, [(545, 800), (1300, 1760)]).refusal is none
  expect sized(:window, blank, [(530, 800), (1300, 1760)]).refusal == :outside

  // From 2,155 its lintel would crowd the first window's, and from 2,275 it doesn't.
  expect sides_of(sized(:window, with_true_window(), [(2200, 800), (3000, 1760)]).sketch)
    == [(2155, 3005)]
  expect sides_of(sized(:window, with_true_window(), [(2220, 800), (3000, 1760)]).sketch)
    == [(955, 1925), (2275, 3005)]
}

test "in brick sizes, a moved opening keeps its width and goes to the nearest true place" {
  (across, left) = each((200, 1195), (59, 955), (60, 955), (61, 1075), (-60, 835), (-59, 955))
  expect sides_of(sized(:move, with_true_window(), [(1400, 1000), (1400 + across, 1000)]).sketch)
    == [(left, left + 970)]
}

test "in brick sizes, a foot goes from mark to mark, and the marks stay put" {
  moved = sized(:move, with_true_window(), [(365, 0), (565, 0)])
  expect moved.sketch.corners == corners_at([(605, 0), (365, 40), (6355, 40), (6355, 0)])
  expect moved.refusal is none and sides_of(moved.sketch) == [(955, 1925)]

  // The window is stranded, and stays.
  stranded = sized(:move, with_true_window(), [(365, 0), (1500, 0)])
  expect stranded.refusal is none and sides_of(stranded.sketch) == [(955, 1925)]
}

test "in brick sizes, an edge is true while it's plumb, and goes back if the pointer moves on" {
  gable = Sketch {
    ..blank,
    corners: corners_at([(365, 0), (365, 20), (3000, 40), (6355, 20), (6355, 0)]),
  }

  plumb = sized(:move, gable, [(365, 1600), (2980, 1600)]).sketch
  expect plumb.corners[1..3] == corners_at([(3005, 20), (3005, 40)])
  passed = sized(:move, gable, [(365, 1600), (2980, 1600), (2500, 1600)]).sketch
  expect passed.corners[1..3] == corners_at([(2500, 20), (3000, 40)])
}

test "in brick sizes, erasing a corner makes true the plumb edge that it leaves" {
  tower = [(1000, 20), (700, 25), (1000, 30)]
  drawn = Sketch { ..blank, corners: corners_at([(365, 0)] + tower[..] + [(6355, 0)]) }
  expect sized(:erase, drawn, [(700, 2000)]).sketch.corners
    == corners_at([(365, 0), (965, 20), (965, 30), (6355, 0)])
}

test "in brick sizes, a new outline is set out from the old marks" {
  drawn = sized(:outline, with_true_window(), [(700, 100), (700, 2400), (5000, 2400), (5000, 100)])
  expect drawn.sketch.corners == corners_at([(725, 0), (725, 30), (5035, 30), (5035, 0)])
  expect drawn.refusal is none and sides_of(drawn.sketch) == [(955, 1925)]
}

test "in brick sizes, a stroke is refused for just as long as it can't be made true" {
  spike = [(965, 20), (965, 30), (1040, 30), (1300, 20)]
  drawn = Sketch { ..blank, corners: corners_at([(365, 0), (365, 20)] + spike[..] + [(6355, 0)]) }

  // This leaves a plumb edge that's crossed by the slope, with brickwork on both sides.
  path = [(1300, 1600), (700, 1600)]
  expect sized(:move, drawn, path).refusal == :no_room
  expect sized(:move, drawn, path[..] + [(1400, 1600)]).refusal is none
}

test "in brick sizes, every face is true after any strokes, to the same marks" (seed: Int) {
  set_time_limit(2m)
  var rng = random.new(seed)
  var sketch = fitted(Facade.all[rng.below(5)].sketch())
  mark = sketch.corners[0].x
  for _ in 0..12 {
    // Most places are near a corner, so that edges come plumb and cross.
    points = List.filled_by(2 + rng.below(4), _ => {
      near = Point.of(sketch.corners[rng.below(sketch.corners.size)])
      spread = [100, 100, 900, 5000][rng.below(4)]
      near.plus(Point { x: rng.below(spread) - spread / 2, y: rng.below(spread) - spread / 2 })
    })

    tool = [Tool.move, Tool.erase, Tool.all[rng.below(10)]][rng.below(3)]
    var stroke = Stroke.begin(tool, sketch, points[0], 200.0, has_brick_sizes: true) else continue
    is_tap = tool == :erase and rng.below(4) > 0
    for point in points {
      if not is_tap { stroke.move_to(point) }
      expect stroke.draft.refusal is not none or is_true_to(stroke.draft.sketch, mark)
    }

    stroke.finish()
    if stroke.draft.refusal is none { sketch = stroke.draft.sketch }
    expect is_true_to(sketch, mark)
    expect sketch.corners.all(it => 0 <= it.x <= plot_width)
      and sketch.corners[0].x < sketch.corners[sketch.corners.size - 1].x
    expect sketch.openings.all(it => it.kind == :bullseye or 370 <= 2 * it.half <= 2530)
  }
}
