import ./facades { Facade }
import ./sketch { Corner, levels, plot_width }

const blank = Facade.blank.sketch()

fn dragged(tool: Tool, sketch: Sketch, from: (Int, Int), to: (Int, Int)) -> Stroke {
  var stroke =
    Stroke.begin(tool, sketch, Point { x: from.0, y: from.1 }, 120.0) else panic("nothing to hold")
  stroke.move_to(Point { x: to.0, y: to.1 })
  stroke
}

fn with_door() -> Sketch { dragged(:round, blank, (3000, 2000), (2000, 70)).draft }

test "a box that reaches the ground makes a doorway" {
  expect with_door().openings
    == [Opening { kind: :round, center: 2500, half: 500, sill: 0, spring: 19 }]
}

test "a new opening replaces one in its way, but can't stick out of the wall" {
  expect dragged(:window, with_door(), (2900, 800), (3500, 1600)).draft.openings.map(it => it.kind)
    == [Kind.window]
  expect dragged(:window, with_door(), (4900, 800), (5500, 1600)).draft.openings.size == 2
  expect dragged(:window, blank, (100, 800), (900, 1600)).refusal == :outside
}

test "an opening can be moved, but not onto another" {
  two = dragged(:window, with_door(), (4900, 800), (5500, 1600)).draft
  moved = dragged(:move, two, (5200, 1000), (4700, 1250))
  expect moved.refusal is none
  expect moved.draft.openings[1]
    == Opening { kind: :window, center: 4700, half: 300, sill: 13, spring: 23 }
  expect dragged(:move, two, (5200, 1000), (3400, 1000)).refusal == :crowded
}

test "a corner that's held from beside it doesn't jump to the pointer" {
  expect dragged(:move, blank, (450, 3150), (1050, 3150)).draft.corners[1]
    == Corner { x: 965, level: 40 }
}

test "wherever a corner or an edge is held from, it moves by as far as the pointer does" (
  beside: (u8, u8),
  across: u8,
  courses: u8,
) {
  (x, y) = (Int(beside.0) % 161 - 80, Int(beside.1) % 161 - 80)
  (right, up) = (Int(across) * 2 - 255, Int(courses) % 21 - 10)

  // These are the top left corner, the left side and the top, each with the point that's held.
  (near, index, held) = each(
    ((365, 3200), 1, (365, 3200)),
    ((365, 1600), 1, (365, 1600 + y)),
    ((3000, 3200), 2, (3000 + x, 3200)),
  )

  from = (near.0 + x, near.1 + y)
  corners = dragged(:move, blank, from, (from.0 + right, from.1 + up * 80)).draft.corners
  is_plumb = (held.0 + right - 365).abs() < 60
  expect corners[index]
    == Corner { x: if is_plumb { 365 } else { held.0 + right }, level: (held.1 + 40) / 80 + up }
  expect corners[..index] + corners[index + 1..]
    == blank.corners.filter(it => Point.of(it) != Point { x: near.0, y: near.1 })
}

test "pulling an edge makes a corner, which can be erased" {
  gabled = dragged(:move, blank, (3000, 3250), (3300, 4050)).draft
  expect gabled.corners[2] == Corner { x: 3300, level: 50 }
  expect dragged(:erase, gabled, (3300, 3950), (3300, 3950)).draft == blank
  expect Stroke.begin(:move, blank, Point { x: 3000, y: 1000 }, 120.0) is none
}

test "the eraser rubs out a pattern, and spares an opening that it only passes over" {
  brushed = dragged(:brush, with_door(), (1000, 1000), (4000, 1000)).draft
  expect brushed != with_door()
  expect dragged(:erase, brushed, (1000, 1000), (4000, 1000)).draft == with_door()
  expect dragged(:erase, with_door(), (2500, 1000), (2500, 1000)).draft == blank
}

test "no strokes take the outline off the plot or its ends off the ground" (
  strokes: List<(Tool, List<(u8, u8)>)>,
) {
  var sketch = Facade.folly.sketch()
  for (tool, path) in strokes {
    points = path.map(((x, y)) => Point { x: Int(x) * 32 - 700, y: Int(y) * 22 - 700 })
    start = points.first() else continue
    var stroke = Stroke.begin(tool, sketch, start, 900.0) else continue
    for point in points { stroke.move_to(point) }
    if stroke.refusal is none { sketch = stroke.draft }

    expect 3 <= sketch.corners.size <= most_corners
    expect sketch.corners[0].level == 0 and sketch.corners[sketch.corners.size - 1].level == 0
    expect sketch.corners.all(it => 0 <= it.x <= plot_width and 0 <= it.level <= levels)
    expect sketch.openings.all(it => it.sill >= 0 and it.top() <= levels)
  }
}
