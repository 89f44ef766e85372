// Surveys finished walls against the drawing itself: its edges, circles and brushed cells. Nothing
// here uses the program's slices, or its sums on spans.
import random
import ./facades { Facade }
import ./job { Job }
import ./marks
import ./opening { Opening }
import ./progress { Laid }
import ./samples
import ./sketch { Sketch }

// `courses` has the bricks that were laid at each level, and `closed` the heads, each with the
// number of courses that had been begun by then.
data Built { job: Job, courses: List<List<Laid>> = [], closed: List<(Opening, Int)> = [] }

fn build(drawn: Sketch) -> Built {
  var built = Built { job: Job(drawn) }
  while built.job.step() is some(deed) {
    match deed {
      :planned_course => built.courses.push([])
      :laid_brick(laid) => built.courses[laid.level].push(laid)
      :laid_stone(opening, number, count) if number == count - 1 =>
        built.closed.push((opening, built.courses.size))
      else => {}
    }
  }

  built
}

// Counts the edges that are over the middle of the millimeter at `x`.
fn is_in_outline(drawn: Sketch, x: Int, y: Int) -> Bool {
  var edges_above = 0
  for i in 1..drawn.corners.size {
    (a, b) = (drawn.corners[i - 1], drawn.corners[i])
    if (a.x <= x) == (b.x <= x) { continue }
    along = (F64(x - a.x) + 0.5) / F64(b.x - a.x)
    if (F64(a.level) + along * F64(b.level - a.level)) * 80.0 > F64(y) { edges_above += 1 }
  }

  edges_above % 2 == 1
}

type Part = hole | head | wall

// The head includes the joint round it. A segmental arch ends on a slope, along its radius.
fn part_at(opening: Opening, x: Int, y: Int) -> Part {
  (across, up) = ((x - opening.center).abs(), y - opening.spring * 80)
  if opening.kind != :bullseye and up < 0 {
    return if y >= opening.sill * 80 and across < opening.half { :hole } else { :wall }
  }

  if opening.kind == :window {
    return if up < 160 and across < opening.half + 120 { :head } else { :wall }
  }

  half = F64(opening.half)
  (radius, back, drop) = match opening.kind {
    :segmental => (half * 1.45, 0.0, half * 1.05)
    :pointed => (half * 1.6, half * 0.6, 0.0)
    else => (half, 0.0, 0.0)
  }

  if F64(across - 10) * drop > half * (F64(up) + drop) and drop > 0.0 { return :wall }
  ring = if opening.half >= 400 { 240.0 } else { 120.0 }
  distance = (F64(across) + back).hypot(F64(up) + drop)
  if distance < radius { :hole } else if distance < radius + ring { :head } else { :wall }
}

// The program rounds to whole millimeters, so near an edge either answer will do.
const nearby = [(-2, 0), (2, 0), (0, -2), (0, 2), (0, 0)]

fn is_near_edge(drawn: Sketch, x: Int, y: Int) -> Bool {
  for i in 1..drawn.corners.size {
    (a, b) = (drawn.corners[i - 1], drawn.corners[i])
    along = F64(y - a.level * 80) / F64((b.level - a.level) * 80)
    if 0.0 <= along <= 1.0 and (F64(a.x - x) + along * F64(b.x - a.x)).abs() <= 2.0 { return true }
  }

  false
}

fn is_surely_wall(drawn: Sketch, x: Int, y: Int) -> Bool {
  is_in_outline(drawn, x, y)
    and not is_near_edge(drawn, x, y)
    and drawn.openings.all(it => not may_be(it, :hole, x, y) and not may_be(it, :head, x, y))
}

// A scrap that's under 30 mm long may be left out.
fn is_more_than_a_scrap(drawn: Sketch, middle: Int, y: Int) -> Bool {
  for x in middle - 15..middle + 15 {
    if not is_surely_wall(drawn, x, y) { return false }
  }

  true
}

fn may_be_inside(drawn: Sketch, x: Int, y: Int) -> Bool {
  is_in_outline(drawn, x, y) or is_near_edge(drawn, x, y)
}

fn may_be(opening: Opening, part: Part, x: Int, y: Int) -> Bool {
  nearby.any(((right, up)) => part_at(opening, x + right, y + up) == part)
}

// A course is measured 10 mm inside its bottom and its top.
fn heights_in(level: Int) -> List<Int> { [level * 80 + 10, level * 80 + 70] }

// Whether `x` is in a brick or in the joint beside one.
fn is_bricked(course: [Laid], x: Int, margin: Int) -> Bool {
  course.any(it => it.brick.from - margin <= x < it.brick.from + it.brick.length + margin)
}

fn Built.expect_as_drawn(self) {
  drawn = @job.sketch
  hatching = marks.flags(@job).filter(it => it.kind == :unsupported)
  for level in 0..(drawn.corners.map(it => it.level).max() else 0) {
    course = @courses[level]
    here = hatching.filter(it => it.at.y == F32(level * 80 + 40))
    for x in level % 17..6720 by 17 {
      is_hatched = here.any(it => (F32(x) + 0.5 - it.at.x).abs() < it.half.x)

      if not is_bricked(course, x, 7) and not is_hatched {
        for y in heights_in(level) { expect not is_more_than_a_scrap(drawn, x, y) }
      }

      if is_bricked(course, x, 0) {
        expect heights_in(level).any(y => may_be_inside(drawn, x, y))
        expect drawn.openings.all(it => heights_in(level).any(y => may_be(it, :wall, x, y)))
      }
    }

    // A brick that isn't trimmed has all four corners in the wall.
    for laid in course.filter(it => not it.brick.is_shaped) {
      for y in heights_in(level) {
        for x in [laid.brick.from, laid.brick.from + laid.brick.length - 1] {
          expect may_be_inside(drawn, x, y) and drawn.openings.all(it => may_be(it, :wall, x, y))
        }
      }
    }
  }
}

// A brick that has been trimmed away there is no support.
fn Built.expect_supported(self) {
  for level in 1..@courses.size {
    for laid in @courses[level] {
      (x, y) = (laid.brick.from + laid.brick.length / 2, level * 80 - 10)
      on_brick = is_bricked(@courses[level - 1], x, 7) and may_be_inside(@job.sketch, x, y)
      on_head =
        @closed.any(((opening, by_level)) => by_level <= level and may_be(opening, :head, x, y))
      expect on_brick or on_head
    }
  }
}

fn Built.expect_sound(self) {
  @expect_as_drawn()
  @expect_supported()
}

test "any sketch is built as it was drawn, and by the rules" (seed: Int) {
  set_time_limit(4m)
  var rng = random.new(seed)
  build(samples.any_sketch(edit rng, [12, 24, 52][rng.below(3)])).expect_sound()
}

test "so is each facade, at the least and the greatest offset" {
  set_time_limit(4m)
  facade = each(Facade.chapel, Facade.arcade, Facade.merchant, Facade.folly, Facade.blank)
  build(Sketch { ..facade.sketch(), offset: each(20, 100) }).expect_sound()
}
