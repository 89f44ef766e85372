// Surveys finished walls against the drawing itself: its edges, circles and brushed cells. Nothing
// here uses the program's slices, or its sums on spans, except that the weighing merges spans, and
// takes the tops and the undersides of courses and heads as the wall records them.
import random
import ./centering
import ./facades { Facade }
import ./head { Head }
import ./job { Job }
import ./marks
import ./opening { Opening }
import ./pattern { Clay }
import ./progress { Laid }
import ./samples
import ./sizes
import ./sketch { Sketch }
import ./span { Span }
import ./stock { Source }
import ./tally { Tally }

// `courses` has the bricks that were laid at each level, and `closed` the heads, each with the
// number of courses that had been begun by then. `trimmed` has each cut brick, with how much of its
// length the stock didn't count as in the wall.
data Built {
  job: Job,
  courses: List<List<Laid>> = [],
  closed: List<(Opening, Int)> = [],
  trimmed: List<(Laid, Int)> = [],
}

fn build(drawn: Sketch) -> Built {
  var built = Built { job: Job(drawn) }, in_wall = 0
  while built.job.step() is some(deed) {
    match deed {
      :planned_course => built.courses.push([])
      :laid_brick(laid) => {
        built.courses[laid.level].push(laid)
        added = built.job.now.red.in_wall + built.job.now.dark.in_wall - in_wall
        if laid.source != :whole { built.trimmed.push((laid, laid.brick.length - added)) }
        in_wall += added
      }
      :laid_stone(opening, number, count) if number == count - 1 =>
        built.closed.push((opening, built.courses.size))
      else => {}
    }
  }

  built
}

// Counts the edges that are over the middle of the millimeter at `x`.
fn is_in_outline(drawn: Sketch, x: Int, y: Int) -> Bool {
  var edges_above = 0
  for i in 1..drawn.corners.size {
    (a, b) = (drawn.corners[i - 1], drawn.corners[i])
    if (a.x <= x) == (b.x <= x) { continue }
    along = (F64(x - a.x) + 0.5) / F64(b.x - a.x)
    if (F64(a.level) + along * F64(b.level - a.level)) * 80.0 > F64(y) { edges_above += 1 }
  }

  edges_above % 2 == 1
}

type Part = hole | head | wall

// The head includes the joint round it. A segmental arch ends on a slope, along its radius.
fn part_at(opening: Opening, x: Int, y: Int) -> Part {
  (across, up) = ((x - opening.center).abs(), y - opening.spring * 80)
  if opening.kind != :bullseye and up < 0 {
    return if y >= opening.sill * 80 and across < opening.half { :hole } else { :wall }
  }

  if opening.kind == :window {
    return if up < 160 and across < opening.half + 120 { :head } else { :wall }
  }

  half = F64(opening.half)
  (radius, back, drop) = match opening.kind {
    :segmental => (half * 1.45, 0.0, half * 1.05)
    :pointed => (half * 1.6, half * 0.6, 0.0)
    else => (half, 0.0, 0.0)
  }

  if F64(across - 10) * drop > half * (F64(up) + drop) and drop > 0.0 { return :wall }
  ring = if opening.half >= 400 { 240.0 } else { 120.0 }
  distance = (F64(across) + back).hypot(F64(up) + drop)
  if distance < radius { :hole } else if distance < radius + ring { :head } else { :wall }
}

// The program rounds to whole millimeters, so near an edge either answer will do.
const nearby = [(-2, 0), (2, 0), (0, -2), (0, 2), (0, 0)]

fn is_near_edge(drawn: Sketch, x: Int, y: Int) -> Bool {
  for i in 1..drawn.corners.size {
    (a, b) = (drawn.corners[i - 1], drawn.corners[i])
    along = F64(y - a.level * 80) / F64((b.level - a.level) * 80)
    if 0.0 <= along <= 1.0 and (F64(a.x - x) + along * F64(b.x - a.x)).abs() <= 2.0 { return true }
  }

  false
}

fn is_surely_wall(drawn: Sketch, x: Int, y: Int) -> Bool {
  is_in_outline(drawn, x, y)
    and not is_near_edge(drawn, x, y)
    and drawn.openings.all(it => not may_be(it, :hole, x, y) and not may_be(it, :head, x, y))
}

// A scrap that's under 30 mm long may be left out.
fn is_more_than_a_scrap(drawn: Sketch, middle: Int, y: Int) -> Bool {
  for x in middle - 15..middle + 15 {
    if not is_surely_wall(drawn, x, y) { return false }
  }

  true
}

fn may_be_inside(drawn: Sketch, x: Int, y: Int) -> Bool {
  is_in_outline(drawn, x, y) or is_near_edge(drawn, x, y)
}

fn may_be(opening: Opening, part: Part, x: Int, y: Int) -> Bool {
  nearby.any(((right, up)) => part_at(opening, x + right, y + up) == part)
}

fn may_only_be(opening: Opening, part: Part, x: Int, y: Int) -> Bool {
  nearby.all(((right, up)) => part_at(opening, x + right, y + up) == part)
}

// A course is measured 10 mm inside its bottom and its top.
fn heights_in(level: Int) -> List<Int> { [level * 80 + 10, level * 80 + 70] }

// Whether `x` is in a brick or in the joint beside one.
fn is_bricked(course: [Laid], x: Int, margin: Int) -> Bool {
  course.any(it => it.brick.from - margin <= x < it.brick.from + it.brick.length + margin)
}

fn Built.expect_as_drawn(self) {
  drawn = @job.sketch
  hatching = marks.flags(@job).filter(it => it.kind == :unsupported)
  for level in 0..(drawn.corners.map(it => it.level).max() else 0) {
    course = @courses[level]
    here = hatching.filter(it => it.at.y == F32(level * 80 + 40))
    for x in level % 17..6720 by 17 {
      is_hatched = here.any(it => (F32(x) + 0.5 - it.at.x).abs() < it.half.x)

      if not is_bricked(course, x, 7) and not is_hatched {
        for y in heights_in(level) { expect not is_more_than_a_scrap(drawn, x, y) }
      }

      if is_bricked(course, x, 0) {
        expect heights_in(level).any(y => may_be_inside(drawn, x, y))
        expect drawn.openings.all(it => heights_in(level).any(y => may_be(it, :wall, x, y)))
      }
    }

    // A brick that isn't trimmed has all four corners in the wall.
    for laid in course.filter(it => not it.brick.is_shaped) {
      for y in heights_in(level) {
        for x in [laid.brick.from, laid.brick.from + laid.brick.length - 1] {
          expect may_be_inside(drawn, x, y) and drawn.openings.all(it => may_be(it, :wall, x, y))
        }
      }
    }
  }
}

// All of a lintel or an arch that's left out is hatched.
fn Built.expect_heads_hatched(self) {
  hatching = marks.flags(@job).filter(it => it.kind is not :stacked)
  for opening in @job.sketch.openings {
    if @closed.any(((built, _)) => built == opening) { continue }
    for level in opening.sill..=opening.top() {
      here = hatching.filter(it => it.at.y == F32(level * 80 + 40))
      for x in opening.center - opening.half - 240..opening.center + opening.half + 240 by 17 {
        is_head = heights_in(level).any(y => may_only_be(opening, :head, x, y))
        if is_head { expect here.any(it => (F32(x) - it.at.x).abs() <= it.half.x) }
      }
    }
  }
}

// Neither a brick nor the one that carries it may be trimmed away where they meet.
fn Built.expect_supported(self) {
  for level, course in @courses {
    for laid in course {
      (x, y) = (laid.brick.from + laid.brick.length / 2, level * 80 - 10)
      expect may_be_inside(@job.sketch, x, level * 80 + 10)
      if level == 0 { continue }

      on_brick = is_bricked(@courses[level - 1], x, 7) and may_be_inside(@job.sketch, x, y)
      on_head =
        @closed.any(((opening, by_level)) => by_level <= level and may_be(opening, :head, x, y))
      expect on_brick or on_head
    }
  }
}

// Any gap of up to 13 mm between two bricks is a joint.
fn joints_between(course: [Laid]) -> List<(Int, Int)> {
  bricks = course.map(it => it.brick).sorted_by(it => it.from)
  var joints = List<(Int, Int)>()
  for i in 1..bricks.size {
    (from, to) = (bricks[i - 1].from + bricks[i - 1].length, bricks[i].from)
    expect from < to
    if to - from <= 13 { joints.push((from, to)) }
  }

  joints
}

// The upright joints between a brick and the end of a lintel, or the foot of a round or a pointed
// arch.
fn Built.joints_with_heads(self, level: Int) -> List<(Int, Int)> {
  var joints = List<(Int, Int)>()
  for (opening, _) in @closed {
    is_upright = match opening.kind {
      :window => level - opening.spring is 0 | 1
      :round | :pointed => level == opening.spring
      else => false
    }

    edge = opening.half + (if opening.kind != :window and opening.half >= 400 { 230 } else { 110 })
    for from in [opening.center - edge - 10, opening.center + edge] {
      is_met = @courses[level].any(it => it.brick.from <= from + 10 and from <= it.brick.to())
      if is_upright and is_met { joints.push((from, from + 10)) }
    }
  }

  joints
}

// The middles of the joints that are too close to one below, as a pennant's place is given.
fn Built.stacked(self) -> List<(F32, F32)> {
  var places = List<(F32, F32)>(), below = List<(Int, Int)>()
  offset = @job.sketch.offset
  for level, course in @courses {
    with_heads = @joints_with_heads(level)
    joints = joints_between(course) + with_heads
    for (from, to) in joints {
      // The joint at the end of a lintel goes on up from the course below.
      goes_on = with_heads.has((from, to)) and @joints_with_heads(level - 1).has((from, to))
      others = below.filter(it => not (goes_on and it == (from, to)))
      if others.any(((left, right)) => from < right + offset and left < to + offset) {
        places.push((F32(from + to) / 2, F32(level * 80 + 40)))
      }
    }

    below = joints
  }

  places
}

fn Built.expect_flagged(self) {
  pennants = marks.flags(@job).filter(it => it.kind == :stacked).map(it => (it.at.x, it.at.y))
  expect pennants.size == @stacked().size and @stacked().all(place => pennants.has(place))
}

// Gives each hatched rectangle a number, and then all that touch it the same number.
fn Built.spots(self) -> Int {
  hatching = marks.flags(@job).filter(it => it.kind != :stacked)
  var numbers = List.filled_by(hatching.size, k => k)
  for i, a in hatching {
    for j, b in hatching {
      (apart, reach) = ((a.at - b.at).abs(), a.half + b.half)
      if apart.x > reach.x or apart.y > reach.y { continue }
      (kept, dropped) = (numbers[i], numbers[j])
      numbers = numbers.map(number => if number == dropped { kept } else { number })
    }
  }

  Set.of(numbers).size
}

// A brick's face is 70 mm high. This tries a place every 5 mm along each centimeter of that.
fn Built.expect_trimmed(self) {
  drawn = @job.sketch
  for (laid, trimmed) in @trimmed {
    if not laid.brick.is_shaped {
      expect trimmed == 0
      continue
    }

    var tried = 0, surely_gone = 0, perhaps_gone = 0
    for y in laid.level * 80 + 10..laid.level * 80 + 80 by 10 {
      for x in laid.brick.from..laid.brick.to() by 5 {
        tried += 1
        if is_surely_wall(drawn, x, y) { continue }
        perhaps_gone += 1
        if not may_be_inside(drawn, x, y) or drawn.openings.any(it => not may_be(it, :wall, x, y)) {
          surely_gone += 1
        }
      }
    }

    length = Int(laid.brick.length)
    expect length * surely_gone / tried - 5 <= trimmed <= length * perhaps_gone / tried + 5
  }
}

// Goes through the bricks in the order that they were laid, with a bench for each color.
fn Built.expect_counted(self) {
  var figures = Tally { stage: :finished }, wasted = 0, benches = [List<Int>(), List<Int>()]
  for laid in @courses.flat_map(course => course) {
    (middle, length) = (laid.brick.from + laid.brick.length / 2, Int(laid.brick.length))
    is_brushed = @job.sketch.pattern.cells[laid.level * 113 + (middle + 30) / 60]
    expect (laid.clay == :dark) == is_brushed

    edit bench = benches[Int(laid.clay)]
    is_whole = not laid.brick.is_shaped and length is 110 | 230
    fitting = if is_whole { none } else { bench.find_where(offcut => offcut >= length) }
    if fitting is none { figures.bricks += 1 } else { figures.reuses += 1 }
    expect laid.source
      == (if is_whole {
        Source.whole
      } else if fitting is none {
        Source.new_brick
      } else {
        Source.offcut
      })

    if is_whole { continue }

    figures.cuts += 1
    spare = (if fitting is some(at) { bench.remove(at) } else { 230 }) - length
    if spare >= 53 { bench.push(spare - 3) }
    wasted += if spare >= 53 { 3 } else { spare }
    bench.sort()
  }

  expect @job.now.red.offcuts.sorted() == benches[Int(Clay.red)]
  expect @job.now.dark.offcuts.sorted() == benches[Int(Clay.dark)]
  wasted += @trimmed.sum(it => it.1)
  expect @job.now.red.waste() + @job.now.dark.waste() == wasted
  figures.waste = (F64(wasted * 1000) / F64(max(figures.bricks, 1) * 230)).round().to_int_clamped()
  figures.stacked = @stacked().size
  figures.unsupported = @spots()
  expect Tally.of(@job, true) == figures
}

// A run, or a head, which weighs nothing. It's `on` earlier bodies, each from one place to another.
// The ground is -1.
data Body { level: Int, from: Int, to: Int, head: Head? = none, on: List<(Int, Int, Int)> = [] }

// Finds where a body's underside meets the ground, a run's top or a head's back.
fn Built.placed(self, take body: Body, earlier: [Body]) -> Body {
  (level, courses) = (body.level, @job.now.wall.courses)
  soles = if body.head is some(head) {
    reach = if head.opening.kind == :bullseye { 50 } else { head.opening.depth() / 2 - 5 }
    head.feet[..2].map(foot => Span.around(foot.x, reach))
  } else {
    courses[level].underside
  }

  for k in (if level == 0 { -1 } else { 0 })..earlier.size {
    var tops: List<Span> = [Span { from: body.from, to: body.to }]
    if earlier.get(k) is some(under) {
      if under.head is some(head) {
        tops = head.ledges.filter(it => it.level == level).map(it => it.span)
      } else if under.level == level - 1 {
        tops = courses[under.level].full_height.map(it => Span {
          from: max(it.from, under.from),
          to: min(it.to, under.to),
        })
      } else {
        continue
      }
    }

    for top in tops {
      for sole in soles {
        (from, to) = (max(body.from, max(top.from, sole.from)), min(body.to, min(top.to, sole.to)))
        if from < to { body.on.push((k, from, to)) }
      }
    }
  }

  body
}

// Goes down the bed joints from the top, and numbers the connected parts over each.
fn would_stand(bodies: [Body]) -> Bool {
  var parts = List.filled_by(bodies.size, k => k)
  for joint in reverse 0..(bodies.map(it => it.level + 1).max() else 0) {
    var rests = List<(Int, Int, Int)>()
    for k, body in bodies {
      for (under, from, to) in body.on {
        if body.level < joint { continue }
        if under < 0 or bodies[under].level < joint {
          rests.push((k, from, to))
        } else if parts[k] != parts[under] {
          (kept, dropped) = (parts[k], parts[under])
          parts = parts.map(part => if part == dropped { kept } else { part })
        }
      }
    }

    var weights = List.filled(bodies.size, 0.0), moments = List.filled(bodies.size, 0.0)
    for k, body in bodies {
      if body.level < joint or body.head is not none { continue }
      weights[parts[k]] += F64(body.to - body.from)
      moments[parts[k]] += F64(body.to - body.from) * F64(body.from + body.to) / 2.0
    }

    for part, weight in weights {
      if weight == 0.0 { continue }
      (center, own) = (moments[part] / weight, rests.filter(it => parts[it.0] == part))
      if own.all(it => center < F64(it.1)) or own.all(it => F64(it.2) < center) { return false }
    }
  }

  true
}

// The runs and heads, in the order that they were begun.
fn Built.bodies(self) -> List<Body> {
  var bodies = List<Body>()
  for level, course in @job.now.wall.courses {
    for head in @job.now.wall.heads.filter(it => it.opening.head_level() == level) {
      bodies.push(@placed(Body { level, from: -9999, to: 9999, head }, bodies))
    }

    for run in course.runs {
      bodies.push(@placed(Body { level, from: run.span.from, to: run.span.to }, bodies))
    }
  }

  bodies
}

fn Built.expect_balanced(self) {
  bodies = @bodies()
  for level in 0..@courses.size { expect would_stand(bodies.filter(it => it.level <= level)) }
}

fn Built.is_solid_under(self, level: Int, x: Int) -> Bool {
  if level == 0 { return true }
  below = @job.now.wall.courses[level - 1]
  below.runs.any(run => run.span.from <= x < run.span.to)
    and is_surely_wall(@job.sketch, x, level * 80 - 10)
}

// The runs that could have been laid in a hatched part of a course, but would have tipped the wall.
// A run reaches 45 mm beyond its bed, and may do without the scraps of bed that are under 110 long.
fn Built.toppling_in(self, hatched: Span, level: Int, bodies: [Body]) -> List<Span> {
  bed = @placed(Body { level, from: hatched.from, to: hatched.to }, bodies).on
  parts = span.merged(bed.map(((_, from, to)) => Span { from, to }))
  [parts, parts.filter(it => it.length() >= 110)]
    .flat_map(some_parts => span.merged(some_parts.map(it => it.widened(45).clipped(hatched))))
    .filter(run => {
      before = bodies.filter(it => it.level < level or (it.level == level and it.from < run.from))
      not would_stand(before + [@placed(Body { level, from: run.from, to: run.to }, before)])
    })
}

// Hatching everything would keep the other rules. No part of a course may be left out where it and
// what's below it are solid for as much as a header's length, unless its run would tip the wall.
fn Built.expect_no_needless_hatching(self) {
  bodies = @bodies()
  for omission in @job.now.omissions.filter(it => it.head is none) {
    level = omission.level
    toppling = @toppling_in(omission.span, level, bodies)
    for middle in omission.span.from..omission.span.to by 10 {
      if toppling.any(run => run.has(middle)) { continue }
      var is_solid = true
      for x in middle - 55..middle + 55 {
        is_solid = @is_solid_under(level, x) and is_surely_wall(@job.sketch, x, level * 80 + 10)
        if not is_solid { break }
      }

      expect not is_solid
    }
  }
}

// No head may be left out if the wall at each side of it is solid, unless it's an arch whose form
// has no sill to stand on.
fn Built.expect_no_needless_refusal(self) {
  for opening in @job.now.omissions.filter_map(it => it.head) {
    var is_solid = opening.kind == :window or @is_solid_under(opening.sill, opening.center)
    for level in opening.spring..=opening.head_level() {
      for x in opening.center - opening.half - 450..opening.center + opening.half + 450 {
        y = level * 80 - 10
        if may_be(opening, :hole, x, y) or may_be(opening, :head, x, y) { continue }
        is_solid = is_solid and @is_solid_under(level, x)
      }
    }

    expect not is_solid
  }
}

fn Built.expect_sound(self) {
  @expect_as_drawn()
  @expect_heads_hatched()
  @expect_supported()
  @expect_balanced()
  @expect_flagged()
  @expect_trimmed()
  @expect_counted()
  @expect_no_needless_hatching()
  @expect_no_needless_refusal()
}

fn expect_built_whole(drawn: Sketch) {
  built = build(drawn)
  expect built.job.now.omissions == [] and built.closed.size == drawn.openings.size
  built.expect_sound()
}

test "any sketch is built as it was drawn, and by the rules" (seed: Int) {
  set_time_limit(4m)
  var rng = random.new(seed)
  build(samples.any_sketch(edit rng, [12, 24, 52][rng.below(3)])).expect_sound()
}

test "each facade is built by the rules, at the least and the greatest offset" {
  set_time_limit(4m)
  facade = each(Facade.chapel, Facade.arcade, Facade.merchant, Facade.folly, Facade.blank)
  build(Sketch { ..facade.sketch(), offset: each(20, 100) }).expect_sound()
}

test "a plain wall of any size is built whole, with any openings that it accepts" (seed: Int) {
  set_time_limit(4m)
  var rng = random.new(seed)
  expect_built_whole(samples.plain_wall(edit rng, [24, 52][rng.below(2)]))
}

test "a plain wall is built whole however close its openings are, in brick sizes or not" (
  seed: Int,
) {
  set_time_limit(4m)
  var rng = random.new(seed)
  var drawn = samples.crowded_wall(edit rng)
  expect_built_whole(drawn)

  // The switch is refused unless all the openings can be fitted, so the last ones make way.
  while sizes.set_out(drawn) is none and drawn.openings.pop() is not none {}
  expect_built_whole(sizes.set_out(drawn) else panic("a bare wall has no room"))
}

test "a plain wall is built whole with its openings centered, on any millimeter" (seed: Int) {
  set_time_limit(4m)
  var rng = random.new(seed)
  var drawn = samples.plain_wall(edit rng, 24)
  for index in 0..drawn.openings.size {
    drawn = centering.centered(drawn, index, false) catch _ { continue }
  }

  expect_built_whole(drawn)
}

test "a wall that's undercut by any wedge is built by the rules" (seed: Int) {
  set_time_limit(4m)
  var rng = random.new(seed)
  build(samples.undercut_wall(edit rng)).expect_sound()
}

test "a wall on any legs is built by the rules" (seed: Int) {
  set_time_limit(4m)
  var rng = random.new(seed)
  build(samples.wall_on_legs(edit rng)).expect_sound()
}

test "a wall with an opening over a gateway is built by the rules" (seed: Int) {
  set_time_limit(4m)
  var rng = random.new(seed)
  build(samples.wall_over_gateway(edit rng)).expect_sound()
}

test "a wall that has lost one side of an opening is built by the rules" (seed: Int) {
  set_time_limit(4m)
  var rng = random.new(seed)
  build(samples.wall_cut_short(edit rng)).expect_sound()
}

test "a wall that leans any way is built by the rules" (seed: Int) {
  set_time_limit(4m)
  var rng = random.new(seed)
  build(samples.leaning_wall(edit rng)).expect_sound()
}
