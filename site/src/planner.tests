import random
import ./bond { Bond, BondGrid }
import ./headroom { Headroom }
import ./helpers { corners_at, finished }
import ./job { Job }
import ./outlook { SlimRun }
import ./samples
import ./sketch { Sketch }
import ./span { Span }

// A run with square ends on a sound bed, in a bond that was spaced for it.
fn plain_brief(bond: Bond, level: Int, length: Int, joints_to_clear: [Span] = []) -> Brief {
  span = Span { from: 0, to: length }
  slots = BondGrid(bond, span).slots(level, span)
  Brief { span, slots, square: [span], bed: [span], joints_to_clear, offset: 30 }
}

fn plan_alone(brief: Brief) -> Run? { plan(brief, Outlook(brief)) }

fn planned(brief: Brief) -> Run { plan_alone(brief) else panic("there's no plan") }

fn lengths(run: Run) -> List<Int> { run.bricks.map(it => Int(it.length)) }

fn stacked_count(run: Run, brief: Brief) -> Int {
  run.joints.count(
    joint => brief.joints_to_clear.any(below => joint.distance_to(below) < brief.offset)
  )
}

test "a run that suits the bricks needs no cuts" {
  run = planned(plain_brief(:flemish, 0, 950))
  expect lengths(run) == [230, 110, 230, 110, 230]
  expect run.joints.all(joint => joint.length() == 10)
}

test "a small error is spread over the joints, and no brick is cut" {
  error = each(-18, -9, 9, 18)
  run = planned(plain_brief(:stretcher, 0, 2390 + error))
  expect lengths(run) == List.filled(10, 230)
  expect run.joints.all(joint => (joint.length() - 10 - error / 9).abs() <= 1)
}

test "a cut is kept away from the ends" {
  run = planned(plain_brief(:stretcher, 0, 1370))
  expect run.bricks.count(it => it.is_cut()) == 1
  expect not run.bricks[0].is_cut() and not run.bricks[run.joints.size].is_cut()
}

test "the cut goes in a brick that has to be shaped anyway" {
  run = planned(Brief { ..plain_brief(:stretcher, 0, 1370), square: [Span { from: 0, to: 1340 }] })
  expect lengths(run) == [230, 230, 230, 230, 230, 170]
  expect run.bricks.map(it => it.is_cut()) == [false, false, false, false, false, true]
}

test "English bond gets a closer beside each corner header" {
  below = planned(plain_brief(:english, 0, 950))
  expect lengths(planned(plain_brief(:english, 1, 950, below.joints)))
    == [110, 50, 110, 110, 110, 110, 110, 50, 110]
}

test "a brick bridges a hole in the bed, and none hangs over a wide one" {
  brief = plain_brief(:stretcher, 0, 710)
  run = planned(Brief { ..brief, bed: [Span { from: 0, to: 320 }, Span { from: 400, to: 710 }] })
  expect run.bricks.all(it => not (320 < it.middle() < 400))
  expect plan_alone(Brief {
    ..brief,
    bed: [Span { from: 0, to: 200 }, Span { from: 500, to: 710 }],
  }) is none
}

test "every length has a plan" {
  length = each(1, 29, 99, 230, 231, 237, 245, 331, 473, 705)
  expect planned(plain_brief(:monk, 1, length)).span.length() == length
}

// The rest is a plain search. It takes its sizes from README.md, and nothing from the planner.
fn is_trimmed(brief: Brief, from: Int, to: Int) -> Bool {
  not brief.square.any(part => part.from <= from and to <= part.to)
}

fn may_lay(brief: Brief, from: Int, to: Int) -> Bool {
  shortest = match (from == brief.span.from, to == brief.span.to) {
    (true, true) => 1
    (false, false) => 50
    else => if is_trimmed(brief, from, to) { 30 } else { 100 }
  }

  middle = from + (to - from) / 2
  shortest <= to - from <= 230 and brief.bed.any(part => part.from <= middle <= part.to)
}

fn is_stacked(brief: Brief, from: Int, to: Int) -> Bool {
  is_near(brief.joints_to_clear, brief.offset, from, to)
}

fn is_near(joints: [Span], offset: Int, from: Int, to: Int) -> Bool {
  joints.any(it => to + offset > it.from and it.to + offset > from)
}

// The fewest stacked joints of any layout, to the millimeter, or none if there's no layout. A
// layout has to keep clear of all the `reserved` joints.
fn fewest_stacked(brief: Brief, reserved: [Span] = []) -> Int? {
  (left, size, unreached) = (brief.span.from, brief.span.to - brief.span.from, 9999)
  var to_brick = List.filled(size + 14, unreached), to_joint = List.filled(size + 1, unreached)
  to_brick[0] = 0
  for x in 0..size {
    for end in x + 1..=min(x + 230, size) {
      if to_brick[x] < to_joint[end] and may_lay(brief, left + x, left + end) {
        to_joint[end] = to_brick[x]
      }
    }

    for end in x + 7..=x + 13 {
      if is_near(reserved, brief.offset, left + x, left + end) { continue }
      added = if is_stacked(brief, left + x, left + end) { 1 } else { 0 }
      to_brick[end] = min(to_brick[end], to_joint[x] + added)
    }
  }

  if to_joint[size] < unreached { to_joint[size] } else { none }
}

// Expects a plan if there's any layout, with no sliver, and with as few stacked joints as can be.
fn expect_best(brief: Brief, proposed: Run?) {
  stacked = proposed.map(run => run.joints.count(it => is_stacked(brief, it.from, it.to)))
  expect stacked == fewest_stacked(brief)
  run = proposed else return
  expect run.bricks.all(it => may_lay(brief, it.from, it.from + it.length))
  expect run.bricks.all(it => it.is_shaped == is_trimmed(brief, it.from, it.from + it.length))
}

test "joints stack only when there's no other way" (bond: Bond, extra: u8, at: u8, offset: u8) {
  length = 231 + Int(extra)
  below = [Span.around(at, 5), Span.around(Int(at) + 180, 5)]
  brief = Brief { ..plain_brief(bond, 1, length, below), offset: 20 + Int(offset) % 90 }
  expect_best(brief, plan_alone(brief))
}

// A run anywhere on the plot, perhaps with sloping ends, and with holes in its bed.
fn random_brief(seed: Int) -> Brief {
  var rng = random.new(seed)
  from = rng.below(5000)
  run = Span { from, to: from + 1 + rng.below([300, 700, 1700][rng.below(3)]) }
  var joints_to_clear = List<Span>(), x = from - rng.below(240)
  while x < run.to + 100 {
    joints_to_clear.push(Span { from: x, to: x + 7 + rng.below(7) })
    x += if rng.below(3) == 0 { 60 + rng.below(180) } else { 240 }
  }

  var slopes = List<Span>(), holes = List<Span>()
  for at in [run.from, run.to, from + rng.below(run.length())] {
    if rng.below(3) == 0 { slopes.push(Span.around(at, rng.below(120))) }
    if rng.below(3) == 0 { holes.push(Span.around(at, rng.below(130))) }
  }

  Brief {
    span: run,
    slots: BondGrid(Bond.all[rng.below(7)], Span { from: 0, to: 6720 }).slots(rng.below(4), run),
    square: span.without([run], slopes),
    bed: span.without([run], holes),
    joints_to_clear,
    offset: 20 + rng.below(81),
  }
}

test "any run gets as few stacked joints as it can have, and a plan if there's one" (seed: Int) {
  set_time_limit(2m)
  brief = random_brief(seed)
  expect_best(brief, plan_alone(brief))
}

test "no course of a wall stacks more joints than the chosen offset forces" (
  bond: Bond,
  extra: u8,
  steps: u8,
) {
  (width, offset) = (231 + Int(extra) * 3, 20 + Int(steps) % 17 * 5)
  corners = corners_at([(0, 0), (0, 4), (width, 4), (width, 0)])
  building = finished(Sketch { corners, bond, offset })
  var below = List<Span>()
  for level, course in building.now.wall.courses {
    expect_best(Brief { ..plain_brief(bond, level, width, below), offset }, course.runs[0])
    below = course.runs[0].joints
  }
}

test "a joint is stacked sooner than leave under 100 mm at a square end" {
  // 170 + 10 + 60 would clear the joint below.
  brief = plain_brief(:stretcher, 1, 240, [Span { from: 110, to: 120 }])
  expect stacked_count(planned(brief), brief) == 1
  expect lengths(planned(brief)).all(length => length >= 100)

  // A piece that's trimmed to a slope may be shorter, and a wider pier has room for 150 + 7 + 100.
  sloping = Brief { ..brief, square: [Span { from: 0, to: 230 }] }
  expect stacked_count(planned(sloping), sloping) == 0
  wider = plain_brief(:stretcher, 1, each(256, 257), brief.joints_to_clear)
  expect stacked_count(planned(wider), wider) == (if wider.span.to == 257 { 0 } else { 1 })
}

test "a brick is cut to the millimeter if that saves a stacked joint" {
  // Past the hole in the bed there's little choice, and no cut to the centimeter gets there.
  below = [(177, 190), (285, 294), (406, 416), (470, 478), (710, 722), (805, 814), (1008, 1018)]
  brief = Brief {
    ..plain_brief(:stretcher, 1, 993, below.map(((from, to)) => Span { from, to })),
    square: [Span { from: 51, to: 669 }, Span { from: 773, to: 993 }],
    bed: [Span { from: 0, to: 634 }, Span { from: 808, to: 962 }],
    offset: 60,
  }

  expect_best(brief, plan_alone(brief))
  expect planned(brief).bricks[1..5].any(it => it.length % 10 != 0)
}

// The joints of each way to lay a slim run that stacks none. A wider joint, or one that the run can
// do without, would only be harder to keep clear of.
fn clear_layouts(brief: Brief) -> List<List<Span>> {
  (left, right) = (brief.span.from, brief.span.to)
  joints = List
    .filled_by(right - left, k => Span { from: left + k, to: left + k + 7 })
    .filter(it => not is_stacked(brief, it.from, it.to))
  firsts = joints.filter(it => may_lay(brief, left, it.from))
  lasts = joints.filter(it => may_lay(brief, it.to, right))
  var layouts = firsts.filter(it => lasts.has(it)).map(it => [it].list())
  for first in firsts.filter(it => not lasts.has(it)) {
    for last in lasts.filter(it => not firsts.has(it) and may_lay(brief, first.to, it.from)) {
      layouts.push([first, last])
    }
  }

  layouts
}

fn is_slim(brief: Brief) -> Bool {
  (left, right) = (brief.span.from, brief.span.to)
  right - left <= 350
    and not is_trimmed(brief, left, left + 1)
    and not is_trimmed(brief, right - 1, right)
}

// Builds a sketch, and gives each run of each course with what it had to be laid on.
fn runs_as_built(drawn: Sketch) -> List<List<(Run, Brief)>> {
  var building = Job(drawn), courses = List<List<(Run, Brief)>>()
  loop {
    (bed, joints_to_clear) = (building.now.wall.bed(), building.now.wall.top_joints())
    deed = building.step() else return courses
    if deed != :planned_course { continue }
    section = drawn.slice(courses.size).section
    courses.push(
      building.now.wall.courses[courses.size].runs.map(
        run => (
          run,
          Brief {
            span: run.span,
            slots: [],
            square: section.square,
            bed: span.shared(section.underside, bed else section.underside),
            joints_to_clear,
            joints_above: drawn.openings.flat_map(it => it.upright_joints(courses.size + 1)),
            offset: drawn.offset,
          },
        )
      )
    )
  }
}

// Every run stacks as few joints as it can. If a slim one stacks any, no run under it could have
// made room for it, except by stacking more of its own or by taking the room of another slim run.
fn expect_no_needless_flag(drawn: Sketch) {
  courses = runs_as_built(drawn)
  for level, course in courses {
    for (run, brief) in course { expect_best(brief, run) }

    slim = course.filter(((_, brief)) => level > 0 and is_slim(brief))
    others =
      slim.filter(((run, brief)) => stacked_count(run, brief) == 0).flat_map(it => it.0.joints)
    for (_, brief) in slim.filter(((run, brief)) => stacked_count(run, brief) > 0) {
      for (under, under_brief) in courses[level - 1] {
        if under.span.distance_to(brief.span) > 0 { continue }
        staying = brief.joints_to_clear.filter(it => not under.joints.has(it))
        for layout in clear_layouts(Brief { ..brief, joints_to_clear: staying }) {
          fewest = fewest_stacked(under_brief, reserved: layout + others)
          expect fewest != stacked_count(under, under_brief)
        }
      }
    }
  }
}

test "no slim run has a flag that the course under it could have saved" (seed: Int) {
  set_time_limit(4m)
  var rng = random.new(seed)
  expect_no_needless_flag(samples.wall_with_piers(edit rng))
}

test "a run keeps its bond if that leaves a slim run room, even if it's only for three bricks" {
  (run, pier) = (plain_brief(:stretcher, 0, 950), Span { from: 60, to: 410 })
  for (offset, is_plain) in [(30, true), (60, true), (100, false)] {
    brief = Brief { ..run, offset }
    above = Brief { ..brief, span: pier }
    slim = SlimRun.of(above) else panic("it isn't slim")
    laid = plan(brief, Outlook(brief, [slim])) else panic("there's no plan")
    expect (laid == planned(brief)) == is_plain

    on_it = Brief { ..above, joints_to_clear: laid.joints }
    expect stacked_count(planned(on_it), on_it) == 0
    if offset == 60 { expect planned(on_it).bricks.size == 3 }
  }
}

test "a run is slim up to 350 mm, if both of its ends are square" {
  expect SlimRun.of(plain_brief(:stretcher, 1, 350)) is not none
  expect SlimRun.of(plain_brief(:stretcher, 1, 351)) is none
  sloping = Brief { ..plain_brief(:stretcher, 1, 300), square: [Span { from: 0, to: 290 }] }
  expect SlimRun.of(sloping) is none
}

// Whether two runs, one on the other, could both be laid with each joint clear of the other run's,
// and in a place that `may_joint` allows in that run. The joints of both are taken from left to
// right. For each place where the latest could begin or end, this keeps how far the other has got.
fn can_bond(runs: [Brief], may_joint: fn(Int, Span) -> Bool) -> Bool {
  (left, right) = (min(runs[0].span.from, runs[1].span.from), max(runs[0].span.to, runs[1].span.to))
  var begins = List.filled(2, List<Int?>.filled(right - left + 1, none)), ends = copy begins
  for k in 0..2 { ends[k][runs[k].span.from - left] = runs[1 - k].span.from }
  for x in left..right {
    for k in 0..2 {
      if begins[k][x - left] is some(other) {
        for end in x + 7..=min(x + 13, right) {
          if not may_joint(k, Span { from: x, to: end }) { continue }
          ends[k][end - left] = max(other, ends[k][end - left] else other)
        }
      }

      other = ends[k][x - left] else continue
      if may_lay(runs[k], x, runs[k].span.to) and may_lay(runs[1 - k], other, runs[1 - k].span.to) {
        return true
      }

      for (next, from, beside) in [(k, x, other), (1 - k, other, x)] {
        for to in x + 1..=min(from + 230, runs[next].span.to - 8) {
          is_clear = beside == runs[1 - next].span.from or to >= beside + runs[0].offset
          if is_clear and may_lay(runs[next], from, to) {
            begins[next][to - left] = max(beside, begins[next][to - left] else beside)
          }
        }
      }
    }
  }

  false
}

fn is_flagged(brief: Brief, joint: Span) -> Bool {
  is_near(brief.joints_to_clear + brief.joints_above, brief.offset, joint.from, joint.to)
}

// The runs that stack a joint under a head's, though a run under them could have left room for them
// to have no flag at all, with no new flag of its own or on a slim run.
fn needless_head_flags(drawn: Sketch) -> List<(Int, Span)> {
  courses = runs_as_built(drawn)
  var found = List<(Int, Span)>()
  for level in 1..courses.size {
    for (run, brief) in courses[level] {
      heads = brief.joints_above.filter(it => it.distance_to(run.span) < 0)
      if not run.joints.any(it => is_near(heads, brief.offset, it.from, it.to)) { continue }

      // A run that has room may give it up to a slim run, whose flag is apt to come back.
      is_under_slim = (courses.get(level + 1) else []).any(
        it => is_slim(it.1) and it.1.span.distance_to(run.span) < 0
      )
      if is_under_slim and fewest_stacked(brief, reserved: heads) == 0 { continue }

      slim = courses[level].filter(it => it.0 != run and is_slim(it.1)).flat_map(it => it.0.joints)
      for (under, under_brief) in courses[level - 1] {
        if under.span.distance_to(run.span) >= 0 { continue }
        staying = brief.joints_to_clear.filter(it => not under.joints.has(it))
        pair = [under_brief, Brief { ..brief, joints_to_clear: staying }]
        could = can_bond(pair, (k, joint) => {
          takes_room = k == 0 and is_near(slim, brief.offset, joint.from, joint.to)
          (k == 0 and under.joints.has(joint)) or not (is_flagged(pair[k], joint) or takes_room)
        })

        if could { found.push((level, run.span)) }
      }
    }
  }

  found
}

test "no head's joint has a flag that the course two below it could have saved" (seed: Int) {
  set_time_limit(4m)
  var rng = random.new(seed)
  expect needless_head_flags(samples.wall_with_heads(edit rng)) == []
}

test "headroom costs no run a flag of its own, and no slim run its room" (seed: Int) {
  set_time_limit(4m)
  var rng = random.new(seed)
  expect_no_needless_flag(samples.wall_with_heads(edit rng))
}

test "room that the next course can't get to is no headroom" {
  brief = plain_brief(:english, 1, 484)
  room = Headroom(brief, [Brief { ..brief, joints_above: [Span { from: 364, to: 374 }] }])

  // On the first, a joint at 247 would clear the head's, but it's too close to one by 230 and too
  // far for the first brick to reach.
  cases: List<(List<Int>, Bool)> = [([50, 110, 184], false), ([230, 124], true)]
  for (lengths, has_room) in cases {
    var run = Run(Brick { from: 0, length: 110 })
    for length in lengths { run.extend(10, Length(length)) }
    expect room.is_left_by(run) == has_room
  }
}
