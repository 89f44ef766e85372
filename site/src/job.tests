import random
import ./bond { Bond }
import ./brick { gauge, stretcher }
import ./facades { Facade }
import ./helpers { corners_at, finished }
import ./opening { Kind, Opening }
import ./outline { Point }
import ./progress { Laid }
import ./samples
import ./span { Span }
import ./tally { Tally }

fn Job.finish(edit self) -> List<Deed> {
  var deeds = List<Deed>()
  while @step() is some(deed) { deeds.push(deed) }
  deeds
}

test "the sound facades are built whole, with no flags, in any bond" {
  set_time_limit(2m)
  facade = each(Facade.chapel, Facade.arcade, Facade.merchant, Facade.blank)
  for bond in Bond.all {
    job = finished(Sketch { ..facade.sketch(), bond })
    expect job.now.omissions == []
    expect job.now.wall.courses.flat_map(course => course.stacked) == []
    expect job.now.wall.heads.size == job.sketch.openings.size
    expect job.now.wall.heads.all(head => head.is_closed() and not head.has_form)
  }
}

test "a form stays until the wall has risen over its arch" {
  var job = Job(Facade.arcade.sketch()), struck_at = List<Int>()
  while job.step() is some(deed) {
    if deed is :struck_form(_) { struck_at.push(job.now.wall.height()) }
  }

  // The side arches are clear at level 28, and the middle one at level 32.
  expect struck_at == [30, 30, 34]
}

test "the folly has both kinds of flag" {
  job = finished(Facade.folly.sketch())
  expect job.now.wall.courses.any(course => not course.stacked.is_empty())
  expect not job.now.omissions.is_empty()
}

test "every ready-made opening could have been drawn by hand" (facade: Facade) {
  var sketch = Sketch { ..facade.sketch(), openings: [] }
  for opening in facade.sketch().openings {
    expect sketch.refusal(opening) is none
    sketch.openings.push(opening)
  }
}

test "a steep overhang is corbelled as far as it can be, and the rest is left out" {
  job = finished(Sketch {
    corners: corners_at([(0, 0), (0, 4), (2000, 4), (2000, 2), (950, 2), (950, 0)]),
  })

  expect job.now.wall.courses.map(course => course.runs[0].span.to) == [950, 950, 995, 1040]
  expect job.now.omissions.map(it => (it.level, it.span.from, it.span.to))
    == [(2, 995, 2000), (3, 1040, 2000)]
}

test "nothing is laid over the air in a wedge-shaped notch" {
  // The second course runs out to 1,812 along its bottom, but only to 687 along its top.
  job = finished(Sketch {
    corners: corners_at([(0, 0), (0, 4), (2000, 4), (2000, 2), (500, 2), (2000, 1), (2000, 0)]),
  })

  expect job.now.wall.courses.map(course => course.runs[0].span.to) == [2000, 1812, 732, 777]
}

test "no brick hangs in the air where the outline trims its underside away" {
  // The first course runs out to 1,063 along its top, but is only on the ground from 4,438.
  undercut =
    finished(Sketch { corners: corners_at([(5000, 0), (500, 1), (500, 3), (6000, 3), (6000, 0)]) })

  expect undercut.now.wall.courses.map(course => course.runs[0].span.from) == [4393, 4348, 4303]

  // The third course runs out to 1,813 along its top, but is only on the second as far as 688.
  notched = finished(Sketch {
    corners: corners_at([(0, 0), (0, 4), (2000, 4), (2000, 3), (500, 2), (2000, 2), (2000, 0)]),
  })

  expect notched.now.wall.courses.map(course => course.runs[0].span.to) == [2000, 2000, 733, 778]
}

test "a leg that's too thin to carry the end of a course doesn't cost the rest of it" {
  // No brick that ends at 5,120 has its middle over either the leg or the wall.
  leg = [(5120, 0), (5090, 0), (5090, 2), (5000, 2), (5000, 0)]
  job = finished(Sketch { corners: corners_at([(0, 0), (0, 6), (5120, 6)] + leg[..]) })
  expect job.now.omissions.map(it => (it.level, it.span.from, it.span.to))
    == [(2, 5045, 5120), (3, 5090, 5120)]
}

test "a course doesn't reach out from a bed that's across a gap from it" {
  // The second course has a gap from 244 to 262, and the part before it has a bed from 45 to 172.
  left = [(0, 0), (45, 0), (45, 1), (0, 1), (0, 2), (244, 2), (244, 1), (172, 1), (172, 0)]
  job = finished(Sketch {
    corners: corners_at(left[..] + [(262, 0), (262, 2), (600, 2), (600, 0)]),
  })

  expect job.now.wall.courses[1].runs.map(it => (it.span.from, it.span.to))
    == [(0, 217), (262, 600)]
}

fn courses_built(job: Job) -> Int {
  job.now.wall.courses.count(course => not course.runs.is_empty())
}

test "a leaning pier stops before it would fall over" {
  job = finished(Sketch {
    corners: corners_at([(1000, 0), (3300, 52), (3650, 52), (1350, 0)]),
    bond: :stretcher,
  })

  expect 7 <= courses_built(job) <= 9
  expect job.now.omissions.map(it => it.level) == List.filled_by(52, k => k)[courses_built(job)..]
  figures = Tally.of(job, true)
  expect figures.headline() == "Finished, as far as it can be" and figures.unsupported == 1
}

test "a wall that leans or spreads is built whole, so long as it balances" {
  leaning = [(1000, 0), (1200, 40), (1550, 40), (1350, 0)]
  spreading = [(3000, 0), (2200, 20), (4510, 20), (3710, 0)]
  job = finished(Sketch { corners: corners_at(each(leaning, spreading)), bond: :stretcher })
  expect job.now.omissions == []
}

test "a leaning chimney stops, though the wall as a whole would balance" {
  chimney = [(1000, 20), (2200, 50), (2550, 50), (1350, 20)]
  corners = corners_at([(365, 0), (365, 20)] + chimney[..] + [(6355, 20), (6355, 0)])
  job = finished(Sketch { corners, bond: :stretcher })
  expect job.now.omissions.all(it => it.level >= 20) and 8 <= courses_built(job) - 20 <= 10
}

test "a head that has nothing to bear on is left out, and so is the wall over it" {
  kind = each(Kind.window, Kind.round, Kind.segmental, Kind.pointed, Kind.bullseye)
  opening = Opening.in_box(kind, Span.around(950, 300), 0, 12)
  job = finished(Sketch {
    corners: corners_at([(0, 0), (0, 20), (950, 20), (950, 0)]),
    openings: [opening],
  })

  expect job.now.wall.heads == [] and job.now.omissions.filter_map(it => it.head) == [opening]
  expect job.now.omissions.any(
    it => it.head is none and it.level == opening.top() and it.span.to == 950
  )
}

test "a lintel needs only its bearings, but an arch needs a sill to prop its form on" {
  (kind, heads) = each((Kind.window, 1), (Kind.round, 0))
  gateway = [(0, 0), (800, 0), (800, 4), (1200, 4), (1200, 0), (2000, 0)]
  var sketch = Sketch {
    corners: corners_at(gateway[..] + [(2000, 20), (0, 20), (0, 0), (2000, 0)]),
  }

  opening = Opening { kind, center: 1000, half: 300, sill: 5, spring: 10 }
  expect sketch.refusal(opening) is none
  sketch.openings.push(opening)
  expect finished(sketch).now.wall.heads.size == heads
}

test "a pier that's too slim to bond is flagged" {
  job = finished(Sketch { corners: corners_at([(0, 0), (0, 3), (240, 3), (240, 0)]) })
  expect job.now.wall.courses.map(course => course.stacked.size) == [0, 1, 1]
}

fn flags_by_course(job: Job) -> List<Int> {
  job.now.wall.courses.map(course => course.stacked.size)
}

test "a pier of 250 mm beside a doorway has no flag, but one of 240 can't be bonded" {
  (left, flags) = each((750, 0), (760, 18))
  job = finished(Sketch {
    corners: corners_at([(left, 0), (left, 30), (6355, 30), (6355, 0)]),
    openings: [Opening.in_box(:segmental, Span { from: 1000, to: 1700 }, 0, 20)],
    bond: :stretcher,
  })

  expect flags_by_course(job).sum() == flags
}

test "the course under a sill leaves room for the joint of a slim pier" {
  window = Opening.in_box(:window, Span { from: 4150, to: 6050 }, 10, 22)
  job = finished(Sketch { ..Facade.blank.sketch(), openings: [window], bond: :flemish })
  expect job.now.wall.courses[10].runs[1].span.length() == 305
  expect flags_by_course(job)[9..11] == [0, 0]
}

test "a pier that can't keep clear of a lintel's joint doesn't stack on its own as well" {
  window = Opening { kind: :window, center: 550, half: 300, sill: 0, spring: 6 }
  corners = corners_at([(0, 0), (0, 10), (1790, 10), (1790, 0)])
  job = finished(Sketch { corners, openings: [window], bond: each(Bond.all) })
  expect job.now.wall.courses.flat_map(course => course.stacked) == [Span { from: 130, to: 140 }]
}

test "a slit over a joint is flagged, until it's too wide to be one" {
  corners = corners_at([(0, 0), (0, 10), (315, 10), (355, 2), (395, 10), (950, 10), (950, 0)])
  courses = finished(Sketch { corners, bond: :stretcher }).now.wall.courses
  expect courses[1].runs[0].joints.has(Span { from: 350, to: 360 })
  expect courses[2].stacked == [Span { from: 354, to: 355 }]
  expect courses[3].stacked == [Span { from: 349, to: 360 }]
  expect courses.sum(course => course.stacked.size) == 2
}

test "the course that closes a slit keeps its joints clear of it" {
  // Stretcher bond would put a joint at 230 to 240 in the third course.
  slit = [(240, 0), (240, 2), (230, 2), (230, 0)]
  corners = corners_at([(0, 0), (0, 4), (950, 4), (950, 0)] + slit[..] + [(950, 0)])
  courses = finished(Sketch { corners, bond: :stretcher }).now.wall.courses
  expect courses.map(course => course.runs.size) == [2, 2, 1, 1]
  expect courses.map(course => course.stacked.size) == [0, 1, 0, 0]
  expect courses[2].runs[0].joints.all(joint => joint.to <= 200 or joint.from >= 270)
}

test "no joint stacks on the one at the end of a lintel, or at the foot of an arch" {
  (kind, neighbors) = each((Kind.window, [5, 8]), (Kind.round, [5, 7]), (Kind.pointed, [5, 7]))
  opening = Opening { kind, center: 1200, half: 245, sill: 0, spring: 6 }
  corners = corners_at([(5, 0), (5, 14), (2395, 14), (2395, 0)])
  job = finished(Sketch { corners, openings: [opening], bond: each(Bond.all) })

  // The head goes 110 mm into the wall at each side, and then there's a joint.
  for level in neighbors {
    joints = job.now.wall.courses[level].runs.flat_map(run => run.joints)
    for upright in [Span { from: 835, to: 845 }, Span { from: 1555, to: 1565 }] {
      expect joints.filter(joint => joint.distance_to(upright) < 30) == []
    }
  }

  expect job.now.wall.courses.flat_map(course => course.stacked) == []
}

test "a closer two courses down leaves room to clear the feet of an arch" {
  door = Opening { kind: :round, center: 3360, half: 605, sill: 0, spring: 19 }
  job = finished(Sketch { ..Facade.blank.sketch(), openings: [door], bond: each(Bond.all) })
  expect flags_by_course(job).sum() == 0
}

test "a change to a head takes down the two courses that were planned with its joints in view" {
  door = Opening { kind: :round, center: 3360, half: 605, sill: 0, spring: 19 }
  var job = finished(Sketch { ..Facade.blank.sketch(), openings: [door], bond: :flemish })
  expect job.revise(Sketch { ..job.sketch, openings: [Opening { ..door, spring: 20 }] }) == 17
  _ = job.finish()
  expect job.now == finished(job.sketch).now
}

test "a change ahead of the work takes nothing down" {
  var job = Job(Facade.blank.sketch())
  while job.now.wall.height() < 5 { _ = job.step() }
  window = Opening { kind: :window, center: 2000, half: 300, sill: 6, spring: 12 }
  expect job.revise(Sketch { ..job.sketch, openings: [window] }) is none
  _ = job.finish()
  expect job.now == finished(job.sketch).now
}

test "a change to what's built takes the wall down to it, and ends as a fresh start would" {
  var job = finished(Facade.chapel.sketch()), sketch = Facade.chapel.sketch()
  sketch.openings[1].center += 70

  // The sill is at level 10, and the course under it was planned with that in view.
  expect job.revise(sketch) == 9 and job.now.wall.height() == 9
  _ = job.finish()
  expect job.now == finished(sketch).now

  expect job.revise(Sketch { ..sketch, offset: 45 }) == 0 and job.now.wall.offset == 45
}

test "after any changes at any moments, the job goes on just as a fresh one would" (seed: Int) {
  set_time_limit(4m)
  var rng = random.new(seed)
  var sketch = samples.any_sketch(edit rng, 14)
  var job = Job(sketch), history: List<Sketch> = [sketch]
  for _ in 0..5 {
    for _ in 0..[0, 1, rng.below(40), rng.below(400), 2000][rng.below(5)] { _ = job.step() }

    if rng.below(4) == 0 {
      sketch = history[rng.below(history.size)]
    } else {
      samples.change(edit sketch, edit rng, 14)
    }

    history.push(sketch)
    before = copy job.now
    if job.revise(sketch) is some(level) {
      expect job.now.wall.courses == before.wall.courses[..level]
    } else {
      expect job.now == before
    }
  }

  _ = job.finish()
  expect job == finished(sketch)
}

test "no empty courses are left over when what called for them is rubbed out" {
  wall = Sketch { corners: corners_at([(0, 0), (0, 3), (950, 3), (950, 0)]) }
  above_the_roof = Opening { kind: :window, center: 470, half: 180, sill: 6, spring: 9 }
  spike = corners_at([(0, 0), (0, 9), (0, 3), (950, 3), (950, 0)])
  (drawn, level) =
    each((Sketch { ..wall, openings: [above_the_roof] }, 3), (Sketch { corners: spike }, 2))
  var job = finished(drawn)
  expect job.now.wall.height() == 9
  expect job.revise(wall) == level
  _ = job.finish()
  expect job.now == finished(wall).now
}

test "dark bricks go where the brush went, and come from their own stock" {
  var sketch = Facade.blank.sketch()
  sketch.pattern.sweep(Point { x: 900, y: 200 }, Point { x: 1300, y: 200 }, 30.0, true)
  var job = Job(sketch), dark = List<(Int, Int)>()
  for deed in job.finish() {
    if deed is :laid_brick(laid) and laid.clay == :dark { dark.push((laid.level, laid.brick.from)) }
  }

  expect dark == [(2, 845), (2, 1085)] and job.now.dark.drawn == 2

  // Brushing the sky changes nothing, and brushing the wall takes it down to the brush.
  sketch.pattern.sweep(Point { x: 100, y: 0 }, Point { x: 100, y: 4000 }, 95.0, true)
  expect job.revise(sketch) is none
  sketch.pattern.sweep(Point { x: 900, y: 1000 }, Point { x: 900, y: 2000 }, 30.0, true)
  expect job.revise(sketch) == 12
}

// A small wall with any corners, even ones that cross, and openings that needn't be inside it.
fn odd_sketch(bond: Bond, points: [(u8, u8)], holes: [(Kind, u8, u8, u8)]) -> Sketch {
  between = points[..min(points.size, 5)].map(((x, y)) => (Int(x) * 9, Int(y) % 24))
  var sketch = Sketch { corners: corners_at([(0, 0), (0, 22), (2300, 22), (2300, 0)]), bond }
  for (kind, x, y, width) in holes {
    bottom = Int(y) % 8
    opening = Opening.in_box(kind, Span.around(500 + Int(x) * 5, 180 + width), bottom, bottom + 10)
    if sketch.refusal(opening) is none { sketch.openings.push(opening) }
  }

  Sketch { ..sketch, corners: corners_at([(0, 0), (100, 20)] + between + [(2200, 20), (2300, 0)]) }
}

// Whether a point is in an opening's lintel or ring, worked out afresh from its circles.
fn is_in_head(opening: Opening, x: Int, y: Int) -> Bool {
  (across, up) = ((x - opening.center).abs(), y - opening.spring * gauge)
  if opening.kind == :window { return across <= opening.half + 120 and 0 <= up <= 2 * gauge }
  arc = opening.arc()
  radius = F64((across + arc.back).pow(2) + (up + arc.drop).pow(2)).sqrt()
  F64(arc.radius) <= radius <= F64(arc.radius + opening.depth() + 11)
}

test "whatever is drawn, each brick goes on something that's already there" (
  bond: Bond,
  points: List<(u8, u8)>,
  holes: List<(Kind, u8, u8, u8)>,
) {
  set_time_limit(2m)
  var job = Job(odd_sketch(bond, points, holes)), laid = List<Laid>(), closed = List<Opening>()
  for deed in job.finish() {
    if deed is :laid_stone(opening, number, count) and number == count - 1 { closed.push(opening) }
    :laid_brick(new) = deed else continue
    x = new.brick.middle()
    on_brick = laid.any(it => it.level == new.level - 1 and it.brick.span().widened(7).has(x))
    on_head = closed.any(it => is_in_head(it, x, new.level * gauge - 10))
    expect new.level == 0 or on_brick or on_head
    expect not laid.any(
      it => it.level == new.level and it.brick.span().distance_to(new.brick.span()) < 0
    )
    laid.push(new)
  }

  // All that was sketched is either built or flagged, and the stock accounts for what was built.
  for level, course in job.now.wall.courses {
    omitted = job.now.omissions.filter(it => it.level == level).map(it => it.span)
    wanted = job.sketch.slice(level).section.spans
    built = course.runs.map(run => run.span)
    expect span.without(wanted, built + omitted) == [] and span.without(built, wanted) == []
  }

  expect job.now.red.in_wall + job.now.red.trimmings.sum()
    == laid.sum(it => if it.brick.is_cut() { Int(it.brick.length) } else { stretcher })
}
