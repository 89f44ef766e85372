import random
import ./bond { Bond }
import ./doors { Filling }
import ./facades { Facade }
import ./helpers { corners_at }
import ./lens { Lens }
import ./opening { Opening }
import ./outline { Point }
import ./samples
import ./stencil { Hole }

fn World.run_for(edit self, seconds: Int, pace: F32) {
  for _ in 0..seconds * 10 { @step(0.1, pace) }
}

test "the apprentice climbs with the wall, and comes down beside it at the end" {
  var world = World(Facade.merchant.sketch())
  world.run_for(10, 4)
  expect 500 < world.apprentice.at.y < F32(world.job.now.wall.height() * gauge)
  expect 725 < world.apprentice.at.x < 5995

  world.run_for(25, 16)
  expect world.is_finished and world.apprentice.at.y < 1 and world.apprentice.at.x > 6300
}

// Whether any of the apprentice is on or beyond the side of a phone's picture.
fn World.is_apprentice_cut_off(self) -> Bool {
  phone = Lens.fitting(vec2(390, 390), 1)
  (left, right) = (phone.place_at(vec2(0, 0)).x, phone.place_at(vec2(1, 0)).x)
  for up in 0..1500 by 10 {
    for x in [left, right] {
      if @apprentice.color_at(vec2(x, @apprentice.at.y + F32(up)), @light(), phone).a > 0 {
        return true
      }
    }
  }

  not (left < @apprentice.at.x < right)
}

test "on a phone the apprentice is wholly in the picture, at work and at rest" {
  set_time_limit(4m)
  (left, right) = each((365, 6355), (0, 6720), (0, 350), (6370, 6720))
  corners = corners_at([(left, 0), (left, 12), (right, 12), (right, 0)])
  var world = World(Sketch { corners })
  for bond in [Bond.flemish, Bond.english] {
    world.follow(Sketch { corners, bond })
    while not world.is_finished or world.admired < 10 {
      world.step(0.1, 1)
      expect not world.is_apprentice_cut_off()
    }

    expect world.is_apprentice_in_front()
  }
}

test "the pieces on show are those of the wall, even after part of it is taken down" {
  var world = World(Facade.chapel.sketch()), sketch = Facade.chapel.sketch()
  world.run_for(4, 16)
  _ = sketch.openings.remove(1)
  world.follow(sketch)
  world.run_for(12, 16)

  wall = world.job.now.wall
  bricks = wall.courses.sum(course => course.runs.sum(run => run.bricks.size))
  expect world.masonry.in_wall().size == bricks + wall.heads.sum(head => head.stones)
  expect world.masonry.in_air().is_empty() and world.fittings.size == 3
}

test "a moved window gets a new frame, even if its lintel is set again in the same frame" {
  window = Opening { kind: :window, center: 2000, half: 300, sill: 0, spring: 2 }
  corners = corners_at([(1000, 0), (1000, 6), (3000, 6), (3000, 0)])
  var world = World(Sketch { corners, openings: [window] })
  world.finish()
  moved = Opening { ..window, center: 2100 }
  world.follow(Sketch { corners, openings: [moved] })
  world.step(0.25, 16)
  expect world.fittings.map(it => it.hole) == [Hole.of(moved)]
}

test "a doorway that stays standing gains or loses its door, as a stranded one goes or comes" {
  wide = Opening { kind: :window, center: 2000, half: 600, sill: 0, spring: 2 }
  stranded = Opening { ..wide, center: 5000, spring: 9 }
  corners = corners_at([(1000, 0), (1000, 10), (3000, 10), (3000, 0)])
  var world = World(Sketch { corners, openings: [wide, stranded] })
  world.finish()

  // The work is paused, so nothing is built again.
  world.follow(Sketch { corners, openings: [wide] })
  world.step(0.25, 0)
  expect world.fittings.map(it => it.filling) == [Filling.door]
  world.follow(Sketch { corners, openings: [wide, stranded] })
  world.step(0.25, 0)
  expect world.fittings.map(it => it.filling) == [Filling.archway]
}

fn World.finish(edit self) {
  while not @is_finished { @step(0.25, 16) }
  @run_for(1, 16)
}

test "a finished wall is still finished if the sky is brushed while the work is paused" {
  var sketch = Sketch { corners: corners_at([(1000, 0), (1000, 6), (3000, 6), (3000, 0)]) }
  var world = World(sketch)
  world.finish()
  sketch.pattern.sweep(Point { x: 1000, y: 2000 }, Point { x: 2000, y: 2000 }, 90.0, true)
  world.follow(sketch)
  world.step(0.25, 0)
  expect world.tally().headline() == "Finished"
}

test "after any changes, what's on show ends as it would have on a fresh site" (seed: Int) {
  set_time_limit(4m)
  var rng = random.new(seed)
  var sketch = samples.any_sketch(edit rng, 14)
  var world = World(sketch)
  for _ in 0..4 {
    for _ in 0..rng.below(16) { world.step(0.25, 16) }
    samples.change(edit sketch, edit rng, 14)
    world.follow(sketch)
  }

  var fresh = World(sketch)
  world.finish()
  fresh.finish()
  expect world.masonry.in_wall() == fresh.masonry.in_wall() and world.tally() == fresh.tally()
  expect world.fittings.map(it => it.hole) == fresh.fittings.map(it => it.hole)
  expect world.fittings.map(it => it.filling) == fresh.fittings.map(it => it.filling)
}

test "after any change while paused, the wall is called finished just if there's nothing to do" (
  seed: Int,
) {
  set_time_limit(4m)
  var rng = random.new(seed)
  var sketch = samples.any_sketch(edit rng, 8)
  var world = World(sketch)
  world.finish()
  samples.change(edit sketch, edit rng, 14)
  world.follow(sketch)
  world.step(0.25, 0)

  var rest = copy world.job
  expect (world.tally().stage == :finished) == (rest.step() is none)
}
