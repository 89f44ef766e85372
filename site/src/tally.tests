import ./facades { Facade }
import ./helpers { corners_at, tally_of }
import ./sketch { Sketch }

test "a wall's figures, worked out by hand" {
  // Each course is one piece of 100. The first leaves 127, and the second takes that and leaves 24.
  corners = corners_at([(0, 0), (0, 3), (100, 3), (100, 0)])
  var job = Job(Sketch { corners })
  expect Tally.of(job, false).headline() == "Setting out"
  _ = job.step()
  expect Tally.of(job, false).headline() == "Laying course 1 of 3"
  while job.step() is not none {}

  // The waste is that 24 and three cuts of 3, out of 460, which is 7.17%.
  expect Tally.of(job, true) == Tally { stage: :finished, bricks: 2, cuts: 3, reuses: 1, waste: 72 }
}

test "the corners that are trimmed off for slopes and arches are waste" {
  corners = corners_at([(365, 0), (365, 30), (6355, 32), (6355, 0)])
  expect 11 <= tally_of(Sketch { corners, bond: :stretcher }).waste <= 13
  expect 23 <= tally_of(Facade.chapel.sketch()).waste <= 29
}

test "waste is rounded to the nearest tenth of a percent" {
  // In English bond it's 300 mm, out of 1,490 bricks.
  expect tally_of(Sketch { ..Facade.blank.sketch(), bond: :english }).waste == 1
  expect tally_of(Facade.blank.sketch()).waste == 0
}
