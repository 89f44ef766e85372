import ./facades { Facade }
import ./samples
import ./sketch { Corner, Sketch }

test "a wall's figures, worked out by hand" {
  // Each course is one piece of 100. The first leaves 127, and the second takes that and leaves 24.
  corners = [(0, 0), (0, 3), (100, 3), (100, 0)].map(((x, level)) => Corner { x, level })
  var job = Job(Sketch { corners })
  expect Tally.of(job, false).headline() == "Setting out"
  _ = job.step()
  expect Tally.of(job, false).headline() == "Laying course 1 of 3"
  while job.step() is not none {}

  // The waste is that 24 and three cuts of 3, out of 460, which is 7.17%.
  expect Tally.of(job, true) == Tally { stage: :finished, bricks: 2, cuts: 3, reuses: 1, waste: 72 }
}

fn waste_of(drawn: Sketch) -> Int {
  var job = Job(drawn)
  while job.step() is not none {}
  Tally.of(job, true).waste
}

test "the corners that are trimmed off for slopes and arches are waste" {
  corners = samples.corners_at([(365, 0), (365, 30), (6355, 32), (6355, 0)])
  expect 11 <= waste_of(Sketch { corners, bond: :stretcher }) <= 13
  expect 23 <= waste_of(Facade.chapel.sketch()) <= 29
}

test "waste is rounded to the nearest tenth of a percent" {
  // In English bond it's 300 mm, out of 1,490 bricks.
  expect waste_of(Sketch { ..Facade.blank.sketch(), bond: :english }) == 1
  expect waste_of(Facade.blank.sketch()) == 0
}
