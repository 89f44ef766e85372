import ./sketch { Corner, Sketch }

test "a wall's figures, worked out by hand" {
  // Each course is one piece of 100. The first leaves 127, and the second takes that and leaves 24.
  corners = [(0, 0), (0, 3), (100, 3), (100, 0)].map(((x, level)) => Corner { x, level })
  var job = Job(Sketch { corners })
  expect Tally.of(job, false).headline() == "Setting out"
  _ = job.step()
  expect Tally.of(job, false).headline() == "Laying course 1 of 3"
  while job.step() is not none {}

  // The waste is that 24 and three cuts of 3, out of 460.
  expect Tally.of(job, true) == Tally { stage: :finished, bricks: 2, cuts: 3, reuses: 1, waste: 71 }
}
