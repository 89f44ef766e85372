// The figures that the page shows about a job.
import ./brick { stretcher }
import ./hatching
import ./job { Job }

pub type Stage = course(number: Int, of: Int) | arch | lintel | finished

// `waste` is in tenths of a percent of all the bricks that were drawn. `stacked` counts the flagged
// joints, and `unsupported` the spots that were left out.
pub data Tally {
  stage: Stage = :course(0, 0),
  bricks: Int = 0,
  cuts: Int = 0,
  reuses: Int = 0,
  waste: Int = 0,
  stacked: Int = 0,
  unsupported: Int = 0,
}

pub fn Tally.of(job: Job, is_finished: Bool) -> Tally {
  (wall, red, dark) = (job.now.wall, job.now.red, job.now.dark)
  bricks = red.drawn + dark.drawn
  Tally {
    stage: if is_finished { :finished } else { stage_of(job) },
    bricks,
    cuts: red.cuts + dark.cuts,
    reuses: red.reuses + dark.reuses,
    waste: in_thousandths(red.waste() + dark.waste(), max(bricks * stretcher, 1)),
    stacked: wall.courses.sum(course => course.stacked.size),
    unsupported: hatching.count_spots(job.now.omissions),
  }
}

fn in_thousandths(part: Int, whole: Int) -> Int {
  require part >= 0 and whole > 0

  // No other number of thousandths is nearer.
  claim -whole < 2 * (result * whole - part * 1000) <= whole

  (part * 2000 + whole) / (whole * 2)
}

fn stage_of(job: Job) -> Stage {
  if job.now.wall.heads.first_where(head => not head.is_closed()) is some(head) {
    return if head.opening.kind == :window { :lintel } else { :arch }
  }

  :course(job.now.wall.height(), job.sketch.height())
}

pub fn Tally.headline(self) -> Text {
  match @stage {
    :course(0, _) => "Setting out"
    :course(number, of) => "Laying course {number} of {of}"
    :arch => "Turning an arch"
    :lintel => "Setting a lintel"
    :finished if @stacked + @unsupported > 0 => "Finished, as far as it can be"
    :finished => "Finished"
  }
}
