// Builds a sketch, one deed at a time. There's no clock here, and nothing is drawn.
import ./history
import ./progress { Deed, Progress }
import ./sketch { Sketch }

// `earlier` has the progress as it was at the start of each level, to go back to.
pub type Job {
  pub readonly sketch: Sketch,
  pub readonly now: Progress,
  earlier: List<Progress> = [],
}
  // The work is always to the sketch as it is now, however that has been changed.
  claim @now.wall.offset == @sketch.offset
  claim every level, slice in @now.slices {
    @sketch.slice(level) returns _ and slice == @sketch.slice(level)
  }
  // Changes leave no trace: a job that had never been changed could be just where this one is.
  claim history.is_fresh(@now) and (every start in @earlier { history.is_fresh(start) })
  claim @earlier.size == @now.slices.size
  claim every level, start in @earlier {
    start.wall.offset == @sketch.offset
      and start.slices == @now.slices[..level]
      and level <= @now.wall.courses.size
      and start.wall.courses == @now.wall.courses[..level]
  }

pub fn Job.new(take sketch: Sketch) -> Job {
  now = Progress(sketch.offset)
  proof history.bare_ground_is_fresh(now)
  Job { sketch, now }
}

// Does the next thing, or returns none if the wall is finished.
pub fn Job.step(edit self) -> Deed? {
  claim if result is none { @now.is_finished() }
  claim if (old @now).is_finished() { result is none and identical(self, old self) }

  if advance(edit @now) is some(deed) { return deed }
  if not @now.needs_slice() { return none }

  spec before = @now
  @earlier.push(copy @now)
  @now.take_up(@sketch.slice(@now.wall.height()))
  proof history.stays_fresh(before, @now)
  advance(edit @now)
}

fn advance(edit now: Progress) -> Deed? {
  proved require history.is_fresh(now)
  claim history.is_fresh(now)
  claim history.stepped(old now) returns _
    and history.stepped(old now).is_done == (result is not none)

  spec before = now
  deed = try now.step()
  proof history.stays_fresh(before, now)
  deed
}

// Changes the sketch, and takes the wall down to the lowest course that's affected. Returns the
// level that it was taken down to, or none if all the changes are still ahead of the work.
pub fn Job.revise(edit self, take sketch: Sketch) -> Int? {
  claim @sketch == old sketch
  claim if result is none { @now == old @now }
  claim if @sketch.offset != old @sketch.offset { result == 0 }

  // No more is taken down than has to be, and what's below that stays as it was.
  claim if result is some(level) { @now.wall.courses == (old @now).wall.courses[..level] }
  claim if result is some(level) and @sketch.offset == old @sketch.offset {
    (old @now).slices[level] != @sketch.slice(level)
  }

  if sketch.offset != @sketch.offset {
    self = Job(sketch)
    return 0
  }

  @sketch = sketch
  for level in 0..@earlier.size {
    if @now.slices[level] != @sketch.slice(level) {
      @now = @earlier[level]
      @earlier.truncate(level)
      return level
    }
  }

  none
}

// A finished wall reaches the top of the sketch. All of each course is built or hatched, and so is
// every arch and lintel.
pub proof fn nothing_is_missed(job: Job) {
  require job.now.is_finished()

  spec courses = job.now.wall.courses
  claim courses.size == max(job.sketch.height(), 0)
  claim every level, course in courses {
    progress.is_accounted_for(job.sketch.slice(level), course, job.now.omissions, level)
  }

  claim every opening in job.sketch.openings {
    if opening.head_level() returns level and level >= 0 {
      progress.is_dealt_with(opening, job.now.wall.heads, job.now.omissions)
    }
  }

  prove every opening in job.sketch.openings {
    if opening.head_level() returns level and level >= 0 {
      level <= courses.size and job.now.slices[level].heads.has(opening)
    }
  }
}

// Two jobs that have finished the same sketch have the same wall, flags, stocks and figures,
// whatever changes either went through, and whenever they were made. One of them may be a fresh
// build.
pub proof fn ends_as_a_fresh_build(job: Job, fresh: Job) {
  require job.sketch == fresh.sketch and job.now.is_finished() and fresh.now.is_finished()
  claim job.now == fresh.now

  // Both have reached the top of the sketch, so they've taken up the same slices.
  prove job.now.slices == fresh.now.slices

  history.ends_alike(job.now, fresh.now)
}
