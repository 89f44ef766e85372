// Builds a sketch, one deed at a time. There's no clock here, and nothing is drawn.
import ./progress { Deed, Progress }
import ./sketch { Sketch }

// `earlier` has the progress as it was at the start of each level, to go back to.
pub type Job {
  pub readonly sketch: Sketch,
  pub readonly now: Progress,
  earlier: List<Progress> = [],
}

pub fn Job.new(take sketch: Sketch) -> Job {
  now = Progress(sketch.offset)
  Job { sketch, now }
}

// Does the next thing, or returns none if the wall is finished.
pub fn Job.step(edit self) -> Deed? {
  if @now.step() is some(deed) { return deed }
  if not @now.needs_slice() { return none }

  @earlier.push(copy @now)
  @now.take_up(@sketch.slice(@now.wall.height()))
  @now.step()
}

// Changes the sketch, and takes the wall down to the lowest course that's affected. Returns the
// level that it was taken down to, or none if all the changes are still ahead of the work.
pub fn Job.revise(edit self, take sketch: Sketch) -> Int? {
  if sketch.offset != @sketch.offset {
    self = Job(sketch)
    return 0
  }

  @sketch = sketch
  for level in 0..@earlier.size {
    if @now.slices[level] != @sketch.slice(level) {
      @now = @earlier[level]
      @earlier.truncate(level)
      return level
    }
  }

  none
}
