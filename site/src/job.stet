// Builds a sketch, one deed at a time. There's no clock here, and nothing is drawn.
import ./brick { Brick }
import ./head { Head }
import ./opening { Opening }
import ./pattern { Clay }
import ./planner
import ./prices { Brief }
import ./sketch { Sketch }
import ./span { Span }
import ./stock { Source, Stock }
import ./wall { Wall }

// How far a course may stand out beyond what's under it.
pub const corbel = 45

pub data Laid { level: Int, brick: Brick, clay: Clay, source: Source }

pub type Deed =
  | planned_course
  | laid_brick(Laid)
  | began_head
  | laid_stone(opening: Opening, number: Int, count: Int)
  | struck_form(Opening)

// A part of the sketch that was left out, because there's nothing to build it on.
pub data Omission { level: Int, span: Span }

// `due` are the heads to begin before the next course.
pub data Progress {
  wall: Wall,
  red: Stock = Stock(),
  dark: Stock = Stock(),
  omissions: List<Omission> = [],
  due: List<Opening> = [],
}

// `earlier` has the progress as it was at the start of each level, to go back to.
pub type Job {
  pub readonly sketch: Sketch,
  pub readonly now: Progress,
  earlier: List<Progress> = [],
}

pub fn Job.new(take sketch: Sketch) -> Job {
  now = Progress { wall: Wall(sketch.offset) }
  Job { sketch, now }
}

// Does the next thing, or returns none if the wall is finished.
pub fn Job.step(edit self) -> Deed? {
  if @now.wall.lay_brick() is some(brick) { return :laid_brick(@supply(brick)) }
  if @tend_heads() is some(deed) { return deed }

  level = @now.wall.height()
  if @earlier.size == level {
    @now.due = @sketch.slice(level).heads
    @earlier.push(copy @now)
  }

  if @now.due.pop() is some(opening) {
    @now.begin_head(opening)
    return :began_head
  }

  if level >= @sketch.height() { return @strike_form(_ => true) }
  @now.begin_course(@sketch)
  :planned_course
}

fn Job.supply(edit self, brick: Brick) -> Laid {
  spec bench = if result.clay == :dark { old @now.dark.offcuts } else { old @now.red.offcuts }
  claim (result.source == :whole) == not brick.is_cut()

  // No brick is opened for a piece that an offcut of its color could have made.
  claim if result.source == :new_brick {
    every offcut in bench { offcut < brick.length }
  }

  level = @now.wall.height() - 1
  clay = @sketch.pattern.clay_for(brick, level)
  edit stock = if clay == :dark { @now.dark } else { @now.red }
  var source = Source.whole
  if brick.is_cut() { source = stock.cut(brick.length) } else { stock.take_whole() }
  Laid { level, brick, clay, source }
}

// A form stays until the wall has risen over its arch, and holds the ring's sides in.
fn Job.tend_heads(edit self) -> Deed? {
  claim @now.wall.unlaid == old @now.wall.unlaid

  if @now.wall.heads.find_where(head => not head.is_closed()) is some(at) {
    @now.wall.lay_stone(at)
    head = @now.wall.heads[at]
    return :laid_stone(head.opening, head.laid - 1, head.stones)
  }

  height = @now.wall.height()
  @strike_form(opening => opening.top() + 1 < height)
}

fn Job.strike_form(edit self, is_ready: fn(Opening) -> Bool) -> Deed? {
  at = try @now.wall.heads.find_where(head => head.has_form and is_ready(head.opening))
  @now.wall.strike_form(at)
  :struck_form(@now.wall.heads[at].opening)
}

fn Progress.begin_head(edit self, opening: Opening) {
  proved require @wall.unlaid.is_empty()

  if not @wall.begin_head(Head(opening)) {
    @omissions.push(Omission { level: opening.head_level(), span: opening.extent() })
  }
}

fn Progress.begin_course(edit self, sketch: Sketch) {
  proved require @wall.unlaid.is_empty()

  level = @wall.height()
  slice = sketch.slice(level)
  bed = @wall.bed() else copy slice.spans
  in_reach = span.shared(slice.spans, span.merged(bed.map(part => part.widened(corbel))))
  runs = in_reach.filter_map(part => planner.plan(Brief {
    span: part,
    slots: sketch.setting_out().slots(level, part),
    square: copy slice.square,
    bed: copy bed,
    joints_below: @wall.top_joints(),
    offset: @wall.offset,
  }))

  @wall.begin_course(runs)
  for part in span.without(slice.spans, @wall.courses[level].runs.map(run => run.span)) {
    @omissions.push(Omission { level, span: part })
  }
}

// Changes the sketch, and takes the wall down to the lowest course that's affected. Returns the
// level that it was taken down to, or none if all the changes are still ahead of the work.
pub fn Job.revise(edit self, take sketch: Sketch) -> Int? {
  before = replace(edit @sketch, sketch)
  if before.setting_out() != @sketch.setting_out() or before.offset != @sketch.offset {
    self = Job(@sketch)
    return 0
  }

  for level in 0..@earlier.size {
    if before.slice(level) != @sketch.slice(level) {
      @now = @earlier[level]
      @earlier.truncate(level)
      return level
    }
  }

  none
}
