// The work so far, and how it goes on. It sees the sketch only a slice at a time, so a change to
// the sketch can't matter to it unless one of those slices changes.
import ./brick { Brick }
import ./coursing
import ./head { Head }
import ./opening { Opening }
import ./pattern { Clay }
import ./sketch { Slice }
import ./span { Span }
import ./stock { Source, Stock }
import ./wall { Course, Wall }

pub data Laid { level: Int, brick: Brick, clay: Clay, source: Source }

pub type Deed =
  | planned_course
  | laid_brick(Laid)
  | began_head
  | laid_stone(opening: Opening, number: Int, count: Int)
  | struck_form(Opening)

// A part of the sketch that was left out, because there's nothing to build it on or it would tip
// the wall. It's the `head` of an opening, or else part of a course.
pub data Omission { level: Int, span: Span, head: Opening? = none }

// There's one of the `slices` for each level that's been taken up. `due` are the heads to begin
// before the next course.
pub type Progress {
  pub readonly wall: Wall,
  pub readonly red: Stock = Stock(),
  pub readonly dark: Stock = Stock(),
  pub readonly omissions: List<Omission> = [],
  pub readonly slices: List<Slice> = [],
  pub readonly due: List<Opening> = [],
}
  claim @wall.courses.size <= @slices.size <= @wall.courses.size + 1
  claim every slice in @slices { span.are_apart(slice.section.spans) }
  claim @due.is_empty() or @slices.size > @wall.courses.size
  claim every level in 0..@wall.courses.size { not @slices[level].is_past_top }
  claim every level, course in @wall.courses {
    course.underside == @slices[level].section.underside
  }
  claim every level, course in @wall.courses {
    course.full_height == @slices[level].section.full_height
  }
  // Each millimeter of a slice is built or hatched, but not both, and no other is either.
  claim every level, course in @wall.courses {
    is_accounted_for(@slices[level], course, @omissions, level)
  }
  claim every omission in @omissions {
    omission.head is not none or omission.level < @wall.courses.size
  }
  // Each arch and lintel is begun or hatched before the course that's beside it.
  claim every slice in @slices {
    every opening in slice.heads {
      @due.has(opening) or is_dealt_with(opening, @wall.heads, @omissions)
    }
  }
  claim @wall.courses.size > 0 or @wall.unlaid.is_empty()
  // What each stock counts as in the wall is just what the laid bricks of its color took from it.
  claim @red.in_wall == total_laid(@wall, @slices, :red, :millimeters)
  claim @dark.in_wall == total_laid(@wall, @slices, :dark, :millimeters)
  claim @red.cuts == total_laid(@wall, @slices, :red, :cuts)
  claim @dark.cuts == total_laid(@wall, @slices, :dark, :cuts)

type Measure = millimeters | cuts

// A header takes a whole brick, as a stretcher does. What's trimmed off a brick isn't in the wall.
spec fn share_of(brick: Brick, slice: Slice, clay: Clay, measure: Measure) -> Int {
  if pattern.clay_of(brick, slice.brushed) != clay { return 0 }
  is_whole = not brick.is_shaped and (brick.length == 230 or brick.length == 110)
  match measure {
    :millimeters => if is_whole { 230 } else { slice.length_kept(brick) }
    :cuts => if is_whole { 0 } else { 1 }
  }
}

spec fn total_of(bricks: [Brick], slice: Slice, clay: Clay, measure: Measure) -> Int {
  bricks.sum(brick => share_of(brick, slice, clay, measure))
}

spec fn total_planned(courses: [Course], slices: [Slice], clay: Clay, measure: Measure) -> Int {
  top = courses.size - 1
  if top < 0 or top >= slices.size { return 0 }
  total_planned(courses[..top], slices[..top], clay, measure)
    + total_of(courses[top].runs.flat_map(run => run.bricks), slices[top], clay, measure)
}

spec fn total_laid(built: Wall, slices: [Slice], clay: Clay, measure: Measure) -> Int {
  top = built.courses.size - 1
  if top < 0 or top >= slices.size { return 0 }
  total_planned(built.courses, slices[..top + 1], clay, measure)
    - total_of(built.unlaid, slices[top], clay, measure)
}

pub spec fn is_accounted_for(
  slice: Slice,
  course: Course,
  omissions: [Omission],
  level: Int,
) -> Bool {
  every x: Int {
    if span.is_in(slice.section.spans, x) {
      is_built(course, x) != is_hatched(omissions, level, x)
    } else {
      not is_built(course, x) and not is_hatched(omissions, level, x)
    }
  }
}

spec fn is_built(course: Course, x: Int) -> Bool {
  any run in course.runs { run.span.from <= x < run.span.to }
}

spec fn is_hatched(omissions: [Omission], level: Int, x: Int) -> Bool {
  any it in omissions {
    it.head is none and it.level == level and it.span.from <= x < it.span.to
  }
}

pub spec fn is_dealt_with(opening: Opening, heads: [Head], omissions: [Omission]) -> Bool {
  (any head in heads { head.opening == opening }) or (any it in omissions { it.head == opening })
}

pub fn Progress.new(offset: Int) -> Progress { Progress { wall: Wall(offset) } }

pub spec fn Progress.is_bare(self, offset: Int) -> Bool { self == Progress(offset) }

pub spec fn Progress.is_taken_up(self, before: Progress, slice: Slice) -> Bool {
  (@wall, @red, @dark, @omissions) == (before.wall, before.red, before.dark, before.omissions)
    and @slices == before.slices + [slice]
    and @due == slice.heads
}

// Whether each slice so far has its course, so that the next level needs a new one.
pub fn Progress.needs_slice(self) -> Bool { @slices.size == @wall.height() }

// Every brick and stone that the slices so far call for is laid.
pub spec fn Progress.is_caught_up(self) -> Bool {
  @wall.unlaid.is_empty()
    and @due.is_empty()
    and (every head in @wall.heads { head.laid == head.stones })
}

pub spec fn Progress.is_finished(self) -> Bool {
  @is_caught_up()
    and @slices.size > @wall.courses.size
    and @slices[@wall.courses.size].is_past_top
    and (every head in @wall.heads { not head.has_form })
}

pub fn Progress.take_up(edit self, take slice: Slice) {
  proved require @needs_slice() and span.are_apart(slice.section.spans)

  @due = slice.heads
  @slices.push(slice)
}

// Does the next thing, or returns none if the slices so far call for no more.
pub fn Progress.step(edit self) -> Deed? {
  claim @slices == old @slices and @wall.offset == old @wall.offset
  claim old @wall.courses.size <= @wall.courses.size
    and @wall.courses[..old @wall.courses.size] == old @wall.courses
  claim if result is none { identical(self, old self) }
  claim if result is none { @is_caught_up() }
  claim if result is none and not @needs_slice() { @is_finished() }
  claim if (old self).is_finished() { result is none }

  if @lay_brick() is some(laid) { return :laid_brick(laid) }
  if @tend_heads() is some(deed) { return deed }
  if @needs_slice() { return none }
  if @begin_head() { return :began_head }
  if @slices[@wall.height()].is_past_top { return @strike_form(_ => true) }

  @begin_course()
  :planned_course
}

fn Progress.lay_brick(edit self) -> Laid? {
  claim (result is none) == (old @wall.unlaid).is_empty()
  claim if result is none { identical(self, old self) }
  claim if result is some(laid) { (laid.source == :whole) == not laid.brick.is_cut() }
  claim if result is some(laid) {
    laid.clay == pattern.clay_of(laid.brick, @slices[laid.level].brushed)
  }

  // No brick is opened for a piece that an offcut of its color could have made.
  claim if result is some(laid) and laid.source == :new_brick {
    every offcut in (if laid.clay == :dark { old @dark } else { old @red }).offcuts {
      offcut < laid.brick.length
    }
  }

  brick = try @wall.lay_brick()
  level = @wall.height() - 1
  clay = pattern.clay_for(brick, @slices[level].brushed)
  edit stock = if clay == :dark { @dark } else { @red }
  var source = Source.whole
  if brick.is_cut() {
    source = stock.cut(brick.length, @slices[level].trimming(brick))
  } else {
    stock.take_whole()
  }

  Laid { level, brick, clay, source }
}

// A form stays until the wall has risen over its arch, and holds the ring's sides in.
fn Progress.tend_heads(edit self) -> Deed? {
  claim @wall.unlaid == old @wall.unlaid

  if @wall.heads.find_where(head => not head.is_closed()) is some(at) {
    @wall.lay_stone(at)
    head = @wall.heads[at]
    return :laid_stone(head.opening, head.laid - 1, head.stones)
  }

  height = @wall.height()
  @strike_form(opening => opening.top() + 1 < height)
}

fn Progress.strike_form(edit self, is_ready: fn(Opening) -> Bool) -> Deed? {
  at = try @wall.heads.find_where(head => head.has_form and is_ready(head.opening))
  @wall.strike_form(at)
  :struck_form(@wall.heads[at].opening)
}

// Returns false if no head is due.
fn Progress.begin_head(edit self) -> Bool {
  proved require @wall.unlaid.is_empty()

  opening = @due.pop() else return false
  if not @wall.begin_head(Head(opening)) {
    @omissions.push(Omission { level: opening.head_level(), span: opening.extent(), head: opening })
  }

  true
}

fn Progress.begin_course(edit self) {
  proved require @wall.unlaid.is_empty() and @due.is_empty() and not @needs_slice()
  proved require not @slices[@wall.courses.size].is_past_top

  level = @wall.height()
  slice = @slices[level]
  runs = coursing.plan_course(@wall, slice)
  @wall.begin_course(runs, slice.section.underside, slice.section.full_height)
  @omissions.append(left_out(slice, @wall.courses[level], level))
}

fn left_out(slice: Slice, course: Course, level: Int) -> List<Omission> {
  claim every it in result { it.level == level and it.head is none }
  claim every x: Int {
    is_hatched(result, level, x) == (span.is_in(slice.section.spans, x) and not is_built(course, x))
  }

  span.without(slice.section.spans, course.runs.map(run => run.span))
    .map(span => Omission { level, span })
}
