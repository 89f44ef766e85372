// The wall as it stands. Other modules can only change it through these methods, so its rules hold
// whatever the planner proposes and whatever the apprentice draws.
import ./balance { Balance, Block }
import ./brick { Brick, widest_joint }
import ./head { Head }
import ./run { Run }
import ./span { Span }

// - A run that's trimmed to a slope only rests on what's below where it has its `underside`, and
//   only carries the next course where it has its `full_height`.
// - `head_joints` are the upright joints between the runs and a lintel or an arch.
// - `stacked` are the joints that are flagged as unbuildable.
pub data Course {
  runs: List<Run>,
  underside: List<Span>,
  full_height: List<Span>,
  head_joints: List<Span>,
  stacked: List<Span>,
}

// `unlaid` are the bricks of the top course that are still to be put in place. The `balance` has a
// block for the ground, and for each run and head.
pub type Wall {
  pub readonly offset: Int,
  pub readonly courses: List<Course> = [],
  pub readonly heads: List<Head> = [],
  pub readonly unlaid: List<Brick> = [],
  balance: Balance = Balance(),
}
  // The runs of a course go from left to right, and never overlap or touch.
  claim every course in @courses { are_in_order(course.runs) }
  // The middle of every brick is over the ground, the course below, a lintel or a closed arch.
  claim every level, course in @courses {
    every run in course.runs {
      every brick in run.bricks { is_carried(@courses, @heads, level, middle_of(brick)) }
    }
  }
  claim every brick in @unlaid {
    is_carried(@courses, @heads, @courses.size - 1, middle_of(brick))
  }
  // So are the feet of every arch and lintel.
  claim every head in @heads {
    every foot in head.feet { is_carried(@courses, @heads, foot.level, foot.x) }
  }
  // No brick hangs in the air: its middle reaches down to what it's over.
  claim every course in @courses {
    every run in course.runs {
      every brick in run.bricks { reaches_down(brick, course.underside) }
    }
  }
  // A Balance always balances, and this one has just the ground, and each run and head once.
  claim @balance.blocks.has(balance.ground)
  claim every head in @heads { @balance.blocks.has(head.block) }
  claim every level, course in @courses {
    every run in course.runs {
      @balance.blocks.has(block_of(run, level, course.underside, course.full_height))
    }
  }
  claim @balance.blocks.size == 1 + @heads.size + @courses.sum(course => course.runs.size)
  // A joint keeps its distance from all those in the course below, or else it's flagged.
  claim every level in 1..@courses.size {
    every joint in all_joints(@courses[level]) {
      @courses[level].stacked.has(joint)
        or keeps_clear(joint, @courses[level], @courses[level - 1], @offset)
    }
  }
  // Nothing is flagged but a joint that doesn't keep its distance.
  claim every level, course in @courses {
    every joint in course.stacked {
      level > 0
        and all_joints(course).has(joint)
        and not keeps_clear(joint, course, @courses[level - 1], @offset)
    }
  }

pub spec fn are_in_order(runs: [Run]) -> Bool {
  every later in 0..runs.size {
    every earlier in 0..later { runs[earlier].span.to < runs[later].span.from }
  }
}

// No two bricks of a course are in the same place, or even touch, whichever runs they're in.
pub proof fn bricks_keep_apart(wall: Wall) {
  claim every course in wall.courses {
    every i, run in course.runs {
      every j, other_run in course.runs {
        every m, a in run.bricks {
          every n, b in other_run.bricks {
            (i == j and m == n) or a.from + a.length < b.from or b.from + b.length < a.from
          }
        }
      }
    }
  }
}

spec fn block_of(run: Run, level: Int, underside: List<Span>, full_height: List<Span>) -> Block {
  Block { level, span: run.span, is_run: true, underside, full_height }
}

// The wall would balance with this run, and with those of the `kept` runs that are to its left.
spec fn tips_nothing(
  run: Run,
  kept: [Run],
  before: [Block],
  level: Int,
  underside: List<Span>,
  full_height: List<Span>,
) -> Bool {
  opaque
  left = kept
    .filter(it => it.span.to < run.span.from)
    .map(it => block_of(it, level, underside, full_height))
  balance.is_balanced(before + left + [block_of(run, level, underside, full_height)])
}

spec fn middle_of(brick: Brick) -> Int { brick.from + brick.length / 2 }

spec fn reaches_down(brick: Brick, underside: [Span]) -> Bool {
  any part in underside { part.from <= middle_of(brick) <= part.to }
}

spec fn all_joints(course: Course) -> [Span] { brick_joints(course.runs) + course.head_joints }

// A gap of up to 13 mm between two runs, as at the foot of a notch, is a joint like any other.
spec fn brick_joints(runs: [Run]) -> [Span] {
  runs.flat_map(run => run.joints) + all_gaps(runs).filter(gap => gap.to - gap.from <= 13)
}

spec fn all_gaps(runs: [Run]) -> [Span] {
  range_list(1, runs.size).map(i => Span { from: runs[i - 1].span.to, to: runs[i].span.from })
}

// A lintel is two courses high, and the joint at its end doesn't stack on itself.
spec fn keeps_clear(joint: Span, course: Course, below: Course, offset: Int) -> Bool {
  every other in all_joints(below) {
    joint.to + offset <= other.from
      or other.to + offset <= joint.from
      or (other == joint and course.head_joints.has(joint) and below.head_joints.has(joint))
  }
}

// A head only has a joint with a course where one of the runs comes up to it.
spec fn all_head_joints(heads: [Head], level: Int, runs: [Span]) -> [Span] {
  heads
    .flat_map(head => head.abutments)
    .filter(it => it.level == level)
    .map(it => it.joint)
    .filter(joint => runs.any(run => run.from <= joint.to and joint.from <= run.to))
}

spec fn is_carried(courses: [Course], heads: [Head], level: Int, x: Int) -> Bool {
  on_course = 1 <= level <= courses.size
    and (any run in courses[level - 1].runs { run.span.from <= x <= run.span.to })
    and (any part in courses[level - 1].full_height { part.from <= x <= part.to })
  on_head = any head in heads {
    head.laid == head.stones
      and (any ledge in head.ledges {
        ledge.level == level and ledge.span.from <= x <= ledge.span.to
      })
  }

  level == 0 or on_course or on_head
}

fn spans_of(runs: [Run]) -> List<Span> { runs.map(run => run.span) }

// The gaps between these runs that are narrow enough to be joints.
fn joints_between(runs: [Span]) -> List<Span> {
  claim result
    == range_list(1, runs.size)
      .map(i => Span { from: runs[i - 1].to, to: runs[i].from })
      .filter(gap => gap.to - gap.from <= 13)

  var joints = List<Span>()
  for i in 1..runs.size {
    gap = Span { from: runs[i - 1].to, to: runs[i].from }
    if gap.length() <= widest_joint { joints.push(gap) }
  }

  joints
}

pub fn Wall.new(offset: Int) -> Wall { Wall { offset } }

// The level of the next course.
pub fn Wall.height(self) -> Int { @courses.size }

pub fn Wall.top_joints(self) -> List<Span> {
  if @courses.last() is some(top) { top.joints() } else { [] }
}

// What the next course can be built on. It's none at first, when that's the whole of the ground.
pub fn Wall.bed(self) -> List<Span>? {
  top = try @courses.last()
  @bed_over(spans_of(top.runs), top.full_height, @height())
}

// What the course at a level could be built on, with these runs under it.
pub fn Wall.bed_over(self, runs: [Span], full_height: [Span], level: Int) -> List<Span> {
  var bed = span.shared(runs, full_height)
  for head in @heads {
    for ledge in head.ledges {
      if head.is_closed() and ledge.level == level { bed.push(ledge.span) }
    }
  }

  span.merged(bed)
}

// The joints that the next course would have beside these runs, however they were laid.
pub fn Wall.joints_beside(self, runs: [Span]) -> List<Span> {
  @head_joints(runs) + joints_between(runs)
}

fn Course.joints(self) -> List<Span> {
  claim result == all_joints(self)

  @runs.flat_map(run => run.joints) + joints_between(spans_of(@runs)) + @head_joints
}

// The joints that are too close to one in the course below.
fn Course.stacked_on(self, below: Course, offset: Int) -> List<Span> {
  claim every joint in all_joints(self) {
    result.has(joint) or keeps_clear(joint, self, below, offset)
  }

  claim every joint in result {
    all_joints(self).has(joint) and not keeps_clear(joint, self, below, offset)
  }

  others = below.joints()
  @joints().filter(joint => {
    goes_on = @head_joints.has(joint) and below.head_joints.has(joint)
    others.any(other => joint.distance_to(other) < offset and not (goes_on and other == joint))
  })
}

fn Course.carries(self, x: Int) -> Bool {
  @runs.any(run => run.span.has(x)) and @full_height.any(part => part.has(x))
}

fn Wall.carries(self, level: Int, x: Int) -> Bool {
  claim result == is_carried(@courses, @heads, level, x)

  level == 0
    or (1 <= level <= @courses.size and @courses[level - 1].carries(x))
    or @heads.any(head => head.carries(level, x))
}

// The joints that the next course has with heads, if it has these runs.
fn Wall.head_joints(self, runs: [Span]) -> List<Span> {
  claim result == all_head_joints(@heads, @courses.size, runs)

  var joints = List<Span>()
  for it in @heads.flat_map(head => head.abutments) {
    if it.level == @height() and runs.any(run => run.distance_to(it.joint) <= 0) {
      joints.push(it.joint)
    }
  }

  joints
}

fn Wall.can_bear(self, run: Run, underside: [Span]) -> Bool {
  claim result == (every brick in run.bricks {
    is_carried(@courses, @heads, @courses.size, middle_of(brick)) and reaches_down(brick, underside)
  })

  run.bricks.all(
    brick => @carries(@height(), brick.middle()) and underside.any(part => part.has(brick.middle()))
  )
}

// Takes the runs from left to right, and returns those that tip nothing.
fn keep_balanced(
  edit weighed: Balance,
  runs: [Run],
  level: Int,
  underside: List<Span>,
  full_height: List<Span>,
) -> List<Run> {
  proved require are_in_order(runs)
  claim are_in_order(result) and (every run in result { runs.has(run) })
  claim weighed.blocks
    == old weighed.blocks + result.map(it => block_of(it, level, underside, full_height))
  claim every run in runs {
    result.has(run) == tips_nothing(run, result, old weighed.blocks, level, underside, full_height)
  }

  var kept = List<Run>()
  for at, run in runs {
    invariant weighed.blocks
      == old weighed.blocks + kept.map(it => block_of(it, level, underside, full_height))
    invariant every it in runs[..at] {
      kept.has(it) == tips_nothing(it, kept, old weighed.blocks, level, underside, full_height)
    }

    prove every it in kept { it.span.to < run.span.from }
    prove kept.filter(it => it.span.to < run.span.from) == kept
    if weighed.add(Block { level, span: run.span, is_run: true, underside, full_height }) {
      kept.push(run)
    }
  }

  kept
}

// Begins a course with those of the runs whose bricks all rest on something and that tip nothing,
// and flags its stacked joints.
pub fn Wall.begin_course(
  edit self,
  proposed: [Run],
  take underside: List<Span>,
  take full_height: List<Span>,
) {
  proved require @unlaid.is_empty() and are_in_order(proposed)
  claim @courses.size == old @courses.size + 1 and @courses[..old @courses.size] == old @courses
  claim @courses[old @courses.size].underside == old underside
  claim @courses[old @courses.size].full_height == old full_height
  claim every run in proposed {
    @courses[old @courses.size].runs.has(run)
      == ((every brick in run.bricks {
        is_carried(old @courses, old @heads, old @courses.size, middle_of(brick))
          and reaches_down(brick, old underside)
      })
        and tips_nothing(
          run,
          @courses[old @courses.size].runs,
          old @balance.blocks,
          old @courses.size,
          old underside,
          old full_height,
        ))
  }

  claim every run in @courses[old @courses.size].runs { proposed.has(run) }
  claim @courses[old @courses.size].head_joints == all_head_joints(
    @heads,
    old @courses.size,
    @courses[old @courses.size].runs.map(run => run.span),
  )
  claim @unlaid == @courses[old @courses.size].runs.flat_map(run => run.bricks)

  carried = proposed.filter(run => @can_bear(run, underside))
  var weighed = copy @balance
  runs = keep_balanced(edit weighed, carried, @height(), underside, full_height)
  head_joints = @head_joints(spans_of(runs))
  var course = Course { runs, underside, full_height, head_joints, stacked: [] }
  if @courses.last() is some(below) { course.stacked = course.stacked_on(below, @offset) }
  @unlaid = runs.flat_map(run => run.bricks)
  prove every brick in @unlaid {
    is_carried(@courses, @heads, @courses.size, middle_of(brick))
  }

  @courses.push(course)
  @balance = weighed
}

// The bricklayer works to the right along one course, and back along the next.
pub fn Wall.lay_brick(edit self) -> Brick? {
  claim (result is none) == (old @unlaid).is_empty()
  claim if result is some(brick) { is_permutation(@unlaid + [brick], old @unlaid) }

  if @unlaid.is_empty() { return none }
  @unlaid.remove(if @height() % 2 == 1 { 0 } else { @unlaid.size - 1 })
}

// Returns false if the head would have nothing to stand on.
pub fn Wall.begin_head(edit self, take head: Head) -> Bool {
  proved require @unlaid.is_empty()
  claim result == (every foot in head.feet { is_carried(@courses, old @heads, foot.level, foot.x) })
  claim @heads == (if result { old @heads + [head] } else { old @heads })
  claim @unlaid.is_empty()

  if not head.feet.all(foot => @carries(foot.level, foot.x)) { return false }
  _ = @balance.add(head.block)
  @heads.push(head)
  true
}

pub fn Wall.lay_stone(edit self, head: Int) { @heads[head].lay_stone() }

pub fn Wall.strike_form(edit self, head: Int) { @heads[head].strike_form() }
