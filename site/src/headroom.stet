// The room that a run leaves the next course, to clear the joints of the heads above that.
//
// One of that course's bricks has to pass under each such joint. So the course is followed for two
// stretchers on either side, with each of its joints as far to the right as it can go without a
// flag. A *milestone* is how far its next brick could then reach. To get past one, the course needs
// a joint within that reach, and a brick beyond the joint.
import ./brick { stretcher, tightest_joint, widest_joint }
import ./prices { Brief, Prices, flag_above, impossible, shortest_closer }
import ./run { Run }
import ./span { Span }

// From the start of one joint to the end of the next brick.
const stride = tightest_joint + stretcher
const longest_stride = widest_joint + stretcher

// The course has this milestone next if it can get as far as `from`, and not as far as the next's.
// That's the same as `reach`, except that each stretch is taken up where the last was left.
data Milestone { from: Int, reach: Int }

// `places` are the millimeters at which a joint of the next course could begin, but for this run's
// own joints. A course that can get as far as `end` is past all the `milestones`. Its methods
// measure from the left end of the run, and take the index of the course's `next_milestone`.
pub type Headroom {
  run: Span,
  offset: Int,
  places: List<Span> = [],
  milestones: List<Milestone> = [],
  end: Int = 0,
}

pub fn Headroom.new(brief: Brief, next_runs: [Brief]) -> Headroom {
  var room = Headroom { run: brief.span, offset: brief.offset }
  for next in next_runs {
    joints = next.joints_above.filter(joint => joint.distance_to(next.span) < 0)
    around = span.merged(joints.map(it => it.widened(2 * stretcher)))
    for stretch in span.shared(around, [next.span]) {
      if stretch.length() > stretcher and stretch.distance_to(brief.span) < 0 {
        room.follow(stretch, places_in(stretch, next))
      }
    }
  }

  room
}

// Asks nothing of the run.
pub fn Headroom.waived(self) -> Headroom { Headroom { run: @run, offset: @offset } }

// Where a joint would get no flag, and leave enough for a brick at each end of its run.
fn places_in(stretch: Span, next: Brief) -> List<Span> {
  (prices, left) = (Prices(next), next.span.from)
  var places = List<Span>()
  for x in stretch.from - left..min(stretch.to - left, prices.size - tightest_joint) {
    rest = prices.size - x - tightest_joint
    is_clear = prices.joint(x, tightest_joint) < flag_above
      and (x > stretcher or (x > 0 and prices.brick(0, x) < impossible))
      and (rest > stretcher or prices.brick(x + tightest_joint, rest) < impossible)
    if is_clear { places.push(Span { from: left + x, to: left + x + 1 }) }
  }

  span.merged(places)
}

// A reach only needs a milestone if it's a place for a joint. Among those, it has to be a stride
// from another, or else be the last before a gap.
fn Headroom.follow(edit self, stretch: Span, take places: List<Span>) {
  @milestones.push(Milestone { from: @end, reach: stretch.from + stretcher })
  for part in places {
    for x in max(part.from, stretch.from + stretcher + 1)..part.to {
      if x == part.to - 1 or places.any(it => it.from <= x - stride < it.to) {
        @milestones.push(Milestone { from: x, reach: x })
      }
    }
  }

  @places.append(places)
  @end = stretch.to
}

pub fn Headroom.is_settled(self, next_milestone: Int) -> Bool { next_milestone == @milestones.size }

fn Headroom.milestone_for(self, reach: Int) -> Int {
  if reach >= @end {
    @milestones.size
  } else {
    @milestones.partition_point(it => it.from <= reach) - 1
  }
}

// The most milestones that `milestones_at` can give for one place, where being past them all counts
// as one more. No two have the same reach, so there's at most one for each millimeter from a joint
// behind that place to a stride ahead, with both ends counted, and then the first that's beyond.
pub fn Headroom.most_at_once(self) -> Int {
  millimeters = widest_joint + 1 + longest_stride
  min(@milestones.size, millimeters) + 1
}

// The first and the last milestone that a plan could have next at `x`, which may be just past a
// joint.
pub fn Headroom.milestones_at(self, x: Int) -> (Int, Int) {
  if x == 0 or @milestones.is_empty() { return (0, 0) }
  at = @run.from + x
  (
    @milestones.partition_point(it => it.reach < at - widest_joint),
    @milestones.partition_point(it => it.reach <= at + longest_stride),
  )
}

// The milestone that's next after a brick, and the flags that it leaves the next course no way to
// avoid. A longer brick would do just the same, `up_to` that length.
pub data Crossing { next_milestone: Int, flags: Size, up_to: Int }

pub fn Headroom.past_brick(self, next_milestone: Int, x: Int, length: Int) -> Crossing {
  (from, to) = (@run.from + x, @run.from + x + length)

  // The next course's joints can begin from `first` to `last`. This run has none at its own ends.
  var first = if from == @run.from { from - longest_stride } else { from + @offset }
  last = if to == @run.to { @end } else { to - @offset - tightest_joint }

  // The answer stays the same until the end of the brick gets to `changes_at`.
  var next = next_milestone, flags = 0, changes_at = @run.to
  while @milestones.get(next) is some(now) {
    // A longer brick has room over it for a later joint. That's of no use to a milestone whose
    // whole reach is already clear, nor to another until a stride from that joint would get to it.
    if last < now.reach + widest_joint {
      first_useful = now.reach - stride
      changes_at = min(changes_at, first_useful + tightest_joint + @offset)
    }

    further =
      @last_joint(first, last, now.reach).map(joint => @milestone_for(joint + stride)) else next
    if further > next {
      // Another joint over the same brick would have to leave room for a closer.
      earliest = @places.first_where(it => it.to > first) else panic("a joint was just found")
      (next, first) = (further, max(earliest.from, first) + tightest_joint + shortest_closer)
    } else if now.reach < to or to == @run.to {
      (next, flags) = (max(@milestone_for(now.reach + longest_stride), next + 1), flags + 1)
    } else {
      break
    }
  }

  Crossing { next_milestone: next, flags, up_to: max(changes_at - from - 1, length) }
}

// The last place from `first` to `last` that's within reach. A wider joint ends where a tight one
// that began a little further on would.
fn Headroom.last_joint(self, first: Int, last: Int, reach: Int) -> Int? {
  part = try @places.last_where(it => max(it.from, first) <= min(it.to - 1, min(last, reach)))
  min(min(part.to - 1, last), reach + widest_joint - tightest_joint)
}

// Whether the next course could get past every head's joint with no flag, on this run.
pub fn Headroom.is_left_by(self, run: Run) -> Bool {
  var next_milestone = 0
  for brick in run.bricks {
    crossing = @past_brick(next_milestone, brick.from - @run.from, brick.length)
    if crossing.flags > 0 { return false }
    next_milestone = crossing.next_milestone
  }

  true
}
