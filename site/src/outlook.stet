// What a run has to leave for the next course: room for its slim runs, and headroom.
//
// A slim run has so few places for its joints that the course below can easily spoil them all. It
// can be laid with no flag if it has room for a first joint, and room for a last. Mostly those are
// the same joint. From left to right, each of these *needs* is either met by a brick that has no
// joint near one of its places, or lost.
import ./brick { stretcher, tightest_joint, widest_joint }
import ./headroom { Headroom }
import ./prices { Brief, Prices, impossible, no_headroom, spoiled_slim_run, stacked_joint }
import ./span { Span }

const longest_slim_run = 350

// Only the slim run that's overhead can be in doubt. So at any one place, the next need is its
// first, its last, or the one after those.
const most_needs_at_once = 3

// `firsts` and `lasts` are the millimeters at which those joints could begin.
pub data SlimRun { span: Span, firsts: List<Span>, lasts: List<Span> }

// Returns none unless the run is slim, has square ends, and can't be a single brick.
pub fn SlimRun.of(brief: Brief) -> SlimRun? {
  (run, size) = (brief.span, brief.span.length())
  has_square_ends = [run.from, run.to].all(end => brief.square.any(part => part.has(end)))
  if size > longest_slim_run or not has_square_ends { return none }

  prices = Prices(brief)
  if size <= stretcher and prices.brick(0, size) < impossible { return none }

  var firsts = List<Span>(), lasts = List<Span>()
  for x in 1..size - tightest_joint {
    if prices.joint(x, tightest_joint) >= stacked_joint { continue }
    (place, next) = (Span { from: run.from + x, to: run.from + x + 1 }, x + tightest_joint)
    if x <= stretcher and prices.brick(0, x) < impossible { firsts.push(place) }
    if size - next <= stretcher and prices.brick(next, size - next) < impossible {
      lasts.push(place)
    }
  }

  SlimRun { span: run, firsts: span.merged(firsts), lasts: span.merged(lasts) }
}

// Room for a joint at one of the `places`. It's no use to look before `opens`, and if there's no
// room, the plan goes on to the need at the index `after_run`.
data Need { places: List<Span>, opens: Int, after_run: Int }

fn Need.closes(self) -> Int { @places[@places.size - 1].to }

// Its methods measure from the left end of the run that's being planned.
pub type Outlook { run: Span, offset: Int, needs: List<Need>, pub readonly headroom: Headroom }

// How far a plan has got: the index of the first need that's neither met nor lost, and of the first
// of the headroom's milestones that the next course hasn't passed.
pub data Stage { next_need: Int = 0, next_milestone: Int = 0 }

// `next_runs` are all those of the next course, and `slim_runs` the slim ones among them.
// `neighbors` are the other runs of this course. What's over those is left to them.
pub fn Outlook.new(
  brief: Brief,
  slim_runs: [SlimRun] = [],
  next_runs: [Brief] = [],
  neighbors: [Span] = [],
) -> Outlook {
  var needs = List<Need>()
  for slim in slim_runs {
    (firsts, lasts) = (span.without(slim.firsts, neighbors), span.without(slim.lasts, neighbors))
    if slim.span.distance_to(brief.span) >= 0 or firsts.is_empty() or lasts.is_empty() { continue }

    wanted: List<List<Span>> = if firsts == lasts { [firsts] } else { [firsts, lasts] }
    after_run = needs.size + wanted.size
    for places in wanted {
      needs.push(Need { places, opens: firsts[0].from, after_run })
    }
  }

  Outlook { run: brief.span, offset: brief.offset, needs, headroom: Headroom(brief, next_runs) }
}

pub fn Outlook.without_headroom(self) -> Outlook {
  Outlook { run: @run, offset: @offset, needs: @needs, headroom: @headroom.waived() }
}

// The planner keeps this many tables, and the stages take turns in them. That's enough for all the
// stages that a plan could be in at one place to have a table each.
pub fn Outlook.tables(self) -> Int {
  (if @needs.is_empty() { 1 } else { most_needs_at_once }) * @headroom.most_at_once()
}

pub fn Outlook.table_for(self, stage: Stage) -> Int {
  milestones = @headroom.most_at_once()
  stage.next_need % most_needs_at_once * milestones + stage.next_milestone % milestones
}

// The first and the last need that a plan could have next at `x`, which may be just past a joint.
pub fn Outlook.needs_at(self, x: Int) -> (Int, Int) {
  at = @run.from + x
  earliest = @needs.find_where(need => x == 0 or at < need.closes() + widest_joint) else @needs.size
  (earliest, @needs.count(need => need.opens < at))
}

// The stage after a brick, that stage's table, and the cost of what it has left with no room. A
// longer brick would do just the same, `up_to` that length.
pub data Passing { stage: Stage, table: Int, cost: Size, up_to: Int }

pub fn Outlook.past_brick(self, stage: Stage, x: Int, length: Int) -> Passing {
  claim result.up_to >= length

  from = @run.from + x
  var next = stage.next_need, spoiled = 0, changes_at = @run.to
  while @needs.get(next) is some(need) {
    (met_at, lost_at) = (@end_for_room(need, from), min(need.closes(), @run.to))
    if from + length >= met_at {
      next += 1
    } else if from + length >= lost_at {
      (next, spoiled, changes_at) = (need.after_run, spoiled + 1, min(changes_at, met_at))
    } else {
      changes_at = min(changes_at, min(met_at, lost_at))
      break
    }
  }

  var next_milestone = stage.next_milestone
  var cost = spoiled * spoiled_slim_run, up_to = changes_at - from - 1
  if not @headroom.is_settled(next_milestone) {
    crossing = @headroom.past_brick(next_milestone, x, length)
    (next_milestone, up_to) = (crossing.next_milestone, min(up_to, crossing.up_to))
    cost += crossing.flags * no_headroom
  }

  after = Stage { next_need: next, next_milestone }
  Passing { stage: after, table: @table_for(after), cost, up_to: max(up_to, length) }
}

// How far a brick has to reach for one of a need's places to be clear of the joints at its ends.
// That's beyond the run if it can't. There's no joint at either end of the run.
fn Outlook.end_for_room(self, need: Need, from: Int) -> Int {
  clear_from = if from == @run.from { need.places[0].from } else { from + @offset }
  places = need.places.first_where(it => clear_from < it.to) else return @run.to + 1
  min(max(places.from, clear_from) + tightest_joint + @offset, @run.to)
}
