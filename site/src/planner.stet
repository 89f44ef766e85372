// Plans a run: which bricks, which cuts, and how wide each joint is.
//
// Every choice has a price, and the plan is the cheapest way from one end to the other. It's found
// by dynamic programming over the run's millimeters, from right to left, and over the stages of its
// outlook on the next course.
import ./brick { Brick, Joint, Length, header, stretcher, tightest_joint, widest_joint }
import ./outlook { Outlook, Stage }
import ./prices { Brief, Prices, impossible, no_headroom, shortest_closer }
import ./run { Run }

// Inside a run, a bricklayer cuts to the nearest centimeter and lets the joints take up the rest.
// He only measures more finely to save a flag.
const cut_step = 10

type Cost = Int where 0 <= it <= impossible

// The cheapest way to finish the run from a place, and the length of the first thing on that way.
data Way { cost: Cost, length: Int }

const no_way = Way { cost: impossible, length: 0 }
const at_end = Way { cost: 0, length: 0 }

// Returns none if the span can't be filled with bricks that all have something under them.
pub fn plan(brief: Brief, ahead: Outlook) -> Run? {
  claim if result is some(run) { run.span == brief.span }

  // No piece is a sliver, unless it's the whole of the run.
  claim if result is some(run) { has_no_sliver(run, brief) }

  // It's slow to plan for headroom, and most runs leave it anyway.
  run = try cheapest_run(brief, ahead.without_headroom())
  if ahead.headroom.is_left_by(run) { run } else { cheapest_run(brief, ahead) }
}

fn cheapest_run(brief: Brief, ahead: Outlook) -> Run? {
  claim if result is some(run) { run.span == brief.span and has_no_sliver(run, brief) }

  size = brief.span.length()
  if size <= 0 { return none }
  prices = Prices(brief)
  tables = ahead.tables()

  // Each table has the ways from every place that begin with a brick, or with a joint. A brick may
  // also come to the end of the run, where there's no more to pay.
  var by_brick = List.filled_by(tables, _ => List.filled(size, no_way))
  var by_joint = List.filled_by(tables, _ => List.filled(size + 1, no_way))
  for edit ways in by_joint { ways[size] = at_end }
  for x in reverse 0..size {
    invariant every ways in by_brick { are_brick_ways(prices, ways) }

    (first_need, last_need) = ahead.needs_at(x)
    (first_milestone, last_milestone) = ahead.headroom.milestones_at(x)
    for next_need in first_need..last_need + 1 {
      invariant every ways in by_brick { are_brick_ways(prices, ways) }

      var way = no_way
      for next_milestone in reverse first_milestone..last_milestone + 1 {
        invariant every ways in by_brick { are_brick_ways(prices, ways) }
        invariant is_brick_way(prices, x, way)

        // An earlier milestone is never cheaper, so a brick that costs no more is still the best.
        stage = Stage { next_need, next_milestone }
        choice = Choice { prices, ahead, by_joint, stage, x }
        if next_milestone == last_milestone or choice.costs_more(way) { way = choice.best_brick() }

        own = ahead.table_for(stage)
        by_joint[own][x] = best_joint(prices, by_brick[own], x)
        by_brick[own][x] = way
      }
    }
  }

  if by_brick[0][0].cost >= impossible { return none }
  first = Length(by_brick[0][0].length)
  var stage = ahead.past_brick(Stage {}, 0, first).stage
  var run =
    Run(Brick { from: brief.span.from, length: first, is_shaped: prices.is_shaped(0, first) })
  while run.span.to != brief.span.to {
    joint = Joint(by_joint[ahead.table_for(stage)][run.span.length()].length)
    x = run.span.length() + joint
    length = Length(by_brick[ahead.table_for(stage)][x].length)
    stage = ahead.past_brick(stage, x, length).stage
    run.extend(joint, length, prices.is_shaped(x, length))
  }

  run
}

spec fn has_no_sliver(run: Run, brief: Brief) -> Bool {
  (left, right) = (brief.span.from, brief.span.to)
  every brick in run.bricks {
    is_sound(brick.from - left, brick.length, brick.is_shaped, right - left)
  }
}

spec fn is_sound(x: Int, length: Int, is_shaped: Bool, size: Int) -> Bool {
  is_at_end = x == 0 or x + length == size
  length == size or length >= (if not is_at_end { 50 } else if is_shaped { 30 } else { 100 })
}

spec fn is_brick_way(prices: Prices, x: Int, way: Way) -> Bool {
  way == no_way or is_sound(x, way.length, prices.is_shaped(x, way.length), prices.size)
}

spec fn are_brick_ways(prices: Prices, ways: [Way]) -> Bool {
  every x, way in ways { is_brick_way(prices, x, way) }
}

fn best_joint(prices: Prices, by_brick: [Way], x: Int) -> Way {
  var best = no_way
  for width in tightest_joint..=min(widest_joint, by_brick.size - x - 1) {
    rest = by_brick[x + width].cost
    if rest < best.cost { best.consider(rest + prices.joint(x, width), width) }
  }

  best
}

// The choice of the brick that begins at `x`, in one stage. The ways on from every place that's
// further right are already in `by_joint`.
data Choice {
  prices: read Prices,
  ahead: read Outlook,
  by_joint: read List<List<Way>>,
  stage: Stage,
  x: Int,
}

fn Choice.best_brick(self) -> Way {
  claim is_brick_way(@prices, @x, result)

  room = @prices.size - @x
  var best = if room <= stretcher { @way_with(room) } else { no_way }

  // The first brick may be any length, since it's cut to whatever is left.
  (shortest, step) = if @x == 0 { (1, 1) } else { (shortest_closer, cut_step) }
  longest = min(stretcher, room - 1)
  @try_lengths(edit best, shortest, longest, step, (rest, so_far) => rest < so_far.cost)

  if best.cost >= no_headroom {
    // Any way that costs this much has flags that are as bad as those of the best so far.
    no_better = best.cost / no_headroom * no_headroom
    @try_lengths(edit best, shortest_closer, longest, 1, (rest, _) => rest < no_better)
  }

  best
}

// Whether a way that was found for another stage is dearer in this one.
fn Choice.costs_more(self, way: Way) -> Bool {
  way != no_way and @way_with(way.length).cost > way.cost
}

fn Choice.way_with(self, length: Int) -> Way {
  var way = no_way
  @try_lengths(edit way, length, length, 1, (_, _) => true)
  way
}

// A way costs its brick, and then the rest: what that spoils for the next course, and the way on
// from its end. The brick is only priced if the rest `is_promising`, given the best way so far.
// Most of the planner's time is spent here.
fn Choice.try_lengths(
  self,
  edit best: Way,
  shortest: Length,
  longest: Int,
  step: Length,
  is_promising: fn(Int, Way) -> Bool,
) {
  require longest <= stretcher
  claim best == old best or @is_among(best, shortest, longest)

  var length = Int(shortest)
  while length <= longest {
    invariant best == old best or @is_among(best, shortest, longest)

    // Many lengths pass alike, so the outlook is only asked about the first of them.
    passing = @ahead.past_brick(@stage, @x, length)
    (ways_on, last_alike) = (@by_joint[passing.table], min(passing.up_to, longest))
    while length <= last_alike {
      invariant best == old best or @is_among(best, shortest, longest)

      rest = passing.cost + ways_on[@x + length].cost
      if is_promising(rest, best) { best.consider(rest + @prices.brick(@x, length), length) }
      length += step
    }
  }
}

// The brick is one of those lengths, and is no sliver if it's at an end of the run.
spec fn Choice.is_among(self, way: Way, shortest: Int, longest: Int) -> Bool {
  shortest <= way.length <= longest
    and (if @x == 0 or @x + way.length == @prices.size { is_brick_way(@prices, @x, way) })
}

fn Way.consider(edit self, cost: Int, length: Int) {
  if cost < @cost { self = Way { cost, length } }
}
