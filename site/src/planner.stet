// Plans a run: which bricks, which cuts, and how wide each joint is.
//
// Every choice has a price, and the plan is the cheapest way from one end to the other. It's found
// by dynamic programming over the run's millimeters, from right to left, and over the stages of its
// outlook on the next course.
import ./brick { Brick, Joint, Length, header, stretcher, tightest_joint, widest_joint }
import ./outlook { Outlook, Stage }
import ./prices { Brief, Prices, impossible, no_headroom, shortest_closer }
import ./run { Run }

// Inside a run, a bricklayer cuts to the nearest centimeter and lets the joints take up the rest.
// He only measures more finely to save a flag.
const cut_step = 10

// The cheapest way to finish the run from a place, and the length of the first thing on that way.
data Way { cost: Size, length: Int }

const no_way = Way { cost: impossible, length: 0 }

// Returns none if the span can't be filled with bricks that all have something under them.
pub fn plan(brief: Brief, ahead: Outlook) -> Run? {
  claim if result is some(run) { run.span == brief.span }

  // No piece is a sliver, unless it's the whole of the run.
  claim if result is some(run) { has_no_sliver(run, brief) }

  // It's slow to plan for headroom, and most runs leave it anyway.
  run = try cheapest_run(brief, ahead.without_headroom())
  if ahead.headroom.is_left_by(run) { run } else { cheapest_run(brief, ahead) }
}

fn cheapest_run(brief: Brief, ahead: Outlook) -> Run? {
  claim if result is some(run) { run.span == brief.span and has_no_sliver(run, brief) }

  size = brief.span.length()
  if size <= 0 { return none }
  prices = Prices(brief)
  tables = ahead.tables()
  var by_brick = List.filled_by(tables, _ => List.filled(size, no_way))
  var by_joint = List.filled_by(tables, _ => List.filled(size, no_way))
  for x in reverse 0..size {
    invariant every ways in by_brick { are_brick_ways(prices, ways) }

    (first_need, last_need) = ahead.needs_at(x)
    (first_milestone, last_milestone) = ahead.headroom.milestones_at(x)
    for next_need in first_need..last_need + 1 {
      invariant every ways in by_brick { are_brick_ways(prices, ways) }

      var way = no_way
      for next_milestone in reverse first_milestone..last_milestone + 1 {
        invariant every ways in by_brick { are_brick_ways(prices, ways) }
        invariant is_brick_way(prices, x, way)

        // An earlier milestone is never cheaper, so a brick that costs no more is still the best.
        stage = Stage { next_need, next_milestone }
        if next_milestone == last_milestone or costs_more(way, prices, ahead, by_joint, stage, x) {
          way = best_brick(prices, ahead, by_joint, stage, x)
        }

        own = ahead.table_for(stage)
        by_joint[own][x] = best_joint(prices, by_brick[own], x)
        by_brick[own][x] = way
      }
    }
  }

  if by_brick[0][0].cost >= impossible { return none }
  first = Length(by_brick[0][0].length)
  var stage = ahead.past_brick(Stage {}, 0, first).stage
  var run =
    Run(Brick { from: brief.span.from, length: first, is_shaped: prices.is_shaped(0, first) })
  while run.span.to != brief.span.to {
    joint = Joint(by_joint[ahead.table_for(stage)][run.span.length()].length)
    x = run.span.length() + joint
    length = Length(by_brick[ahead.table_for(stage)][x].length)
    stage = ahead.past_brick(stage, x, length).stage
    run.extend(joint, length, prices.is_shaped(x, length))
  }

  run
}

spec fn has_no_sliver(run: Run, brief: Brief) -> Bool {
  (left, right) = (brief.span.from, brief.span.to)
  every brick in run.bricks {
    is_sound(brick.from - left, brick.length, brick.is_shaped, right - left)
  }
}

spec fn is_sound(x: Int, length: Int, is_shaped: Bool, size: Int) -> Bool {
  is_at_end = x == 0 or x + length == size
  length == size or length >= (if not is_at_end { 50 } else if is_shaped { 30 } else { 100 })
}

spec fn is_brick_way(prices: Prices, x: Int, way: Way) -> Bool {
  way == no_way or is_sound(x, way.length, prices.is_shaped(x, way.length), prices.size)
}

spec fn are_brick_ways(prices: Prices, ways: [Way]) -> Bool {
  every x, way in ways { is_brick_way(prices, x, way) }
}

fn best_joint(prices: Prices, by_brick: [Way], x: Int) -> Way {
  var best = no_way
  for width in tightest_joint..=min(widest_joint, by_brick.size - x - 1) {
    rest = by_brick[x + width].cost
    if rest < best.cost { best.consider(rest + prices.joint(x, width), width) }
  }

  best
}

fn best_brick(prices: Prices, ahead: Outlook, by_joint: [List<Way>], stage: Stage, x: Int) -> Way {
  claim is_brick_way(prices, x, result)

  var best = no_way
  room = prices.size - x
  if room <= stretcher {
    best.consider(ahead.past_brick(stage, x, room).cost + prices.brick(x, room), room)
  }

  // The first brick may be any length, since it's cut to whatever is left.
  (shortest, step) = if x == 0 { (1, 1) } else { (shortest_closer, cut_step) }
  var length = shortest, passing = ahead.past_brick(stage, x, length)
  while length <= min(stretcher, room - 1) {
    invariant is_brick_way(prices, x, best) and best.cost <= impossible and length >= shortest

    if length > passing.up_to { passing = ahead.past_brick(stage, x, length) }
    rest = passing.cost + by_joint[passing.table][x + length].cost
    if rest < best.cost { best.consider(rest + prices.brick(x, length), length) }
    length += step
  }

  if best.cost >= no_headroom { try_fine_cuts(edit best, prices, ahead, by_joint, stage, x) }
  best
}

fn costs_more(
  way: Way,
  prices: Prices,
  ahead: Outlook,
  by_joint: [List<Way>],
  stage: Stage,
  x: Int,
) -> Bool {
  if way == no_way { return false }
  passing = ahead.past_brick(stage, x, way.length)
  rest = if x + way.length == prices.size {
    0
  } else {
    by_joint[passing.table][x + way.length].cost
  }

  passing.cost + rest + prices.brick(x, way.length) > way.cost
}

fn try_fine_cuts(
  edit best: Way,
  prices: Prices,
  ahead: Outlook,
  by_joint: [List<Way>],
  stage: Stage,
  x: Int,
) {
  proved require is_brick_way(prices, x, best) and best.cost <= impossible
  claim is_brick_way(prices, x, best)

  // Any way that costs this much has flags that are as bad as those of the best so far.
  no_better = best.cost / no_headroom * no_headroom
  var passing = ahead.past_brick(stage, x, shortest_closer)
  for length in shortest_closer..=min(stretcher, prices.size - x - 1) {
    invariant is_brick_way(prices, x, best) and best.cost <= impossible

    if length > passing.up_to { passing = ahead.past_brick(stage, x, length) }
    rest = passing.cost + by_joint[passing.table][x + length].cost
    if rest < no_better { best.consider(rest + prices.brick(x, length), length) }
  }
}

fn Way.consider(edit self, cost: Int, length: Int) {
  if cost < @cost { self = Way { cost, length } }
}
