// Plans a run: which bricks, which cuts, and how wide each joint is.
//
// Every choice has a price, and the plan is the cheapest way from one end to the other. It's found
// by dynamic programming over the run's millimeters, from right to left.
import ./brick { Brick, Joint, Length, header, stretcher, tightest_joint, widest_joint }
import ./prices { Brief, Prices, impossible, shortest_closer, stacked_joint }
import ./run { Run }

// Inside a run, a bricklayer cuts to the nearest centimeter and lets the joints take up the rest.
// He only measures more finely to save a stacked joint.
const cut_step = 10

// The cheapest way to finish the run from a place, and the length of the first thing on that way.
data Way { cost: Int, length: Int }

const no_way = Way { cost: impossible, length: 0 }

// Returns none if the span can't be filled with bricks that all have something under them.
pub fn plan(brief: Brief) -> Run? {
  claim if result is some(run) { run.span == brief.span }

  // No piece is a sliver, unless it's the whole of the run.
  claim if result is some(run) {
    every brick in run.bricks {
      is_sound(
        brick.from - brief.span.from,
        brick.length,
        brick.is_shaped,
        brief.span.to - brief.span.from,
      )
    }
  }

  size = brief.span.length()
  if size <= 0 { return none }
  prices = Prices(brief)
  var by_brick = List.filled(size, no_way), by_joint = List.filled(size, no_way)
  for x in reverse 0..size {
    invariant every at, way in by_brick { is_brick_way(prices, at, way) }

    by_joint[x] = best_joint(prices, by_brick, x)
    by_brick[x] = best_brick(prices, by_joint, x)
  }

  if by_brick[0].cost >= impossible { return none }
  first = Length(by_brick[0].length)
  var run =
    Run(Brick { from: brief.span.from, length: first, is_shaped: prices.is_shaped(0, first) })
  while run.span.to != brief.span.to {
    joint = Joint(by_joint[run.span.length()].length)
    x = run.span.length() + joint
    length = Length(by_brick[x].length)
    run.extend(joint, length, prices.is_shaped(x, length))
  }

  run
}

spec fn is_sound(x: Int, length: Int, is_shaped: Bool, size: Int) -> Bool {
  is_at_end = x == 0 or x + length == size
  length == size or length >= (if not is_at_end { 50 } else if is_shaped { 30 } else { 100 })
}

spec fn is_brick_way(prices: Prices, x: Int, way: Way) -> Bool {
  way.cost >= 0
    and (way == no_way or is_sound(x, way.length, prices.is_shaped(x, way.length), prices.size))
}

fn best_joint(prices: Prices, by_brick: [Way], x: Int) -> Way {
  claim if every way in by_brick { way.cost >= 0 } { result.cost >= 0 }

  var best = no_way
  for width in tightest_joint..=min(widest_joint, by_brick.size - x - 1) {
    rest = by_brick[x + width].cost
    if rest < best.cost { best.consider(rest + prices.joint(x, width), width) }
  }

  best
}

fn best_brick(prices: Prices, by_joint: [Way], x: Int) -> Way {
  proved require by_joint.size == prices.size and (every way in by_joint { way.cost >= 0 })
  claim is_brick_way(prices, x, result)

  var best = no_way
  room = by_joint.size - x
  if room <= stretcher { best.consider(prices.brick(x, room), room) }

  // The first brick may be any length, since it's cut to whatever is left.
  (shortest, step) = if x == 0 { (1, 1) } else { (shortest_closer, cut_step) }
  var length = shortest
  while length <= min(stretcher, room - 1) {
    invariant is_brick_way(prices, x, best) and best.cost <= impossible and length >= shortest

    rest = by_joint[x + length].cost
    if rest < best.cost { best.consider(rest + prices.brick(x, length), length) }
    length += step
  }

  if best.cost >= stacked_joint { try_fine_cuts(edit best, prices, by_joint, x) }
  best
}

fn try_fine_cuts(edit best: Way, prices: Prices, by_joint: [Way], x: Int) {
  proved require by_joint.size == prices.size and (every way in by_joint { way.cost >= 0 })
  proved require is_brick_way(prices, x, best) and best.cost <= impossible
  claim is_brick_way(prices, x, best)

  // Any way that costs this much stacks as many joints as the best so far.
  no_better = best.cost / stacked_joint * stacked_joint
  for length in shortest_closer..=min(stretcher, by_joint.size - x - 1) {
    invariant is_brick_way(prices, x, best) and best.cost <= impossible

    rest = by_joint[x + length].cost
    if rest < no_better { best.consider(rest + prices.brick(x, length), length) }
  }
}

fn Way.consider(edit self, cost: Int, length: Int) {
  if cost < @cost { self = Way { cost, length } }
}
