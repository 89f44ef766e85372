// What each brick and joint would cost the look of a run. This is the bricklayer's taste.
import ./brick { header, stretcher, usual_joint }
import ./span { Span }

// What the planner has to know about one run.
// - `slots` are the places where the bond would like its bricks.
// - `square` is where a brick fits without being trimmed to a slope or a curve.
// - `bed` is what there is to build on.
// - Each joint has to be at least `offset` from all the `joints_to_clear`, which are those
//   of the course below. So should it be from the `joints_above`, whose places are already fixed.
pub data Brief {
  span: Span,
  slots: List<Span>,
  square: List<Span>,
  bed: List<Span>,
  joints_to_clear: List<Span>,
  joints_above: List<Span> = [],
  offset: Int,
}

// A sliver would work loose, and at a corner or a reveal so would anything much under half a brick.
pub const shortest_closer = 50
pub const shortest_at_end = 100
const shortest_shaped = 30

pub const impossible = 1_000_000_000

// Leaving the next course no room to clear a head's joint costs more than all that could be ugly
// about a run put together, and a flag in that course costs more again. It costs double on a slim
// run, where it's apt to come back in every course. And one stacked joint of the run's own costs
// more than all of those.
pub const no_headroom = 50_000
pub const flag_above = 4 * no_headroom
pub const spoiled_slim_run = 2 * flag_above
pub const stacked_joint = 100 * flag_above
const any_cut = 320
const cut_at_end = 380
const out_of_bond = 150

// A joint that's this far from its line on the grid is out of the pattern, and further is no worse.
const worst_drift = 40

// What's true of one millimeter of the run. The bond would have a brick of `bond_length` here. A
// brick that begins here is square up to `square_to`.
data Spot {
  bond_length: Int = stretcher,
  drift: Int = 0,
  square_to: Int = 0,
  has_bed: Bool = false,
  is_near_joint: Bool = false,
  is_near_joint_above: Bool = false,
}

// Its methods measure from the left end of the run.
pub type Prices { spots: List<Spot>, pub readonly size: Int }

pub fn Prices.new(brief: Brief) -> Prices {
  claim result.size == brief.span.to - brief.span.from

  (span, size) = (brief.span, brief.span.length())
  var spots = List.filled(size + 1, Spot {})
  for slot in brief.slots {
    bond_length = if slot.length() > stretcher - header / 2 { stretcher } else { header }
    each_spot(edit spots, span, slot, (x, edit spot) => {
      spot.bond_length = bond_length
      spot.drift = min(min(x - slot.from, slot.to - x), worst_drift)
    })
  }

  for part in brief.square {
    each_spot(edit spots, span, part, (_, edit spot) => spot.square_to = part.to - span.from)
  }

  for part in brief.bed {
    each_spot(edit spots, span, part, (_, edit spot) => spot.has_bed = true)
  }

  for joint in brief.joints_to_clear {
    near = joint.widened(brief.offset - 1)
    each_spot(edit spots, span, near, (_, edit spot) => spot.is_near_joint = true)
  }

  for joint in brief.joints_above {
    near = joint.widened(brief.offset - 1)
    each_spot(edit spots, span, near, (_, edit spot) => spot.is_near_joint_above = true)
  }

  Prices { spots, size }
}

fn each_spot(edit spots: [Spot], span: Span, part: Span, mark: fn(Int, edit Spot)) {
  for x in max(part.from, span.from)..=min(part.to, span.to) { mark(x, edit spots[x - span.from]) }
}

pub fn Prices.is_shaped(self, x: Int, length: Int) -> Bool { x + length > @spots[x].square_to }

// Squaring the error makes many small adjustments cheaper than one large one.
pub fn Prices.joint(self, x: Int, width: Int) -> Int {
  claim result >= 0

  error = width - usual_joint
  drift = @spots[x + width / 2].drift
  (left, right) = (@spots[x], @spots[x + width])
  own = if left.is_near_joint or right.is_near_joint { stacked_joint } else { 0 }
  above = if left.is_near_joint_above or right.is_near_joint_above { flag_above } else { 0 }
  error * error * 6 + drift * drift / 8 + own + above
}

// A cut shows least in a brick that has to be shaped anyway, and most at a square end, where the
// eye runs up the edge. A long piece shows less than a short one.
pub fn Prices.brick(self, x: Int, length: Int) -> Int {
  claim if length <= 230 { result >= 0 }
  claim if result < impossible and length != @size and (x == 0 or x + length == @size) {
    length >= (if @is_shaped(x, length) { 30 } else { 100 })
  }

  middle = @spots[x + length / 2]
  if not middle.has_bed { return impossible }
  if length == @size { return 0 }

  is_at_end = x == 0 or x + length == @size
  shortfall = (stretcher - length) / 3
  if @is_shaped(x, length) {
    return if length < shortest_shaped { impossible } else { shortfall }
  }

  if length == stretcher or length == header {
    return if is_at_end or length == middle.bond_length { 0 } else { out_of_bond }
  }

  // A piece that's longer than the bond's own brick swallows one of the pattern's joints.
  if not is_at_end {
    return any_cut + shortfall + (if length > middle.bond_length { out_of_bond } else { 0 })
  }

  if length < shortest_at_end { impossible } else { any_cut + cut_at_end + shortfall }
}
