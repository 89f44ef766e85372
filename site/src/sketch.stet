// The apprentice's drawing of a facade, and what it asks of each course.
import ./bond { Bond, BondGrid }
import ./brick { Brick, gauge }
import ./opening { Opening, sample_inset }
import ./pattern { Pattern }
import ./span { Span }

pub const plot_width = 6720
pub const levels = 52
pub const most_corners = 48
pub const most_openings = 12

// Two heads leave room between them for a piece of brick.
const least_pier = 60

// A scrap of a course that's shorter than this, as at the tip of a gable, is left out.
const shortest_span = 30

// A brick's trimming is measured along the middle of each centimeter of its height.
const trimming_lines = [10, 20, 30, 40, 50, 60, 70]

pub data Corner { x: Int, level: Int }

// The outline starts on the ground at the left, and ends on the ground at the right. `offset` is
// how far a joint has to be from those in the course below, measured between their edges.
pub data Sketch {
  corners: List<Corner>,
  openings: List<Opening> = [],
  bond: Bond = :flemish,
  offset: Int = 30,
  pattern: Pattern = Pattern.blank(),
}

// The shape of a course.
// - Bricks go in `spans`, and need no trimming in the parts that are `square`.
// - `underside` is where the outline doesn't trim their bottoms away, and `full_height` their tops.
pub data Section {
  spans: List<Span>,
  square: List<Span>,
  underside: List<Span>,
  full_height: List<Span>,
}

// All that the work at one level knows of the sketch.
// - `section` is its own course.
// - `wall_on_lines` is where there's wall along each of the trimming lines, one after another.
// - `heads` are the openings whose arch or lintel has to be built first.
// - `above` is the next course, and `joints_above` are those that it will have with its heads,
//   which can't be moved. `joints_beyond` are those of the course above that.
// - `brushed` are the columns of the pattern that are dark, and `grid` is the bond's.
// - A slice that `is_past_top` gets no course, and the work ends there.
pub data Slice {
  section: Section,
  wall_on_lines: List<Span>,
  heads: List<Opening>,
  above: Section,
  joints_above: List<Span>,
  joints_beyond: List<Span>,
  brushed: List<Int>,
  grid: BondGrid,
  is_past_top: Bool,
}

// What a brick loses to a slope or a curve: its length, times the share of its face that's gone.
pub fn Slice.trimming(self, brick: Brick) -> Int {
  claim result == brick.length - @length_kept(brick)

  if not brick.is_shaped { return 0 }
  kept = @wall_on_lines.sum(part => max(min(part.to, brick.to()) - max(part.from, brick.from), 0))
  brick.length - (kept + trimming_lines.size / 2) / trimming_lines.size
}

// The mean of a brick's length in the wall along seven lines, to the nearest millimeter.
pub spec fn Slice.length_kept(self, brick: Brick) -> Int {
  (from, to) = (brick.from, brick.from + brick.length)
  total = @wall_on_lines.sum(part => max(min(part.to, to) - max(part.from, from), 0))
  if brick.is_shaped { (total + 3) / 7 } else { Int(brick.length) }
}

pub fn Sketch.footing(self) -> Span {
  (first, last) = (@corners[0].x, @corners[@corners.size - 1].x)
  Span { from: min(first, last), to: max(first, last) }
}

pub fn Sketch.grid(self) -> BondGrid { BondGrid(@bond, @footing()) }

// The number of courses to build. An opening that's been left above the roof counts too, so that
// the work comes to it and flags it.
pub fn Sketch.height(self) -> Int {
  claim every corner in @corners { corner.level <= result }
  claim every opening in @openings { opening.head_level() <= result }

  (@corners.map(corner => corner.level) + @openings.map(it => it.head_level())).max() else 0
}

pub fn Sketch.slice(self, level: Int) -> Slice {
  claim span.are_apart(result.section.spans)

  // No part of a course is in a doorway or a window, or in the way of its head.
  claim every opening in @openings {
    every x: Int {
      not (span.is_in(result.section.spans, x)
        and opening.gap(level).from <= x < opening.gap(level).to)
    }
  }

  claim result.is_past_top == (level >= @height())
  claim every opening in @openings { result.heads.has(opening) == (opening.head_level() == level) }

  section = @section(level)
  brushed = @pattern.columns_in(section.spans, level)
  Slice {
    section,
    wall_on_lines: trimming_lines.flat_map(up => @wall_along(level, up)),
    heads: @openings.filter(it => it.head_level() == level),
    above: @section(level + 1),
    joints_above: @openings.flat_map(it => it.upright_joints(level + 1)),
    joints_beyond: @openings.flat_map(it => it.upright_joints(level + 2)),
    brushed,
    grid: @grid(),
    is_past_top: level >= @height(),
  }
}

// Where there's wall along a level line, this far above the bottom of a course.
pub fn Sketch.wall_along(self, level: Int, up: Int) -> List<Span> {
  span.without(inside_at(@corners, level * gauge + up), @openings.map(it => it.across(level, up)))
}

fn Sketch.section(self, level: Int) -> Section {
  low = inside_at(@corners, level * gauge + sample_inset)
  high = inside_at(@corners, (level + 1) * gauge - sample_inset)
  spans = span.without(span.merged(low + high), @openings.map(it => it.gap(level)))
  Section {
    spans: spans.filter(it => it.length() >= shortest_span),
    square: span.without(span.shared(low, high), @openings.map(it => it.trim(level))),
    underside: span.merged(low),
    full_height: high,
  }
}

// Corners are on the lines between courses, and this is asked of heights within a course. So the
// outline crosses each such height cleanly, and an even number of times.
fn inside_at(corners: [Corner], height: Int) -> List<Span> {
  var crossings = List<Int>()
  for i in 1..corners.size {
    (a, b) = (corners[i - 1], corners[i])
    (a_height, b_height) = (a.level * gauge, b.level * gauge)
    if (a_height < height) != (b_height < height) {
      crossings.push(a.x + (b.x - a.x) * (height - a_height) / (b_height - a_height))
    }
  }

  crossings.sort()
  List.filled_by(crossings.size / 2, k => Span { from: crossings[2 * k], to: crossings[2 * k + 1] })
}

pub table Refusal     | reason: Str {
  outside             | "That opening isn't inside the wall."
  outside_if_centered | "Centered, it wouldn't be inside the wall."
  crowded             | "That's too close to another opening."
  too_many            | "This wall has all the openings that it can take."
  no_room             | "There isn't room for brick sizes here."
}

// Why an opening can't be added, or none if it can.
pub fn Sketch.refusal(self, new: Opening) -> Refusal? { refusal_among(@corners, @openings, new) }

// Why one of the openings can't go to a new place, or none if it can.
pub fn Sketch.refusal_to_move(self, index: Int, moved: Opening) -> Refusal? {
  refusal_among(@corners, @openings_besides(index), moved)
}

pub fn Sketch.openings_besides(self, index: Int) -> List<Opening> {
  @openings[..index] + @openings[index + 1..]
}

fn refusal_among(corners: [Corner], others: [Opening], opening: Opening) -> Refusal? {
  if others.size >= most_openings { return :too_many }
  if others.any(other => are_crowded(opening, other)) { return :crowded }
  if outline_accepts(corners, opening) { none } else { :outside }
}

// Whether an opening is inside the wall that has these corners, whatever other openings it has.
pub fn outline_accepts(corners: [Corner], opening: Opening) -> Bool {
  if opening.sill < 0 or opening.top() > levels { return false }
  for level in opening.sill..=opening.head_level() {
    trim = opening.trim(level)

    // There has to be enough wall at each side for the head to bear on, and for a brick beside it.
    needed = trim.widened(opening.depth() / 2)
    is_inside = inside_at(corners, level * gauge + gauge / 2).any(it => it.holds(needed))
    if trim.length() > 0 and not is_inside { return false }
  }

  true
}

// One opening may be over another if there's a course between them.
pub fn are_crowded(a: Opening, b: Opening) -> Bool {
  a.extent().distance_to(b.extent()) < least_pier and a.sill <= b.top() and b.sill <= a.top()
}
