// Where the apprentice has brushed, in cells that are a quarter of a brick long and a course high.
import ./bond { quarter }
import ./brick { Brick, gauge }
import ./outline { Point }
import ./sketch { levels, plot_width }
import ./span { Span }

// A cell is centered on each multiple of a quarter, where the middles of bricks tend to be.
pub const columns = plot_width / quarter + 1

pub type Clay = red | dark

pub type Pattern { pub readonly cells: List<Bool> } where cells.size == columns * levels

pub fn Pattern.blank() -> Pattern { Pattern.of((_, _) => false) }

pub fn Pattern.of(is_dark: fn(Int, Int) -> Bool) -> Pattern {
  Pattern { cells: List.filled_by(columns * levels, k => is_dark(k % columns, k / columns)) }
}

fn column_at(x: Int) -> Int { (x + quarter / 2).floor_div(quarter) }

fn Pattern.is_dark(self, column: Int, level: Int) -> Bool {
  0 <= column < columns and 0 <= level < levels and @cells[level * columns + column]
}

// A brick is dark if the brush went over its middle.
pub fn clay_for(brick: Brick, brushed_columns: [Int]) -> Clay {
  claim result == clay_of(brick, brushed_columns)

  if brushed_columns.has(column_at(brick.middle())) { :dark } else { :red }
}

pub spec fn clay_of(brick: Brick, brushed_columns: [Int]) -> Clay {
  column = (brick.from + brick.length / 2 + 30).floor_div(60)
  if any it in brushed_columns { it == column } { :dark } else { :red }
}

// The brushed columns that could color a brick in these spans.
pub fn Pattern.columns_in(self, spans: [Span], level: Int) -> List<Int> {
  var found = List<Int>()
  for span in spans {
    for column in column_at(span.from)..=column_at(span.to) {
      if @is_dark(column, level) { found.push(column) }
    }
  }

  found
}

pub fn Pattern.sweep(edit self, from: Point, to: Point, radius: F64, is_dark: Bool) {
  for k, edit cell in @cells {
    middle = Point { x: k % columns * quarter, y: k / columns * gauge + gauge / 2 }
    if middle.distance_to_line(from, to) <= radius { cell = is_dark }
  }
}
