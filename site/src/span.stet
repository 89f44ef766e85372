// Stretches along a course. Every length in the rules is a whole number of millimeters.

pub data Span { from: Int, to: Int }

pub fn Span.around(middle: Int, reach: Int) -> Span {
  Span { from: middle - reach, to: middle + reach }
}

pub fn Span.length(self) -> Int { @to - @from }

pub fn Span.has(self, x: Int) -> Bool { @from <= x <= @to }

pub fn Span.holds(self, other: Span) -> Bool { @from <= other.from and other.to <= @to }

pub fn Span.widened(self, margin: Int) -> Span { Span { from: @from - margin, to: @to + margin } }

// The clear distance between two spans, which is negative if they overlap.
pub fn Span.distance_to(self, other: Span) -> Int { max(other.from - @to, @from - other.to) }

// The same ground from left to right, with spans that touch joined into one.
pub fn merged(spans: [Span]) -> List<Span> {
  var joined = List<Span>()
  for span in spans.sorted_by(span => span.from) {
    last = joined.size - 1
    if last >= 0 and span.from <= joined[last].to {
      joined[last].to = max(joined[last].to, span.to)
    } else {
      joined.push(span)
    }
  }

  joined
}

// The parts of `spans` that `others` cover too.
pub fn shared(spans: [Span], others: [Span]) -> List<Span> {
  spans
    .flat_map(a => others.map(b => Span { from: max(a.from, b.from), to: min(a.to, b.to) }))
    .filter(span => span.length() > 0)
}

// The parts of `spans` that no hole covers. Each has some length.
pub fn without(spans: [Span], holes: [Span]) -> List<Span> {
  var left = spans.filter(span => span.length() > 0)
  for hole in holes { left = left.flat_map(span => span.beside(hole)) }

  left
}

fn Span.beside(self, hole: Span) -> List<Span> {
  if hole.length() <= 0 { return [self] }
  before = Span { from: @from, to: min(@to, hole.from) }
  after = Span { from: max(@from, hole.to), to: @to }
  [before, after].filter(span => span.length() > 0)
}
