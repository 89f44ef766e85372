// Stretches along a course. Every length in the rules is a whole number of millimeters.

pub data Span { from: Int, to: Int }

pub fn Span.around(middle: Int, reach: Int) -> Span {
  Span { from: middle - reach, to: middle + reach }
}

pub fn Span.length(self) -> Int { @to - @from }

pub fn Span.has(self, x: Int) -> Bool { @from <= x <= @to }

pub fn Span.holds(self, other: Span) -> Bool { @from <= other.from and other.to <= @to }

pub fn Span.widened(self, margin: Int) -> Span { Span { from: @from - margin, to: @to + margin } }

// The part that's in the other span too, which has no length if they don't overlap.
pub fn Span.clipped(self, other: Span) -> Span {
  Span { from: max(@from, other.from), to: min(@to, other.to) }
}

// The clear distance between two spans, which is negative if they overlap.
pub fn Span.distance_to(self, other: Span) -> Int { max(other.from - @to, @from - other.to) }

// Whether the millimeter that begins at `x` is in one of the spans.
pub spec fn is_in(spans: [Span], x: Int) -> Bool {
  any span in spans { span.from <= x < span.to }
}

// The spans go from left to right, and no two of them overlap or touch.
pub spec fn are_apart(spans: [Span]) -> Bool {
  every later in 0..spans.size {
    every earlier in 0..later { spans[earlier].to < spans[later].from }
  }
}

// The same ground from left to right, with spans that touch joined into one.
pub fn merged(spans: [Span]) -> List<Span> {
  claim are_apart(result)

  var joined = List<Span>()
  for span in spans.sorted_by(span => span.from) {
    last = joined.size - 1
    if last >= 0 and span.from <= joined[last].to {
      joined[last].to = max(joined[last].to, span.to)
    } else {
      joined.push(span)
    }
  }

  joined
}

// The parts of `spans` that `others` cover too.
pub fn shared(spans: [Span], others: [Span]) -> List<Span> {
  claim every x: Int { is_in(result, x) == (is_in(spans, x) and is_in(others, x)) }
  claim if are_apart(spans) and are_apart(others) { are_apart(result) }

  proof parts_are_apart(spans, span => span.within(others))
  spans.flat_map(span => span.within(others))
}

fn Span.within(self, others: [Span]) -> List<Span> {
  claim every part in result { @from <= part.from and part.to <= @to }
  claim if are_apart(others) { are_apart(result) }
  claim every x: Int { is_in(result, x) == (@from <= x < @to and is_in(others, x)) }

  others
    .map(other => Span { from: max(@from, other.from), to: min(@to, other.to) })
    .filter(span => span.length() > 0)
}

// The parts of `spans` that are no more than `reach` from some `bed`. A span only reaches out from
// the bed that's under it, and not from any that's under its neighbor.
pub fn in_reach(spans: [Span], bed: [Span], reach: Int) -> List<Span> {
  claim every x: Int {
    if is_in(result, x) { is_in(spans, x) }
  }

  claim if are_apart(spans) { are_apart(result) }

  proof parts_are_apart(spans, span => span.near(bed, reach))
  spans.flat_map(span => span.near(bed, reach))
}

fn Span.near(self, bed: [Span], reach: Int) -> List<Span> {
  claim are_apart(result) and (every part in result { @from <= part.from and part.to <= @to })

  @within(merged(@within(bed).map(part => part.widened(reach))))
}

// The parts of `spans` that no hole covers. Each has some length.
pub fn without(spans: [Span], holes: [Span]) -> List<Span> {
  claim every x: Int {
    is_in(result, x) == (is_in(spans, x) and not is_in(holes, x))
  }

  claim if are_apart(spans) { are_apart(result) }

  var left = spans.filter(span => span.length() > 0)
  for at, hole in holes {
    invariant every x: Int {
      is_in(left, x) == (is_in(spans, x) and not is_in(holes[..at], x))
    }

    invariant if are_apart(spans) { are_apart(left) }

    proof parts_are_apart(left, span => span.beside(hole))
    left = left.flat_map(span => span.beside(hole))
  }

  left
}

fn Span.beside(self, hole: Span) -> List<Span> {
  claim are_apart(result) and (every part in result { @from <= part.from and part.to <= @to })
  claim every x: Int {
    is_in(result, x) == (@from <= x < @to and not (hole.from <= x < hole.to))
  }

  if hole.length() <= 0 { return [self] }
  before = Span { from: @from, to: min(@to, hole.from) }
  after = Span { from: max(@from, hole.to), to: @to }
  [before, after].filter(span => span.length() > 0)
}

proof fn parts_are_apart(spans: [Span], parts_of: fn(Span) -> List<Span>) {
  spec is_split = every span in spans {
    are_apart(parts_of(span))
      and (every part in parts_of(span) { span.from <= part.from and part.to <= span.to })
  }

  claim if are_apart(spans) and is_split { are_apart(spans.flat_map(parts_of)) }

  if spans.size > 0 { parts_are_apart(spans[..spans.size - 1], parts_of) }
}
