fn spans_of(pairs: [(u8, u8)]) -> List<Span> {
  pairs.map(((a, b)) => Span { from: min(a, b), to: Int(max(a, b)) + 1 })
}

fn covers(spans: [Span], millimeter: Int) -> Bool {
  spans.any(span => span.from <= millimeter < span.to)
}

test "sums on spans agree with counting millimeters" (a: List<(u8, u8)>, b: List<(u8, u8)>) {
  (left, right) = (spans_of(a), spans_of(b))
  (either, both, only_left) = (merged(left + right), shared(left, right), without(left, right))
  for x in 0..=256 {
    expect covers(either, x) == (covers(left, x) or covers(right, x))
    expect covers(both, x) == (covers(left, x) and covers(right, x))
    expect covers(only_left, x) == (covers(left, x) and not covers(right, x))
  }

  for i in 1..either.size { expect either[i - 1].to < either[i].from }
}

expect Span { from: 0, to: 10 }.distance_to(Span { from: 45, to: 55 }) == 35
expect Span { from: 45, to: 55 }.distance_to(Span { from: 0, to: 10 }) == 35
expect without([Span { from: 0, to: 9 }], [Span.around(4, 0)]) == [Span { from: 0, to: 9 }]
