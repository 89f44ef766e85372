fn boxed(kind: Kind) -> Opening { Opening.in_box(kind, Span { from: 1000, to: 2000 }, 10, 30) }

fn gaps(opening: Opening, from: Int, to: Int) -> List<Int> {
  List.filled_by(to - from, k => opening.gap(from + k).length())
}

test "a window leaves a hole, and then room for its lintel" {
  expect gaps(boxed(:window), 9, 12) == [0, 1000, 1000]
  expect gaps(boxed(:window), 29, 33) == [1000, 1240, 1240, 0]
  expect boxed(:window).shoulders(31).is_empty()
  expect boxed(:window).shoulders(32) == [Span { from: 880, to: 2120 }]
}

test "a round arch's gap follows the back of its ring" {
  arch = boxed(:round)
  expect (arch.spring, arch.head_level(), arch.top()) == (24, 24, 34)

  // The ring and its joint have a radius of 740, and these are measured 70 and 710 above its
  // center.
  expect arch.gap(24) == Span.around(1500, 737)
  expect arch.gap(32) == Span.around(1500, 209)
  expect arch.gap(33).length() == 0 and arch.trim(33).length() > 0
}

test "a gap widens until the head is built, and narrows from there" (kind: Kind, width: u8) {
  opening = Opening.in_box(kind, Span.around(3000, Int(width) * 6), 20, 45)
  for level in opening.sill..opening.top() {
    (here, above) = (opening.gap(level), opening.gap(level + 1))
    if level + 1 < opening.head_level() { expect above.holds(here) }
    if level >= opening.head_level() { expect here.holds(above) }
    expect opening.extent().holds(opening.trim(level)) and opening.trim(level).holds(here)
  }

  expect opening.trim(opening.sill - 1).length() == 0 and opening.trim(opening.top()).length() == 0
}

test "there's no ledge in the air above an arch" {
  arch = Opening { kind: :round, center: 500, half: 285, sill: 1, spring: 8 }
  expect arch.shoulders(13) == [Span { from: 391, to: 609 }] and arch.shoulders(14).is_empty()
}
