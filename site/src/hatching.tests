import ./opening { Opening }

fn part(level: Int, from: Int, to: Int) -> Omission { Omission { level, span: Span { from, to } } }

test "parts are one spot if they touch, even if it's only through others" {
  (left, right) = (part(3, 0, 100), part(3, 500, 600))
  expect count_spots([]) == 0 and count_spots([left, right]) == 2
  expect count_spots([left, right, part(4, 100, 500)]) == 1
  expect count_spots([left, right, part(4, 101, 499)]) == 3
  expect count_spots([left, right, part(5, 0, 600)]) == 3
}

test "a lintel is one spot with the wall that it would have carried" {
  window = Opening { kind: :window, center: 950, half: 300, sill: 0, spring: 12 }
  lintel = Omission { level: 12, span: window.extent(), head: window }
  expect count_spots([lintel, part(14, 600, 950)]) == 1
  expect count_spots([lintel, part(15, 600, 950)]) == 2
}
