import ./head { Head }
import ./opening { Kind }
import ./span { Span }

test "stones lie in their head, and go up the two sides in turn" (kind: Kind, width: u8) {
  opening = Opening.in_box(kind, Span.around(3000, Int(width) * 6), 10, 45)
  (hole, count) = (Hole.of(opening), Head(opening).stones)
  pieces = List.filled_by(count, number => piece(opening, number, count))
  for number, stone in pieces {
    expect hole.to_head(stone.at) < -30 and stone.half.y > 15
    if number >= 2 { expect stone.at.y > pieces[number - 2].at.y - 15 }
    if number < count - 1 { expect (stone.at.x > 3000) == (number % 2 == 0) }
  }

  expect pieces[count - 1].at.x == 3000
}
