import ./helpers { corners_at, finished }
import ./opening { Opening }

test "a lintel that's left out is hatched on both of its courses" {
  window = Opening { kind: :window, center: 950, half: 300, sill: 0, spring: 12 }
  corners = corners_at([(0, 0), (0, 14), (950, 14), (950, 0)])
  building = finished(Sketch { corners, openings: [window] })

  // The lintel and its joints reach from 530 to 1,370.
  expect flags(building).map(it => (it.at, it.half))
    == [(vec2(950, 1000), vec2(420, 40)), (vec2(950, 1080), vec2(420, 40))]
}
