const gable = Sketch {
  corners: [
    Corner { x: 0, level: 0 },
    Corner { x: 0, level: 20 },
    Corner { x: 1600, level: 30 },
    Corner { x: 3200, level: 20 },
    Corner { x: 3200, level: 0 },
  ],
  openings: [Opening { kind: :window, center: 1000, half: 300, sill: 5, spring: 12 }],
}

test "a window splits the courses beside it" {
  expect gable.slice(4).section.spans == [Span { from: 0, to: 3200 }]
  expect gable.slice(5).section.spans == [Span { from: 0, to: 700 }, Span { from: 1300, to: 3200 }]
  expect gable.slice(12).heads == gable.openings and gable.slice(11).heads.is_empty()
}

test "a course under a slope is as long as its lower edge, and square only under its upper one" {
  expect gable.slice(20).section.spans == [Span { from: 20, to: 3180 }]
  expect gable.slice(20).section.square == [Span { from: 140, to: 3060 }]
  expect gable.height() == 30 and gable.slice(30).section.spans.is_empty()
}

test "an opening has to be in the wall, and clear of the others" {
  window = gable.openings[0]
  expect gable.refusal(Opening { ..window, center: 1900 }) is none
  expect gable.refusal(Opening { ..window, center: 1890 }) == :crowded
  expect gable.refusal(Opening { ..window, sill: 15, spring: 18 }) is none
  expect gable.refusal(Opening { ..window, sill: 14, spring: 18 }) == :crowded
  expect gable.refusal(Opening { ..window, center: 2900 }) == :outside
  expect gable.refusal(Opening { ..window, sill: 20, spring: 29 }) == :outside
}

test "an opening that's moved is never in its own way, and the outline alone ignores the others" {
  window = gable.openings[0]
  nudged = Opening { ..window, center: 1100 }
  expect gable.refusal(nudged) == :crowded and outline_accepts(gable.corners, nudged)
  expect gable.refusal_to_move(0, nudged) is none
  expect gable.refusal_to_move(0, Opening { ..window, center: 2900 }) == :outside
}

test "an opening needs wall beside it, for its head to bear on and for a brick beside that" {
  arch = Opening { kind: :round, center: 2370, half: 565, sill: 0, spring: 2 }
  expect Sketch { ..gable, openings: [] }.refusal(arch) == :outside

  bullseye = Opening.in_box(:bullseye, Span.around(2860, 180), 0, 9)
  expect gable.refusal(bullseye) == :outside
  expect gable.refusal(Opening { ..bullseye, center: 2840 }) is none
}

test "a brick under a slope loses its length times the share of its face that's over it" {
  // The slope crosses this face from 10 mm along its bottom to 150 along its top.
  slice = gable.slice(20)
  expect slice.trimming(Brick { from: 20, length: 230, is_shaped: true }) == 60
  expect slice.trimming(Brick { from: 20, length: 70, is_shaped: true }) == 47
  expect slice.trimming(Brick { from: 150, length: 230 }) == 0
}
