import random
import test_tabs { BrowserTab, css, wait }
import ./facades { Facade }
import ./faces { is_true_to }
import ./helpers { blank, boxed, corners_at, fitted, lengths }
import ./samples
import ./tabs {
  drag, figures, figures_at, finish_wall, headline, open_panels, open_phone, open_site, point,
}
import ./tape { Tape }

const window = boxed(:window, 1000, 1900)

test "a window slides just far enough to be midway between its neighbors" {
  expect lengths(centered(Sketch { ..blank, openings: [window] }, 0, false), 10)
    == [2545, 900, 2545]

  first = centered(Sketch { ..blank, openings: [window, boxed(:window, 4000, 4600)] }, 0, false)
  expect lengths(first, 10) == [1367, 900, 1368, 600, 1755]
  expect lengths(centered(first, 1, false), 10) == [1367, 900, 1561, 600, 1562]
}

test "a place that Move would refuse is refused, as too close to another or outside the wall" {
  crowded = Sketch { ..blank, openings: [window, boxed(:window, 3000, 3700, bottom: 20, top: 30)] }
  expect centered(crowded, 0, false) fails Refusal.crowded

  valley = corners_at([(365, 0), (365, 40), (3360, 15), (6355, 40), (6355, 0)])
  expect centered(
    Sketch { corners: valley, openings: [window] },
    0,
    false,
  ) fails Refusal.outside_if_centered
}

test "a bullseye is centered along the course that begins at its center" {
  drawn = Sketch {
    corners: corners_at([(365, 0), (365, 20), (2365, 50), (6355, 20), (6355, 0)]),
    openings: [boxed(:bullseye, 1900, 2500, bottom: 28, top: 36)],
  }

  expect lengths(drawn, 32) == [584, 836, 2074]
  expect lengths(centered(drawn, 0, each(false, true)), 32) == [1329, 836, 1329]
}

test "an opening that has no wall against a side is refused, even if there's room for it" {
  // It's past the end, half out or flush at either end, and over the top.
  (left, right, top) =
    each((365, 4355, 40), (365, 5500, 40), (365, 5900, 40), (5000, 6720, 40), (365, 6355, 10))

  corners = corners_at([(left, 0), (left, top), (right, top), (right, 0)])
  drawn = Sketch { corners, openings: [boxed(:window, 5000, 5900)] }
  expect centered(drawn, 0, false) fails Refusal.outside
}

test "the Chapel's doorway and bullseye are in the middle already, and its windows aren't" {
  chapel = Facade.chapel.sketch()
  expect centered(chapel, 0, false) == chapel and centered(chapel, 3, false) == chapel
  expect lengths(centered(centered(chapel, 1, false), 2, false), 10)
    == [912, 620, 913, 1100, 913, 620, 912]
}

test "a window that slides clear of a notch is centered on the wall that it comes to" {
  notch = [(1400, 40), (1400, 5), (1501, 5), (1501, 40)]
  corners = corners_at([(365, 0), (365, 40)] + notch[..] + [(6355, 40), (6355, 0)])
  once = centered(Sketch { corners, openings: [window] }, 0, false)
  expect lengths(once, 10) == [1035, 101, 1977, 900, 1977] and centered(once, 0, false) == once
}

test "a window that's across two notches can slide clear of one and then the other" {
  notches = [1100, 1200].flat_map(x => [(x, 40), (x, 5), (x + 20, 5), (x + 20, 40)])
  corners = corners_at([(365, 0), (365, 40)] + notches + [(2835, 40), (2835, 0)])
  expect lengths(centered(Sketch { corners, openings: [window] }, 0, false), 10)
    == [735, 20, 80, 20, 357, 900, 358]
}

test "a wall that has all the openings and corners that it can take still centers one" {
  openings = List.filled_by(12, k => {
    (from, bottom) = (800 + k % 6 * 800, 5 + k / 6 * 15)
    boxed(:window, from, from + 400, bottom: bottom, top: bottom + 8)
  })

  skyline = List.filled_by(45, k => (365 + k * 130, 50 + k % 2 * 2))
  corners = corners_at([(365, 0)] + skyline + [(6355, 52), (6355, 0)])
  expect lengths(centered(Sketch { corners, openings }, 5, false), 5)[10..] == [777, 400, 778]
}

test "in brick sizes, an opening goes to the true place nearest the middle, or stays at a tie" {
  lone = fitted(Sketch { ..blank, openings: [window] })
  expect lengths(centered(lone, 0, true), 10) == [2510, 970, 2510]

  (from, wanted) = each((1000, [2510, 850, 2630]), (4960, [2630, 850, 2510]))
  narrower = fitted(Sketch { ..blank, openings: [boxed(:window, from, from + 800)] })
  expect lengths(centered(narrower, 0, true), 10) == wanted

  chapel = fitted(Facade.chapel.sketch())
  for index in 0..4 { expect centered(chapel, index, true) == chapel }
}

// The lengths of wall that the tape shows against an opening's two sides, if it has both.
fn walls_beside(drawn: Sketch, index: Int) -> (Int, Int)? {
  opening = drawn.openings[index]
  level = if opening.kind == :bullseye { opening.spring } else { opening.sill }
  (measured, gap) = (Tape.across(drawn, level), opening.across(level, 40))
  if measured.level != level { return none }
  left = try measured.readings.first_where(it => it.is_wall and it.span.to == gap.from)
  right = try measured.readings.first_where(it => it.is_wall and it.span.from == gap.to)
  (left.span.length(), right.span.length())
}

// The apprentice's way: he nudges the opening along with Move until the tape reads even, and lets
// go.
fn nudged(drawn: Sketch, index: Int, step: Int) -> Sketch {
  others = Sketch { ..drawn, openings: drawn.openings[..index] + drawn.openings[index + 1..] }
  var now = drawn
  loop {
    (left, right) = walls_beside(now, index) else fail Refusal.outside
    var shift = 0
    while (right - shift) - (left + shift) > step { shift += step }
    while (left + shift) - (right - shift) > step { shift -= step }
    if shift == 0 { break }
    now.openings[index].center += shift
  }

  was_inside = Sketch { corners: drawn.corners }.refusal(drawn.openings[index]) is none
  match others.refusal(now.openings[index]) {
    some(:outside) if was_inside => fail Refusal.outside_if_centered
    some(refusal) => fail refusal
    none => {}
  }

  now
}

test "on any sketch, centering does what nudging by the tape would, once and for all" (seed: Int) {
  set_time_limit(2m)
  var rng = random.new(seed)
  for _ in 0..10 {
    var drawn = samples.any_sketch(edit rng, 52)
    for _ in 0..rng.below(12) { samples.change(edit drawn, edit rng, 52) }
    has_brick_sizes = rng.below(3) == 0
    if has_brick_sizes { drawn = sizes.set_out(drawn) else continue }
    for index in 0..drawn.openings.size {
      step = if has_brick_sizes and drawn.openings[index].kind != :bullseye { 120 } else { 1 }
      wanted = nudged(drawn, index, step) catch reason {
        expect refusal_of(drawn, index, has_brick_sizes) == reason
        continue
      }

      drawn = centered(drawn, index, has_brick_sizes)
      expect drawn == wanted and centered(drawn, index, has_brick_sizes) == drawn
      expect not has_brick_sizes or is_true_to(drawn, drawn.corners[0].x)
    }
  }
}

fn refusal_of(drawn: Sketch, index: Int, has_brick_sizes: Bool) -> Refusal? {
  _ = centered(drawn, index, has_brick_sizes) catch reason { return reason }
  none
}

// The rest are tests of the page. This opens the Blank wall, with a window from 1,000 to 1,900 and
// from level 10 to 22.
fn open_with_window() -> BrowserTab {
  tab = open_panels()
  tab.type("Facade", "blank")
  tab.click("Window")
  drag(tab, [(1000, 800), (1900, 1760)])
  tab
}

test "Center is one step of Undo, and a tap that moves nothing leaves the wall standing"
    with test_tabs {
  set_time_limit(4m)
  tab = open_with_window()
  tab.press("c")
  drag(tab, [(1450, 1480)])
  expect figures(tab) == "2,545 900 2,545" and tab.has_text(css(".readings p"), "Course 11,")

  finish_wall(tab)
  tab.click("Pause")
  for place in [(3360, 1480), (5000, 1480)] {
    drag(tab, [place])
    wait(500ms)
    expect headline(tab) == "Finished"
  }

  tab.click("Undo")
  expect figures_at(tab, 10) == "635 900 4,455"
  tab.click("Redo")
  expect figures_at(tab, 10) == "2,545 900 2,545"
}

test "Center takes the opening under the press, and acts when the pointer lifts, wherever that is"
    with test_tabs {
  set_time_limit(4m)
  tab = open_with_window()
  drag(tab, [(4000, 800), (4600, 1760)])
  tab.click("Center")
  drag(tab, [(2500, 1480), (1450, 1480)])

  // The first press is given up.
  for is_given_up in [true, false] {
    point(tab, (1450, 1480))
    tab.pointer_down()
    point(tab, (4300, 1800))
    expect figures(tab) == "635 900 2,100 600 1,755"
    if is_given_up { tab.press("escape") }
    tab.pointer_up()
  }

  expect figures(tab) == "1,367 900 1,368 600 1,755"
  drag(tab, [(4300, 1480)])
  expect figures(tab) == "1,367 900 1,561 600 1,562"
  expect figures_at(tab, 5) == "5,990"
}

test "Center gives Move's reason for a place that's too close to another opening" with test_tabs {
  set_time_limit(4m)
  tab = open_with_window()
  drag(tab, [(3000, 1600), (3700, 2400)])
  tab.click("Center")
  drag(tab, [(1450, 1700)])
  expect tab.is_visible("That's too close to another opening.") and figures(tab) == "635 900 4,455"
  tab.click("Undo")
  expect figures_at(tab, 21) == "635 900 4,455"
}

test "Center leaves a stranded window where it is, and says why" with test_tabs {
  set_time_limit(4m)
  tab = open_panels()
  tab.type("Facade", "blank")
  tab.click("Window")
  drag(tab, [(5000, 800), (5900, 1760)])
  tab.click("Move")
  for y in [3200, 0] { drag(tab, [(6355, y), (4355, y)]) }
  tab.click("Center")
  drag(tab, [(5450, 1480)])
  expect tab.is_visible("That opening isn't inside the wall.") and figures(tab) == "3,990"
  for _ in 0..2 { tab.click("Undo") }
  expect figures_at(tab, 10) == "4,635 900 455"
}

test "Center tells the Merchant's upper windows that it's their new place that's outside"
    with test_tabs {
  set_time_limit(4m)
  tab = open_site()
  tab.type("Facade", "merchant")
  tab.click("Center")
  drag(tab, [(each(2810, 3910), 2680)])
  expect tab.is_visible("Centered, it wouldn't be inside the wall.")
  expect figures_at(tab, 30) == "1,825 520 580 520 1,825" and tab.value("Facade") == "merchant"
  tab.click("Undo")
  expect tab.value("Facade") == "chapel"
}

test "the Chapel keeps its name until Center moves something" with test_tabs {
  set_time_limit(4m)
  tab = open_panels()
  tab.click("Center")
  for (y, course) in [(800, 1), (2900, 39)] {
    drag(tab, [(3360, y)])
    expect tab.value("Facade") == "chapel" and tab.is_disabled("Undo")
    expect tab.has_text(css(".readings p"), "Course {course},")
      and not tab.screen().contains("That")
  }

  for x in [1520, 5200] { drag(tab, [(x, 1480)]) }
  expect figures(tab) == "912 620 913 1,100 913 620 912"
  expect tab.value("Facade") == "" and tab.texts(css("option")).has("Your own")
}

test "with Brick sizes on, a centered window keeps its width, and its piers their brick sizes"
    with test_tabs {
  set_time_limit(4m)
  tab = open_with_window()
  tab.click("Brick sizes")
  drag(tab, [(1000, 800), (1800, 1760)])
  tab.click("Center")
  for x in [1400, 3300] {
    drag(tab, [(x, 1480)])
    expect figures(tab) == "2,510 850 2,630" and tab.count(css(".readings .amber")) == 0
  }

  tab.click("Undo")
  expect figures(tab) == "590 850 4,550" and tab.is_checked("Brick sizes")
}

test "on a phone a finger centers a window, and the tape stays along its lowest course"
    with test_tabs {
  set_time_limit(4m)
  tab = open_phone(390, 780, has_gpu: true)
  tab.click("Center")
  tab.finger_down(css("canvas"), 94.0, 235.0)
  tab.finger_up()
  wait(1s)
  expect figures(tab) == "912 620 913 1,100 980 620 845"
  expect tab.has_text(css(".readings p"), "Course 11,")
}
