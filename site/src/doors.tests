import test_tabs { BrowserTab, wait }
import ./tabs { color, drag, draw_frame, finish_wall, open_site }

fn doorway(width: Int) -> Opening {
  Opening { kind: :round, center: 1600, half: width / 2, sill: 0, spring: 19 }
}

const other = Opening { ..doorway(900), center: 4450 }

test "an only doorway gets a door up to 1,210 mm, and one of several up to 1,080" {
  (width, alone, among_others) = each(
    (1080, Filling.door, Filling.door),
    (1082, Filling.door, Filling.archway),
    (1210, Filling.door, Filling.archway),
    (1212, Filling.archway, Filling.archway),
  )

  expect filling(doorway(width), [doorway(width)]) == alone
  expect filling(doorway(width), [doorway(width), other]) == among_others
}

test "a doorway is any opening on the ground but a bullseye, even one that's too wide for a door" {
  wide = doorway(1200)
  for window in [Opening { ..other, sill: 1 }, Opening { ..other, kind: :bullseye, spring: 9 }] {
    expect filling(window, [wide, window]) == :window and filling(wide, [wide, window]) == :door
  }

  for second in [Opening { ..other, kind: :window }, Opening { ..other, half: 900 }] {
    expect filling(wide, [wide, second]) == :archway
  }
}

// Finishes the wall, and says what shows at each of these places along it: a door or the meadow.
fn seen_at(tab: BrowserTab, places: [Int]) -> Text {
  finish_wall(tab)
  wait(4s)
  draw_frame(tab)
  var seen = List<Text>()
  for x in places {
    it = color(tab, (x, 520))
    is_paint = it.r < it.g < 110 and it.b > it.g - 10
    is_meadow = it.g > it.b + 20 and it.r * 10 < it.g * 13
    seen.push(if is_paint { "door" } else if is_meadow { "open" } else { "{it.r},{it.g},{it.b}" })
  }

  seen.join(" ")
}

test "the Chapel has its door and the Arcade three archways, as drawn and set out" with test_tabs {
  set_time_limit(15m)
  tab = open_site()
  if each(false, true) { tab.click("Brick sizes") }
  expect seen_at(tab, [3530]) == "door"
  tab.type("Facade", "arcade")
  expect seen_at(tab, [1690, 3530, 5370]) == "open open open"
}

test "a doorway of 1,200 mm loses its door when a second is drawn, which gets one" with test_tabs {
  set_time_limit(15m)
  tab = open_site()
  tab.type("Facade", "blank")
  drag(tab, [(1000, 0), (2200, 2080)])
  expect seen_at(tab, [1770]) == "door"
  drag(tab, [(4000, 0), (4900, 2080)])
  expect seen_at(tab, [1770, 4620]) == "open door"
}
