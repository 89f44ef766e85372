import test_tabs { BrowserTab, css, open_blank_tab, wait }
import ./tabs { drag, figures, figures_at, finish_wall, headline, open_panels, open_site, point }

with test_tabs

// The Blank wall, with a window from 1,000 to 1,900 and from level 10 to 22.
fn open_with_window() -> BrowserTab {
  tab = open_panels()
  tab.type("Facade", "blank")
  tab.click("Window")
  drag(tab, [(1000, 800), (1900, 1760)])
  tab
}

test "Center is one step of Undo, and a tap that moves nothing leaves the wall standing" {
  set_time_limit(4m)
  tab = open_with_window()
  tab.press("c")
  drag(tab, [(1450, 1480)])
  expect figures(tab) == "2,545 900 2,545" and tab.has_text(css(".readings p"), "Course 11,")

  finish_wall(tab)
  tab.click("Pause")
  for place in [(3360, 1480), (5000, 1480)] {
    drag(tab, [place])
    wait(500ms)
    expect headline(tab) == "Finished"
  }

  tab.click("Undo")
  expect figures_at(tab, 10) == "635 900 4,455"
  tab.click("Redo")
  expect figures_at(tab, 10) == "2,545 900 2,545"
}

test "Center takes the opening under the press, and acts when the pointer lifts, wherever that is" {
  set_time_limit(4m)
  tab = open_with_window()
  drag(tab, [(4000, 800), (4600, 1760)])
  tab.click("Center")
  drag(tab, [(2500, 1480), (1450, 1480)])

  // The first press is given up.
  for is_given_up in [true, false] {
    point(tab, (1450, 1480))
    tab.pointer_down()
    point(tab, (4300, 1800))
    expect figures(tab) == "635 900 2,100 600 1,755"
    if is_given_up { tab.press("escape") }
    tab.pointer_up()
  }

  expect figures(tab) == "1,367 900 1,368 600 1,755"
  drag(tab, [(4300, 1480)])
  expect figures(tab) == "1,367 900 1,561 600 1,562"
  expect figures_at(tab, 5) == "5,990"
}

test "Center gives Move's reason for a place that's too close to another opening" {
  set_time_limit(4m)
  tab = open_with_window()
  drag(tab, [(3000, 1600), (3700, 2400)])
  tab.click("Center")
  drag(tab, [(1450, 1700)])
  expect tab.is_visible("That's too close to another opening.") and figures(tab) == "635 900 4,455"
  tab.click("Undo")
  expect figures_at(tab, 21) == "635 900 4,455"
}

test "Center leaves a stranded window where it is, and says why" {
  set_time_limit(4m)
  tab = open_panels()
  tab.type("Facade", "blank")
  tab.click("Window")
  drag(tab, [(5000, 800), (5900, 1760)])
  tab.click("Move")
  for y in [3200, 0] { drag(tab, [(6355, y), (4355, y)]) }
  tab.click("Center")
  drag(tab, [(5450, 1480)])
  expect tab.is_visible("That opening isn't inside the wall.") and figures(tab) == "3,990"
  for _ in 0..2 { tab.click("Undo") }
  expect figures_at(tab, 10) == "4,635 900 455"
}

test "Center tells the Merchant's upper windows that it's their new place that's outside" {
  set_time_limit(4m)
  tab = open_site()
  tab.type("Facade", "merchant")
  tab.click("Center")
  drag(tab, [(each(2810, 3910), 2680)])
  expect tab.is_visible("Centered, it wouldn't be inside the wall.")
  expect figures_at(tab, 30) == "1,825 520 580 520 1,825" and tab.value("Facade") == "merchant"
  tab.click("Undo")
  expect tab.value("Facade") == "chapel"
}

test "the Chapel keeps its name until Center moves something" {
  set_time_limit(4m)
  tab = open_panels()
  tab.click("Center")
  for (y, course) in [(800, 1), (2900, 39)] {
    drag(tab, [(3360, y)])
    expect tab.value("Facade") == "chapel" and tab.is_disabled("Undo")
    expect tab.has_text(css(".readings p"), "Course {course},")
      and not tab.screen().contains("That")
  }

  for x in [1520, 5200] { drag(tab, [(x, 1480)]) }
  expect figures(tab) == "912 620 913 1,100 913 620 912"
  expect tab.value("Facade") == "" and tab.texts(css("option")).has("Your own")
}

test "with Brick sizes on, a centered window keeps its width, and its piers their brick sizes" {
  set_time_limit(4m)
  tab = open_with_window()
  tab.click("Brick sizes")
  drag(tab, [(1000, 800), (1800, 1760)])
  tab.click("Center")
  for x in [1400, 3300] {
    drag(tab, [(x, 1480)])
    expect figures(tab) == "2,510 850 2,630" and tab.count(css(".readings .amber")) == 0
  }

  tab.click("Undo")
  expect figures(tab) == "590 850 4,550" and tab.is_checked("Brick sizes")
}

test "on a phone a finger centers a window, and the tape stays along its lowest course" {
  set_time_limit(4m)
  tab = open_blank_tab()
  tab.add_gpu()
  tab.add_touch_screen()
  tab.resize(390, 780)
  tab.set_frame_rate(4)
  tab.set_gpu_drawing(false)
  tab.visit("/")
  wait(300ms)
  tab.click("Center")
  tab.finger_down(css("canvas"), 94.0, 235.0)
  tab.finger_up()
  wait(1s)
  expect figures(tab) == "912 620 913 1,100 980 620 845"
  expect tab.has_text(css(".readings p"), "Course 11,")
}

test "two large bullseyes are both built, with only a slim pier between them" {
  set_time_limit(4m)
  tab = open_panels()
  tab.type("Facade", "blank")
  tab.click("Bullseye")
  for x in [2000, 3360] { drag(tab, [(x, 1200), (x + 800, 2000)]) }
  expect figures_at(tab, 20) == "1,396 1,278 82 1,278 1,956"
  finish_wall(tab)
  expect headline(tab) == "Finished" and not tab.is_visible("Unsupported spots")
}

test "a large bullseye is still built when Brick sizes brings a window closer to it" {
  set_time_limit(4m)
  tab = open_panels()
  tab.type("Facade", "blank")
  tab.click("Bullseye")
  drag(tab, [(2000, 1200), (2800, 2000)])
  tab.click("Window")
  drag(tab, [(3270, 640), (3870, 1520)])
  tab.click("Brick sizes")
  expect figures_at(tab, 20) == "1,396 1,278 76 850 2,390"
  finish_wall(tab)
  expect headline(tab) == "Finished" and not tab.is_visible("Unsupported spots")
}
