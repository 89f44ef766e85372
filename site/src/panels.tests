import test_tabs { css, wait }
import ./tabs { finish_wall, headline, open_panels }

with test_tabs

test "the work stops while it's paused" {
  set_time_limit(4m)
  tab = open_panels()
  tab.click("Pause")
  before = tab.texts(css("dd"))
  wait(3s)
  expect tab.texts(css("dd")) == before
  tab.click("Steady")
  wait(3s)
  expect tab.texts(css("dd")) != before and headline(tab).starts_with("Laying course")
}

test "the first wall in README.md gives the figures that it shows" {
  set_time_limit(4m)
  tab = open_panels()
  for (menu, choice, figures) in [
    ("Facade", "blank", "1,020 0 0 0.0%"),
    ("Bond", "english", "1,490 10 30 0.1%"),
    ("Facade", "chapel", "1,068 148 68 2.6%"),
  ] {
    tab.type(menu, choice)
    finish_wall(tab)
    expect headline(tab) == "Finished" and tab.texts(css("dd")).join(" ") == figures
  }

  tab.click("Brick sizes")
  finish_wall(tab)
  expect headline(tab) == "Finished" and tab.texts(css("dd")).join(" ") == "1,063 119 72 2.3%"
}

test "the figures for a blank wall are as worked out by hand" {
  set_time_limit(4m)
  tab = open_panels()
  tab.type("Facade", "blank")
  finish_wall(tab)

  // Twenty courses have 25 stretchers, and twenty have 24 and a header at each end.
  expect headline(tab) == "Finished"
  expect tab.texts(css("dt")) == ["Bricks used", "Cut from new", "Cut from offcuts", "Waste"]
  expect tab.texts(css("dd")) == ["1,020", "0", "0", "0.0%"]

  // In English bond, twenty courses have 49 headers and two closers. A brick makes four closers,
  // and leaves 30 mm of scrap and dust.
  tab.type("Bond", "english")
  finish_wall(tab)
  expect tab.texts(css("dd")) == ["1,490", "10", "30", "0.1%"]
}

test "each facade has its own figures, as drawn and with Brick sizes on" {
  set_time_limit(4m)
  (facade, as_drawn, set_out) = each(
    ("chapel", "1,068 148 68 2.6%", "1,063 119 72 2.3%"),
    ("arcade", "932 138 29 1.7%", "909 69 33 1.7%"),
    ("merchant", "775 119 83 2.5%", "763 78 89 2.1%"),
    ("folly", "709 203 71 4.8%", "714 191 71 4.6%"),
  )

  tab = open_panels()
  tab.type("Facade", facade)
  finish_wall(tab)
  expect tab.texts(css("dd"))[..4].join(" ") == as_drawn
  tab.click("Brick sizes")
  finish_wall(tab)
  expect tab.texts(css("dd"))[..4].join(" ") == set_out
}

test "the folly's faults are counted" {
  set_time_limit(4m)
  tab = open_panels()
  tab.type("Facade", "folly")
  finish_wall(tab)
  expect headline(tab) == "Finished, as far as it can be"
  expect tab.is_visible("Unbuildable joints") and tab.is_visible("Unsupported spots")

  // Its one overhang is hatched on six courses.
  expect tab.texts(css("dd")).last() == "1"
}

test "the wall is built to the offset on the slider" {
  set_time_limit(4m)
  tab = open_panels()
  tab.type("Facade", "blank")
  tab.type("Least offset", "55")
  tab.type("Bond", "english")
  finish_wall(tab)

  // English bond's joints are 50 mm clear of those below, so it has to give way for more than that.
  expect tab.is_visible("Least offset: 55 mm")
  expect tab.texts(css("dd")) != ["1,490", "10", "30", "0.1%"]

  tab.type("Least offset", "50")
  finish_wall(tab)
  expect tab.texts(css("dd")) == ["1,490", "10", "30", "0.1%"]
}

test "the panels fit a phone, and leave the site in view" {
  set_time_limit(4m)
  tab = open_panels()
  tab.resize(390, 780)
  wait(250ms)
  (site, tools) = (tab.bounding_box(css("canvas")), tab.bounding_box(css(".tools")))
  expect site.height >= 390.0 and not site.overlaps(tools) and tools.x + tools.width <= 390.0
}
