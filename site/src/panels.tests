import test_tabs { css, wait }
import ./desk { Pace }
import ./facades { Facade }
import ./tabs { drag, figures_at, finish_wall, headline, open_panels }
import ./tools { Tool }

with test_tabs

test "the work stops while it's paused" {
  set_time_limit(4m)
  tab = open_panels()
  tab.click("Pause")
  before = tab.texts(css("dd"))
  wait(3s)
  expect tab.texts(css("dd")) == before
  tab.click("Steady")
  wait(3s)
  expect tab.texts(css("dd")) != before and headline(tab).starts_with("Laying course")
}

test "P goes on at the pace from before the pause" {
  set_time_limit(4m)
  tab = open_panels()
  tab.click("Flat out")
  tab.press("p")
  tab.press("p")
  expect tab.attribute("Flat out", "aria-pressed") == "true"

  tab.click("Brisk")
  tab.click("Pause")
  tab.press("p")
  expect tab.attribute("Brisk", "aria-pressed") == "true"
}

test "whatever the pace and however the work is paused, P goes back to that pace" {
  set_time_limit(4m)
  tab = open_panels()
  for pace in Pace.all.filter(it => it != :paused) {
    for (presses, clicks) in [(1, 0), (0, 1), (1, 1), (0, 2), (3, 0)] {
      tab.click(pace.title)
      for _ in 0..presses { tab.press("p") }
      for _ in 0..clicks { tab.click("Pause") }
      expect tab.attribute("Pause", "aria-pressed") == "true"
      tab.press("p")
      expect tab.attribute(pace.title, "aria-pressed") == "true"
    }
  }
}

test "the figures for a blank wall are as worked out by hand" {
  set_time_limit(4m)
  tab = open_panels()
  tab.type("Facade", "blank")
  finish_wall(tab)

  // Twenty courses have 25 stretchers, and twenty have 24 and a header at each end.
  expect headline(tab) == "Finished"
  expect tab.texts(css("dt")) == ["Bricks used", "Cut from new", "Cut from offcuts", "Waste"]
  expect tab.texts(css("dd")) == ["1,020", "0", "0", "0.0%"]

  // In English bond, twenty courses have 49 headers and two closers. A brick makes four closers,
  // and leaves 30 mm of scrap and dust.
  tab.type("Bond", "english")
  finish_wall(tab)
  expect tab.texts(css("dd")) == ["1,490", "10", "30", "0.1%"]
}

test "each facade has its own figures, as drawn and with Brick sizes on" {
  set_time_limit(4m)
  (facade, as_drawn, set_out) = each(
    ("chapel", "1,068 148 68 2.6%", "1,063 119 72 2.3%"),
    ("arcade", "932 138 29 1.7%", "909 69 33 1.7%"),
    ("merchant", "775 119 83 2.5%", "763 78 89 2.1%"),
    ("folly", "709 203 71 4.8%", "714 191 71 4.6%"),
  )

  tab = open_panels()
  tab.type("Facade", facade)
  finish_wall(tab)
  expect tab.texts(css("dd"))[..4].join(" ") == as_drawn
  tab.click("Brick sizes")
  finish_wall(tab)
  expect tab.texts(css("dd"))[..4].join(" ") == set_out
}

test "the folly's faults are counted" {
  set_time_limit(4m)
  tab = open_panels()
  tab.type("Facade", "folly")
  finish_wall(tab)
  expect headline(tab) == "Finished, as far as it can be"
  expect tab.is_visible("Unbuildable joints") and tab.is_visible("Unsupported spots")

  // Its one overhang is hatched on six courses.
  expect tab.texts(css("dd")).last() == "1"
}

test "the wall is built to the offset on the slider" {
  set_time_limit(4m)
  tab = open_panels()
  tab.type("Facade", "blank")
  tab.type("Least offset", "55")
  tab.type("Bond", "english")
  finish_wall(tab)

  // English bond's joints are 50 mm clear of those below, so it has to give way for more than that.
  expect tab.is_visible("Least offset: 55 mm")
  expect tab.texts(css("dd")) != ["1,490", "10", "30", "0.1%"]

  tab.type("Least offset", "50")
  finish_wall(tab)
  expect tab.texts(css("dd")) == ["1,490", "10", "30", "0.1%"]
}

test "a choice can be undone and redone" {
  set_time_limit(4m)
  tab = open_panels()
  expect tab.is_disabled("Undo")
  tab.type("Bond", "monk")
  tab.click("Undo")
  expect tab.value("Bond") == "cross"
  tab.click("Redo")
  expect tab.value("Bond") == "monk"
}

test "Undo keeps 100 steps" {
  set_time_limit(4m)
  tab = open_panels()
  for k in 0..101 {
    tab.type("Bond", if k % 2 == 0 { "stretcher" } else { "monk" })
  }

  for _ in 0..100 {
    expect not tab.is_disabled("Undo")
    tab.click("Undo")
  }

  expect tab.is_disabled("Undo") and tab.value("Bond") == "stretcher"
}

test "turning Brick sizes on or off is one step of Undo, and a true wall stays standing" {
  set_time_limit(4m)
  tab = open_panels()
  tab.type("Facade", "blank")
  finish_wall(tab)
  tab.click("Pause")
  expect not tab.is_checked("Brick sizes")
  for (control, is_on) in [
    ("Brick sizes", true), ("Brick sizes", false), ("Undo", true), ("Undo", false), ("Redo", true),
  ] {
    tab.click(control)
    wait(500ms)
    expect tab.is_checked("Brick sizes") == is_on and tab.value("Facade") == "blank"
    expect headline(tab) == "Finished" and tab.texts(css("dd"))[0] == "1,020"
  }
}

test "with Brick sizes on, each facade keeps its name, and so does a change of bond" {
  set_time_limit(4m)
  tab = open_panels()
  tab.click("Brick sizes")
  expect tab.value("Facade") == "chapel"
  for facade in Facade.all.reversed() {
    tab.type("Facade", facade.name)
    tab.type("Bond", "garden")
    expect tab.is_checked("Brick sizes") and tab.value("Facade") == facade.name
  }
}

test "a chosen facade keeps the offset, and its name and sizes when Brick sizes goes off" {
  set_time_limit(4m)
  tab = open_panels()
  tab.type("Least offset", "45")
  tab.click("Brick sizes")
  tab.type("Facade", "merchant")
  tab.click("Brick sizes")
  expect tab.is_visible("Least offset: 45 mm") and tab.value("Facade") == "merchant"
  expect figures_at(tab, 30) == "1,790 610 470 610 1,790" and not tab.is_checked("Brick sizes")
}

test "if there's no room for brick sizes, the page says so and nothing changes" {
  set_time_limit(4m)
  tab = open_panels()
  tab.type("Facade", "blank")

  // This pulls out a spike from 1,030 to 1,060. A spare corner keeps its sides from snapping
  // together, and is then erased.
  tab.click("Move")
  drag(tab, [(2000, 3200), (1030, 3200)])
  drag(tab, [(3000, 3200), (1030, 4000)])
  drag(tab, [(3690, 3600), (2000, 4160)])
  drag(tab, [(4180, 3680), (1060, 4000)])
  drag(tab, [(3710, 3600), (1060, 3200)])
  tab.click("Erase")
  drag(tab, [(2000, 4160)])
  finish_wall(tab)
  tab.click("Pause")
  (before, figures) = (headline(tab), tab.texts(css("dd")))
  tab.click("Brick sizes")
  wait(500ms)
  expect tab.is_visible("There isn't room for brick sizes here.")
  expect not tab.is_checked("Brick sizes")
  expect headline(tab) == before and tab.texts(css("dd")) == figures
  for _ in 0..6 { tab.click("Undo") }
  expect tab.value("Facade") == "blank"
}

test "B picks up the brush just after a facade is chosen, and doesn't choose the Blank wall" {
  set_time_limit(4m)
  tab = open_panels()
  tab.type("Facade", "arcade")
  tab.press_in("Facade", "b")
  expect tab.value("Facade") == "arcade" and tab.attribute("Brush", "aria-pressed") == "true"
}

test "wherever the focus is, each key does what it's for and leaves the drawing alone" {
  set_time_limit(4m)
  tab = open_panels()
  for control in ["Steady", "Brick sizes", "Mark every cut", "Least offset", "Bond", "Facade"] {
    for tool in Tool.all {
      tab.press_in(control, tool.key)
      expect tab.attribute(tool.title, "aria-pressed") == "true" and tab.is_disabled("Undo")
    }

    for is_paused in ["true", "false"] {
      tab.press_in(control, "p")
      expect tab.attribute("Pause", "aria-pressed") == is_paused
    }
  }

  // A menu still has its own keys.
  tab.press_in("Facade", "down")
  expect tab.value("Facade") == "arcade"
}

test "left alone, the page goes on to the next facade, but it never replaces someone's own work" {
  set_time_limit(4m)
  tab = open_panels()
  finish_wall(tab)
  wait(29s)
  expect tab.value("Facade") == "arcade"

  tab.type("Bond", "monk")
  finish_wall(tab)
  wait(40s)
  expect tab.value("Facade") == "arcade" and headline(tab) == "Finished"
}

test "the panels fit a phone, and leave the site in view" {
  set_time_limit(4m)
  tab = open_panels()
  tab.resize(390, 780)
  wait(250ms)
  (site, tools) = (tab.bounding_box(css("canvas")), tab.bounding_box(css(".tools")))
  expect site.height >= 390.0 and not site.overlaps(tools) and tools.x + tools.width <= 390.0
}
