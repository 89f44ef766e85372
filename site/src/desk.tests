import test_tabs { css, wait }
import ./tabs { drag, figures_at, finish_wall, headline, open_panels }

with test_tabs

test "a choice can be undone and redone" {
  set_time_limit(4m)
  tab = open_panels()
  expect tab.is_disabled("Undo")
  tab.type("Bond", "monk")
  tab.click("Undo")
  expect tab.value("Bond") == "cross"
  tab.click("Redo")
  expect tab.value("Bond") == "monk"
}

test "Undo keeps 100 steps" {
  set_time_limit(4m)
  tab = open_panels()
  for k in 0..101 {
    tab.type("Bond", if k % 2 == 0 { "stretcher" } else { "monk" })
  }

  for _ in 0..100 {
    expect not tab.is_disabled("Undo")
    tab.click("Undo")
  }

  expect tab.is_disabled("Undo") and tab.value("Bond") == "stretcher"
}

test "turning Brick sizes on or off is one step of Undo, and a true wall stays standing" {
  set_time_limit(4m)
  tab = open_panels()
  tab.type("Facade", "blank")
  finish_wall(tab)
  tab.click("Pause")
  expect not tab.is_checked("Brick sizes")
  for (control, is_on) in [
    ("Brick sizes", true), ("Brick sizes", false), ("Undo", true), ("Undo", false), ("Redo", true),
  ] {
    tab.click(control)
    wait(500ms)
    expect tab.is_checked("Brick sizes") == is_on and tab.value("Facade") == "blank"
    expect headline(tab) == "Finished" and tab.texts(css("dd"))[0] == "1,020"
  }
}

test "with Brick sizes on, each facade keeps its name, and so does a change of bond" {
  set_time_limit(4m)
  tab = open_panels()
  tab.click("Brick sizes")
  expect tab.value("Facade") == "chapel"
  for facade in Facade.all.reversed() {
    tab.type("Facade", facade.name)
    tab.type("Bond", "garden")
    expect tab.is_checked("Brick sizes") and tab.value("Facade") == facade.name
  }
}

test "a chosen facade keeps the offset, and its name and sizes when Brick sizes goes off" {
  set_time_limit(4m)
  tab = open_panels()
  tab.type("Least offset", "45")
  tab.click("Brick sizes")
  tab.type("Facade", "merchant")
  tab.click("Brick sizes")
  expect tab.is_visible("Least offset: 45 mm") and tab.value("Facade") == "merchant"
  expect figures_at(tab, 30) == "1,790 610 470 610 1,790" and not tab.is_checked("Brick sizes")
}

test "if there's no room for brick sizes, the page says so and nothing changes" {
  set_time_limit(4m)
  tab = open_panels()
  tab.type("Facade", "blank")

  // This pulls out a spike from 1,030 to 1,060. A spare corner keeps its sides from snapping
  // together, and is then erased.
  tab.click("Move")
  drag(tab, [(2000, 3200), (1030, 3200)])
  drag(tab, [(3000, 3200), (1030, 4000)])
  drag(tab, [(3690, 3600), (2000, 4160)])
  drag(tab, [(4180, 3680), (1060, 4000)])
  drag(tab, [(3710, 3600), (1060, 3200)])
  tab.click("Erase")
  drag(tab, [(2000, 4160)])
  finish_wall(tab)
  tab.click("Pause")
  (before, figures) = (headline(tab), tab.texts(css("dd")))
  tab.click("Brick sizes")
  wait(500ms)
  expect tab.is_visible("There isn't room for brick sizes here.")
  expect not tab.is_checked("Brick sizes")
  expect headline(tab) == before and tab.texts(css("dd")) == figures
  for _ in 0..6 { tab.click("Undo") }
  expect tab.value("Facade") == "blank"
}

test "left alone, the page goes on to the next facade, but it never replaces someone's own work" {
  set_time_limit(4m)
  tab = open_panels()
  finish_wall(tab)
  wait(29s)
  expect tab.value("Facade") == "arcade"

  tab.type("Bond", "monk")
  finish_wall(tab)
  wait(40s)
  expect tab.value("Facade") == "arcade" and headline(tab) == "Finished"
}
