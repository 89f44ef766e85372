import test_tabs
import ./desk { Pace }
import ./tabs { open_panels }

with test_tabs

test "P goes on at the pace from before the pause" {
  set_time_limit(4m)
  tab = open_panels()
  tab.click("Flat out")
  tab.press("p")
  tab.press("p")
  expect tab.attribute("Flat out", "aria-pressed") == "true"

  tab.click("Brisk")
  tab.click("Pause")
  tab.press("p")
  expect tab.attribute("Brisk", "aria-pressed") == "true"
}

test "whatever the pace and however the work is paused, P goes back to that pace" {
  set_time_limit(4m)
  tab = open_panels()
  for pace in Pace.all.filter(it => it != :paused) {
    for (presses, clicks) in [(1, 0), (0, 1), (1, 1), (0, 2), (3, 0)] {
      tab.click(pace.title)
      for _ in 0..presses { tab.press("p") }
      for _ in 0..clicks { tab.click("Pause") }
      expect tab.attribute("Pause", "aria-pressed") == "true"
      tab.press("p")
      expect tab.attribute(pace.title, "aria-pressed") == "true"
    }
  }
}

test "B picks up the brush just after a facade is chosen, and doesn't choose the Blank wall" {
  set_time_limit(4m)
  tab = open_panels()
  tab.type("Facade", "arcade")
  tab.press_in("Facade", "b")
  expect tab.value("Facade") == "arcade" and tab.attribute("Brush", "aria-pressed") == "true"
}

test "wherever the focus is, each key does what it's for and leaves the drawing alone" {
  set_time_limit(4m)
  tab = open_panels()
  for control in ["Steady", "Brick sizes", "Mark every cut", "Least offset", "Bond", "Facade"] {
    for tool in Tool.all {
      tab.press_in(control, tool.key)
      expect tab.attribute(tool.title, "aria-pressed") == "true" and tab.is_disabled("Undo")
    }

    for is_paused in ["true", "false"] {
      tab.press_in(control, "p")
      expect tab.attribute("Pause", "aria-pressed") == is_paused
    }
  }

  // A menu still has its own keys.
  tab.press_in("Facade", "down")
  expect tab.value("Facade") == "arcade"
}
