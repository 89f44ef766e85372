import test_tabs { wait }
import ./tabs {
  color, drag, draw_frame, finish_wall, headline, is_along, is_brick, is_dark, open_panels,
  open_site, point,
}

with test_tabs

test "a doorway that's drawn on a finished wall shows in chalk, and is then built where it was drawn" {
  set_time_limit(8m)
  tab = open_site()
  tab.type("Facade", "blank")
  finish_wall(tab)
  point(tab, (1500, 0))
  tab.pointer_down()
  point(tab, (2900, 2200))
  wait(1s)
  draw_frame(tab)
  expect is_along(tab, (1470, 440), 30, it => it.b > 190) and is_brick(color(tab, (1680, 440)))

  tab.pointer_up()
  finish_wall(tab)
  wait(3s)
  draw_frame(tab)
  expect is_brick(color(tab, (1470, 440))) and is_brick(color(tab, (2930, 440)))
  expect not is_brick(color(tab, (1530, 440))) and not is_brick(color(tab, (2870, 440)))
}

test "a brushed line shows as ink ahead of the work, and then as dark bricks" {
  set_time_limit(8m)
  tab = open_site()
  tab.type("Facade", "blank")
  tab.click("Brush")
  drag(tab, [(1000, 2440), (2000, 2440)])
  wait(2s)
  draw_frame(tab)
  expect is_dark(color(tab, (1440, 2440))) and not is_dark(color(tab, (2640, 2440)))

  finish_wall(tab)
  wait(1s)
  draw_frame(tab)
  expect is_dark(color(tab, (1440, 2440))) and is_brick(color(tab, (2640, 2440)))
  expect is_brick(color(tab, (1440, 2760)))
}

test "moving a corner takes the wall down only as far as it has to" {
  tab = open_panels()
  finish_wall(tab)
  tab.press("p")
  tab.press("m")
  drag(tab, [(3120, 4080), (2900, 4080)])
  wait(500ms)
  expect headline(tab) == "Laying course 49 of 51"
}

test "a new outline sets the height of the wall" {
  tab = open_panels()
  tab.click("Outline")
  drag(tab, [(1000, 100), (1000, 1600), (3000, 2400), (5000, 1600), (5000, 100)])
  wait(3s)
  expect headline(tab).ends_with("of 30")
}

test "an opening that's off the wall is refused, with the reason" {
  tab = open_panels()
  drag(tab, [(700, 3200), (1400, 4000)])
  expect tab.is_visible("That opening isn't inside the wall.") and tab.is_disabled("Undo")
}
