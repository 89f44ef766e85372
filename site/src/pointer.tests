import test_tabs { BrowserTab, becomes_true, css, wait }
import ./tabs {
  color, drag, draw_frame, figures, figures_at, finish_wall, headline, is_alarm, is_along, is_brick,
  is_dark, open_panels, open_phone, open_site, point,
}

with test_tabs

test "a doorway that's drawn on a finished wall shows in chalk, and is then built where it was drawn" {
  set_time_limit(15m)
  tab = open_site()
  tab.type("Facade", "blank")
  finish_wall(tab)
  point(tab, (1500, 0))
  tab.pointer_down()
  point(tab, (2900, 2200))
  wait(1s)
  draw_frame(tab)
  expect is_along(tab, (1470, 440), 30, it => it.b > 190) and is_brick(color(tab, (1680, 440)))

  tab.pointer_up()
  finish_wall(tab)
  wait(3s)
  draw_frame(tab)
  expect is_brick(color(tab, (1470, 440))) and is_brick(color(tab, (2930, 440)))
  expect not is_brick(color(tab, (1530, 440))) and not is_brick(color(tab, (2870, 440)))
}

test "a brushed line shows as ink ahead of the work, and then as dark bricks" {
  set_time_limit(15m)
  tab = open_site()
  tab.type("Facade", "blank")
  tab.click("Brush")
  drag(tab, [(1000, 2440), (2000, 2440)])
  wait(2s)
  draw_frame(tab)
  expect is_dark(color(tab, (1440, 2440))) and not is_dark(color(tab, (2640, 2440)))

  finish_wall(tab)
  wait(1s)
  draw_frame(tab)
  expect is_dark(color(tab, (1440, 2440))) and is_brick(color(tab, (2640, 2440)))
  expect is_brick(color(tab, (1440, 2760)))
}

test "a lintel and an arch that have lost a side are hatched all over, but not their openings" {
  set_time_limit(15m)
  tab = open_site()
  tab.type("Facade", "blank")
  drag(tab, [(5300, 800), (6000, 2000)])
  tab.click("Window")
  drag(tab, [(700, 800), (1400, 1600)])
  tab.click("Move")
  drag(tab, [(365, 3200), (1000, 3200)])
  drag(tab, [(365, 0), (1000, 0)])
  drag(tab, [(6355, 3200), (5700, 3200)])
  drag(tab, [(6355, 0), (5700, 0)])
  finish_wall(tab)
  wait(1s)
  draw_frame(tab)
  expect [1640, 1720].all(y => is_along(tab, (700, y), 100, is_alarm))
  expect is_along(tab, (5720, 2080), 100, is_alarm) and is_along(tab, (6010, 1720), 90, is_alarm)
  expect not is_along(tab, (5400, 1720), 500, is_alarm)
}

test "the wheel zooms in on the pointer, and a stroke still lands under it" {
  set_time_limit(4m)
  tab = open_panels()
  tab.type("Facade", "blank")
  tab.scroll_by(css("canvas"), 0.0, -2000.0)
  expect tab.is_visible("Show the whole site")

  // This would be in the sky, if the view hadn't closed in on the middle of the wall.
  drag(tab, [(3000, 3900), (3800, 3000)])
  expect not tab.is_visible("That opening isn't inside the wall.")
  tab.click("Show the whole site")
  drag(tab, [(3000, 3900), (3800, 3000)])
  expect tab.is_visible("That opening isn't inside the wall.")
}

test "the sun can be dragged down to the left, where the sky then glows" {
  set_time_limit(15m)
  tab = open_site()
  tab.click("Sun")
  drag(tab, [(3000, 3000), (600, 100)])
  wait(1s)
  draw_frame(tab)
  (left, right) = (color(tab, (-1500, 1700)), color(tab, (8200, 1700)))
  expect left.r > left.b + 60 and left.r > right.r
}

test "in a small window the site shrinks, so that the panels don't hide its corners" {
  set_time_limit(4m)
  tab = open_panels()
  tab.resize(900, 540)
  tab.type("Facade", "blank")
  tab.click("Move")

  // The 500 pixels between the panels show 7,080 mm, which puts the top left corner here.
  tab.point_at(css("canvas"), 238.0, 201.0)
  tab.pointer_down()
  tab.point_at(css("canvas"), 238.0, 156.0)
  tab.pointer_up()
  wait(2s)
  expect headline(tab).ends_with("of 48")
}

test "moving a corner takes the wall down only as far as it has to" {
  set_time_limit(4m)
  tab = open_panels()
  finish_wall(tab)
  tab.press("p")
  tab.press("m")
  drag(tab, [(3120, 4080), (2900, 4080)])
  wait(500ms)
  expect headline(tab) == "Laying course 48 of 51"
}

test "a click with Move, near a corner or an edge, leaves the wall standing" {
  set_time_limit(4m)
  tab = open_panels()
  tab.type("Facade", "blank")
  finish_wall(tab)
  tab.click("Move")
  for place in [(450, 3150), (450, 1600)] {
    drag(tab, [place])
    wait(500ms)
    expect headline(tab) == "Finished" and tab.texts(css("dd"))[0] == "1,020"
    expect tab.value("Facade") == "blank"
  }

  // Had the corner jumped to the pointer, it would be a course lower.
  drag(tab, [(450, 3150), (1050, 3150)])
  drag(tab, [(6355, 3200), (6355, 2400)])
  wait(3s)
  expect headline(tab).ends_with("of 40") and tab.value("Facade") == ""
}

test "Move changes nothing until the pointer has gone 5 pixels, whatever it has hold of" {
  set_time_limit(4m)
  tab = open_panels()
  tab.click("Move")

  // These are by a corner of the Chapel, by its gable, and in its doorway. A pixel is 10 mm.
  for (x, y) in [(3170, 3880), (1900, 3150), (3360, 800)] {
    drag(tab, [(x, y), (x + 40, y), (x - 30, y + 30), (x + 40, y - 20)])
    expect tab.is_disabled("Undo")

    // Once it has gone that far, it follows the pointer even on the way back.
    for path in [[(x - 20, y + 20), (x - 30, y + 40)], [(x - 90, y), (x - 10, y + 40)]] {
      drag(tab, [(x, y), path[0], path[1]])
      expect tab.value("Facade") == ""
      tab.click("Undo")
    }
  }
}

test "a new outline sets the height of the wall" {
  set_time_limit(4m)
  tab = open_panels()
  tab.click("Outline")
  drag(tab, [(1000, 100), (1000, 1600), (3000, 2400), (5000, 1600), (5000, 100)])
  wait(3s)
  expect headline(tab).ends_with("of 30") and tab.value("Facade") == ""
  tab.click("Undo")
  expect tab.value("Facade") == "chapel"
}

test "a closed outline is ignored, and a new one drops for good the openings that don't fit" {
  set_time_limit(4m)
  tab = open_panels()
  tab.click("Outline")
  drag(tab, [(1000, 0), (1000, 2400), (5000, 2400), (5000, 0), (1200, 0)])
  expect tab.value("Facade") == "chapel" and tab.is_disabled("Undo")

  drag(tab, [(400, 0), (400, 2400), (4600, 2400), (4600, 0)])
  expect figures_at(tab, 12) == "810 620 980 1,100 690"
  drag(tab, [(400, 0), (400, 3600), (6400, 3600), (6400, 0)])
  expect figures_at(tab, 12) == "810 620 980 1,100 2,490" and figures_at(tab, 38) == "6,000"

  for _ in 0..2 { tab.press("ctrl+z") }
  expect tab.value("Facade") == "chapel"
  tab.press("ctrl+shift+z")
  expect figures_at(tab, 12) == "810 620 980 1,100 690"
}

test "a foot that was drawn from below the ground follows the first drag, at either end" {
  set_time_limit(4m)
  tab = open_panels()
  tab.type("Facade", "blank")
  tab.click("Outline")
  drag(tab, [(1000, -100), (1000, 2400), (5000, 2400), (5000, -100)])
  tab.click("Move")
  drag(tab, [(1000, 0), (1600, 0)])
  expect figures_at(tab, 0) == "3,410" and figures_at(tab, 15) == "3,710"

  tab.click("Outline")
  drag(tab, [(5000, -300), (5000, 2400), (1000, 2400), (1000, -300)])
  tab.click("Move")
  drag(tab, [(5000, 0), (4400, 0)])
  drag(tab, [(1000, 0), (1600, 0)])
  expect figures_at(tab, 0) == "2,820"
}

test "an opening that's off the wall is refused, with the reason" {
  set_time_limit(4m)
  tab = open_panels()
  drag(tab, [(700, 3200), (1400, 4000)])
  expect tab.is_visible("That opening isn't inside the wall.") and tab.is_disabled("Undo")
}

test "a thirteenth opening is refused, but one of the twelve can be replaced and moved" {
  set_time_limit(4m)
  tab = open_panels()
  tab.type("Facade", "blank")
  tab.click("Window")
  for (bottom, top) in [(400, 1040), (1600, 2240)] {
    for x in 800..=4800 by 800 { drag(tab, [(x, bottom), (x + 400, top)]) }
  }

  full = "This wall has all the openings that it can take."
  first_five = "435 400 400 400 400 400 400 400 400 400"
  expect not tab.is_visible(full)
  drag(tab, [(5600, 400), (6000, 1040)])
  expect tab.is_visible(full) and figures_at(tab, 8) == "{first_five} 400 400 1,155"

  drag(tab, [(4900, 400), (5500, 1040)])
  expect figures_at(tab, 8) == "{first_five} 500 600 855"
  tab.click("Move")
  drag(tab, [(5200, 700), (5500, 700)])
  expect figures_at(tab, 8) == "{first_five} 800 600 555"
}

test "with Brick sizes on, a bullseye doesn't keep to the marks as it's drawn or moved" {
  set_time_limit(4m)
  tab = open_panels()
  tab.type("Facade", "blank")
  tab.click("Brick sizes")
  tab.click("Bullseye")
  drag(tab, [(2000, 1200), (2600, 2000)])
  expect figures_at(tab, 20) == "1,517 836 3,637"
  tab.click("Move")
  drag(tab, [(2300, 1600), (2370, 1600)])
  expect figures_at(tab, 20) == "1,587 836 3,567"
}

test "a click or a drag in the yard is refused, and leaves the Chapel standing" {
  set_time_limit(4m)
  tab = open_panels()
  finish_wall(tab)
  tab.click("Pause")
  for (tool, path) in [
    ("Round arch", [(2850, -450)][..]),
    ("Window", [(2850, -900), (3500, -600)][..]),
  ] {
    expect becomes_true(20s, () => not tab.is_visible("That opening isn't inside the wall."))
    tab.click(tool)
    drag(tab, path)
    wait(500ms)
    expect tab.is_visible("That opening isn't inside the wall.")
    expect headline(tab) == "Finished" and tab.value("Facade") == "chapel"
    expect figures_at(tab, 2) == "2,445 1,100 2,445" and tab.is_disabled("Undo")
  }
}

test "a refused stroke of any tool knocks down no brick, and leaves nothing new to undo" {
  set_time_limit(4m)
  tab = open_site()
  tab.type("Facade", "merchant")
  finish_wall(tab)
  tab.click("Pause")
  for (tool, from, to, reason) in [
    ("Window", (400, 800), (1500, 1600), "That opening isn't inside the wall."),
    ("Move", (3360, 800), (2400, 800), "That's too close to another opening."),
    ("Center", (2810, 2680), (2810, 2680), "Centered, it wouldn't be inside the wall."),
  ] {
    tab.click(tool)
    drag(tab, [from, to])
    wait(500ms)
    expect tab.is_visible(reason) and headline(tab) == "Finished"
  }

  tab.click("Undo")
  expect tab.value("Facade") == "chapel" and tab.is_disabled("Undo")
}

test "a box with one end in the yard makes a doorway, and so does a tap just above the ground" {
  set_time_limit(4m)
  tab = open_panels()
  tab.type("Facade", "blank")
  drag(tab, [(2000, -450), (3000, 2000)])
  expect figures_at(tab, 0) == "1,635 1,000 3,355"
  tab.click("Undo")
  drag(tab, [(3000, 40)])
  expect figures_at(tab, 0) == "2,325 620 3,045"
}

test "a rub that begins by a corner takes the pattern, and a tap there takes the corner as it lifts" {
  set_time_limit(4m)
  tab = open_panels()
  tab.type("Facade", "blank")
  for tool in ["Brush", "Erase"] {
    tab.click(tool)
    drag(tab, [(450, 3120), (1500, 3120)])
  }

  // The menu wouldn't name a wall that had any of the pattern left.
  tab.press("m")
  expect figures_at(tab, 30) == "5,990" and tab.value("Facade") == "blank"

  // With Move in hand again, the tape shows the stroke that's still held.
  tab.press("e")
  point(tab, (450, 3120))
  tab.pointer_down()
  tab.press("m")
  expect figures(tab) == "5,990"
  tab.pointer_up()
  expect figures_at(tab, 30) == "1,423"

  // The tap was one step, and so was the rub.
  for facade in ["blank", "", "blank"] {
    tab.click("Undo")
    expect tab.value("Facade") == facade and figures_at(tab, 30) == "5,990"
  }
}

test "Erase spares the feet, and the last corner between them" {
  set_time_limit(4m)
  tab = open_panels()
  tab.type("Facade", "blank")
  tab.click("Erase")
  drag(tab, [(365, 0)])
  expect tab.value("Facade") == "blank"

  for x in [365, 6355] { drag(tab, [(x, 3200)]) }
  tab.click("Move")
  expect figures_at(tab, 30) == "1,423"
  tab.click("Undo")
  expect tab.value("Facade") == "blank"
}

test "Erase taps where it was pressed until the pointer has gone 5 pixels, and from then on rubs" {
  set_time_limit(4m)
  tab = open_panels()

  // This is just inside the Chapel's doorway, and a pixel is 10 mm. The tap lifts outside it.
  (x, y) = (2830, 400)
  for (path, wanted) in [
    ([(x, y), (x - 30, y + 40), (x, y)], "2,445 1,100 2,445"),
    ([(x, y), (x + 30, y + 30), (x - 40, y)], "5,990"),
  ] {
    tab.press("e")
    drag(tab, path)
    tab.press("m")
    expect figures_at(tab, 2) == wanted and tab.value("Facade") == ""
    tab.click("Undo")
    expect tab.is_disabled("Undo")
  }
}

// Where a place on the site is on a phone's canvas.
fn on_phone(tab: BrowserTab, place: (Int, Int)) -> (F64, F64) {
  canvas = tab.bounding_box(css("canvas"))
  size = vec2(F32(canvas.width), F32(canvas.height))
  at = Lens.fitting(size, 1).uv_of(vec2(F32(place.0), F32(place.1))) * size
  (F64(at.x), F64(at.y))
}

fn touch(tab: BrowserTab, tool: Str, path: [(Int, Int)]) {
  tab.click(tool)
  places = path.map(it => on_phone(tab, it))
  tab.finger_down(css("canvas"), places[0].0, places[0].1)
  for (x, y) in places[1..] { tab.finger_move(css("canvas"), x, y) }
  tab.finger_up()
}

// What the tape reads through the doorway, and at each step of the gable.
fn chapel_on_phone(tab: BrowserTab) -> List<Text> {
  [2, 30, 32, 40, 50].map(level => {
    touch(tab, "Center", [(100, level * 80 + 40)])
    figures(tab)
  })
}

test "on a phone a finger rubs out the Chapel's band, and only a tap takes its doorway" {
  set_time_limit(15m)
  tab = open_phone(390, 700, has_gpu: true)
  before = chapel_on_phone(tab)
  touch(tab, "Erase", [(1000, 2440), (1050, 2440), (2500, 2440), (4000, 2440)])
  expect chapel_on_phone(tab) == before

  finish_wall(tab)
  wait(1s)
  draw_frame(tab)
  band = [1020, 2460, 3900, 4620].map(x => {
    (across, down) = on_phone(tab, (x, 2440))
    is_dark(tab.color_at(css("canvas"), across, down))
  })

  expect band == [false, false, false, true]

  touch(tab, "Erase", [(3360, 1000), (2000, 1000)])
  expect chapel_on_phone(tab) == before and before[0] == "2,445 1,100 2,445"
  touch(tab, "Erase", [(3360, 1000)])
  expect chapel_on_phone(tab) == ["5,990"] + before[1..]
}
