import test_tabs { open_tab, wait }
import ./tabs {
  color, drag, draw_frame, finish_wall, is_alarm, is_along, is_amber, is_blueprint, is_brick,
  is_buff, is_dark, is_grass, is_red, is_sky, open_site,
}

with test_tabs

test "courses rise from the ground, and leave the doorway clear" {
  set_time_limit(15m)
  tab = open_site()
  draw_frame(tab)
  expect is_sky(color(tab, (0, 4300))) and is_grass(color(tab, (-100, 450)))
  expect is_blueprint(color(tab, (2400, 2920))) and not is_blueprint(color(tab, (1000, 3600)))
  expect is_brick(color(tab, (720, 40))) and not is_brick(color(tab, (420, 920)))
  expect is_brick(color(tab, (740, -570))) and is_dark(color(tab, (1690, -570)))
  expect not is_along(tab, (5850, -690), 200, is_red)

  tab.click("Brisk")
  wait(5s)
  draw_frame(tab)
  expect is_buff(color(tab, (235, 300)))  // This is a scaffold pole.
  expect is_brick(color(tab, (420, 920))) and is_brick(color(tab, (6300, 920)))
  expect is_grass(color(tab, (3200, 440))) and is_grass(color(tab, (330, 440)))
  expect is_blueprint(color(tab, (420, 2440)))
}

test "an arch grows over its form, which is struck once the wall has passed it" {
  set_time_limit(15m)
  tab = open_site()
  tab.click("Brisk")
  wait(7500ms)
  tab.click("Pause")
  wait(1s)
  draw_frame(tab)
  prop = (3835, 760)
  voussoir = (2800, 1880)
  keystone = (3360, 2230)
  expect is_buff(color(tab, prop)) and is_buff(color(tab, keystone))
  expect is_brick(color(tab, voussoir)) and is_blueprint(color(tab, (2500, 2120)))

  finish_wall(tab)
  wait(4s)
  draw_frame(tab)
  expect not is_buff(color(tab, prop))
}

test "the finished wall is lit from low on the right, so a keystone's shadow falls to the left" {
  set_time_limit(15m)
  tab = open_site()
  finish_wall(tab)
  wait(8s)
  draw_frame(tab)
  expect not is_sky(color(tab, (6800, 1700)))
  expect color(tab, (3290, 2180)).r + 40 < color(tab, (3440, 2180)).r

  // The evening's gleam is crossing the bricks that were cut to the door's arch, on the right.
  expect is_amber(color(tab, (4190, 1670))) and not is_amber(color(tab, (1100, 1750)))

  // The brick at the end of this course is trimmed to the gable, so there's sky in its top corner.
  expect color(tab, (1420, 2945)).b > 110 and color(tab, (1490, 2905)).b < 90

  // The yard shows the offcuts that weren't needed, and the heap of waste.
  expect is_along(tab, (3700, -650), 200, is_red) and is_along(tab, (5850, -690), 200, is_red)

  // The apprentice has come down to look, in his yellow dungarees.
  dungarees = color(tab, (6775, 700))
  expect dungarees.r > dungarees.g + 25 and dungarees.g > dungarees.b + 40

  // By now the door is hung, and there's a lamp behind its fanlight.
  (door, fanlight) = (color(tab, (3530, 760)), color(tab, (3440, 1800)))
  expect door.g > door.r and door.g < 110
  expect fanlight.r > 200 and fanlight.b < 150
}

test "the folly's slim pier is flagged, and the tip of its overhang is hatched and not built" {
  set_time_limit(15m)
  tab = open_site()
  tab.type("Facade", "folly")
  finish_wall(tab)
  wait(1s)
  draw_frame(tab)
  expect is_along(tab, (1480, 1100), 100, is_alarm)
    and not is_along(tab, (1480, 820), 100, is_alarm)
  expect is_along(tab, (6330, 3520), 100, is_alarm) and is_brick(color(tab, (6100, 3560)))
}

test "cuts can be marked, in gold if they opened a new brick and in green if they didn't" {
  set_time_limit(15m)
  tab = open_site()
  tab.type("Facade", "blank")
  tab.type("Bond", "english")
  wait(9s)

  // The second course's first closer is cut from a new brick, and its last from what was left.
  draw_frame(tab)
  expect is_brick(color(tab, (6210, 120))) and is_brick(color(tab, (510, 120)))
  tab.click("Mark every cut")
  draw_frame(tab)
  (first, last) = (color(tab, (6210, 150)), color(tab, (510, 150)))
  expect first.r > 200 and first.g > 165 and last.g > last.r + 20
  expect is_brick(color(tab, (3360, 120)))
}

test "a marked cut still shows whether its brick is dark or red" {
  set_time_limit(15m)
  tab = open_site()
  tab.type("Facade", "blank")
  tab.type("Bond", "english")
  tab.click("Brush")
  drag(tab, [(300, 120), (700, 120)])
  tab.click("Mark every cut")
  wait(9s)
  draw_frame(tab)

  // These are the middles of the second course's two closers.
  expect is_dark(color(tab, (510, 120))) and is_brick(color(tab, (6210, 120)))
}

test "bricks fly from the pallet to a course that's chalked up ahead, with its cuts in amber" {
  set_time_limit(15m)
  tab = open_site()
  tab.type("Facade", "blank")
  tab.type("Bond", "english")
  tab.click("Move")
  wait(3s)
  draw_frame(tab)
  expect is_amber(color(tab, (510, 120))) and not is_amber(color(tab, (600, 120)))
  expect is_along(tab, (2900, 210), 350, is_red) and not is_along(tab, (2900, 700), 350, is_red)

  // The Move tool shows a handle at each corner.
  expect is_amber(color(tab, (365, 3200))) and not is_amber(color(tab, (1365, 3200)))
}

test "the wall is still there after the GPU is lost and found again" {
  set_time_limit(15m)
  tab = open_site()
  tab.click("Pause")
  tab.lose_gpu(missing_for: 1s)
  wait(5s)
  draw_frame(tab)
  expect is_brick(color(tab, (720, 40))) and not is_brick(color(tab, (420, 920)))
}

test "a browser with no GPU is told so" {
  set_time_limit(4m)
  tab = open_tab("/")
  wait(100ms)
  expect tab.is_visible("This page needs WebGPU.")
}
