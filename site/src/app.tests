import test_tabs { open_tab, wait }
import ./tabs { color, draw_frame, is_grass, is_sky, open_site }

with test_tabs

test "the site has sky above and a meadow below" {
  set_time_limit(2m)
  tab = open_site()
  draw_frame(tab)
  expect is_sky(color(tab, 0, 4300)) and is_grass(color(tab, -100, 450))
}

test "a browser with no GPU is told so" {
  tab = open_tab("/")
  wait(100ms)
  expect tab.is_visible("This page needs WebGPU.")
}
