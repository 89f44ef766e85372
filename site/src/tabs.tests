// Helpers for the tests that open the page.
import test_tabs { BrowserTab, TestColor, becomes_true, css, open_blank_tab, wait }

// Opens the page with a canvas of 1120 by 540, on which a pixel is a centimeter.
pub fn open_site() -> BrowserTab { open_page(1120, 540, has_gpu: true) }

// Opens the page with no GPU, which is much quicker, and still builds the wall.
pub fn open_panels() -> BrowserTab { open_page(1120, 540) }

pub fn open_phone(width: Int, height: Int, has_gpu: Bool = false) -> BrowserTab {
  open_page(width, height, has_gpu: has_gpu, has_touch: true)
}

fn open_page(
  width: Int,
  height: Int,
  has_gpu: Bool = false,
  has_touch: Bool = false,
) -> BrowserTab {
  tab = open_blank_tab()
  if has_gpu { tab.add_gpu() }
  if has_touch { tab.add_touch_screen() }
  tab.resize(width, height)
  tab.set_frame_rate(4)
  if has_gpu { tab.set_gpu_drawing(false) }
  tab.visit("/")
  wait(300ms)
  tab
}

pub fn headline(tab: BrowserTab) -> Text { tab.texts(css("h2")).join("") }

// The tape's figures, as the panel gives them.
pub fn figures(tab: BrowserTab) -> Text { tab.texts(css(".readings li")).join(" ") }

pub fn figures_at(tab: BrowserTab, level: Int) -> Text {
  point(tab, (5000, level * 80 + 40))
  figures(tab)
}

pub fn finish_wall(tab: BrowserTab) {
  tab.click("Flat out")
  wait(500ms)
  expect becomes_true(30s, () => headline(tab).starts_with("Finished"))
}

// Drawing is slow, so it's only on for the frame that a test looks at.
pub fn draw_frame(tab: BrowserTab) {
  tab.set_gpu_drawing(true)
  wait(250ms)
  tab.set_gpu_drawing(false)
}

// The color at a place on the site, in millimeters from the plot's bottom left corner.
pub fn color(tab: BrowserTab, place: (Int, Int)) -> TestColor {
  (x, y) = place

  // Asking for a pixel's middle keeps rounding from choosing its neighbor.
  tab.color_at(css("canvas"), F64((x + 2240) / 10) + 0.5, F64((4480 - y) / 10) + 0.5)
}

pub fn point(tab: BrowserTab, place: (Int, Int)) {
  (x, y) = place
  tab.point_at(css("canvas"), F64(x + 2240) / 10.0, F64(4480 - y) / 10.0)
}

pub fn drag(tab: BrowserTab, path: [(Int, Int)]) {
  point(tab, path[0])
  tab.pointer_down()
  for place in path[1..] { point(tab, place) }
  tab.pointer_up()
}

pub fn is_sky(color: TestColor) -> Bool { color.b > 170 and color.b >= color.r - 8 }

pub fn is_grass(color: TestColor) -> Bool { color.g > color.r and color.g > color.b + 30 }

pub fn is_brick(color: TestColor) -> Bool { color.r > 90 and color.r * 10 > color.g * 13 }

// New timber and limestone are both a pale yellow.
pub fn is_buff(color: TestColor) -> Bool {
  color.r > color.g > color.b + 12 and color.r * 10 < color.g * 14 and color.r > 130
}

pub fn is_blueprint(color: TestColor) -> Bool {
  color.r < 165 and color.b > color.r + 25 and color.b < 205
}

pub fn is_alarm(color: TestColor) -> Bool { color.r > 220 and color.g < 110 and color.b < 120 }

// Whether a color is anywhere along a level line.
pub fn is_along(
  tab: BrowserTab,
  from: (Int, Int),
  length: Int,
  is_it: fn(TestColor) -> Bool,
) -> Bool {
  for x in 0..=length by 10 {
    if is_it(color(tab, (from.0 + x, from.1))) { return true }
  }

  false
}

pub fn is_dark(color: TestColor) -> Bool { color.r < 95 and color.g < 95 and color.b < 115 }

// This tells brick from the sand of the yard, even at dusk.
pub fn is_red(color: TestColor) -> Bool { color.r > 110 and color.r * 10 > color.g * 17 }

// This goes by hue, since the evening sun darkens it. A brick has less green than this.
pub fn is_amber(color: TestColor) -> Bool {
  color.r > 210 and color.r * 68 < color.g * 100 < color.r * 90 and color.b < 140
}
