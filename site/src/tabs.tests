// Helpers for the tests that open the page.
import test_tabs { BrowserTab, TestColor, css, open_blank_tab, wait }

// Opens the page with a canvas of 708 by 540, on which a pixel is a centimeter.
pub fn open_site() -> BrowserTab {
  tab = open_blank_tab()
  tab.add_gpu()
  tab.resize(708, 540)
  tab.set_frame_rate(4)
  tab.set_gpu_drawing(false)
  tab.visit("/")
  wait(300ms)
  tab
}

// Drawing is slow, so it's only on for the frame that a test looks at.
pub fn draw_frame(tab: BrowserTab) {
  tab.set_gpu_drawing(true)
  wait(250ms)
  tab.set_gpu_drawing(false)
}

// The color at a place on the site, in millimeters from the plot's bottom left corner.
pub fn color(tab: BrowserTab, place: (Int, Int)) -> TestColor {
  (x, y) = place
  tab.color_at(css("canvas"), F64(x + 180) / 10.0, F64(4480 - y) / 10.0)
}

pub fn is_sky(color: TestColor) -> Bool { color.b > 170 and color.b >= color.r - 8 }

pub fn is_grass(color: TestColor) -> Bool { color.g > color.r and color.g > color.b + 30 }

pub fn is_brick(color: TestColor) -> Bool { color.r > 90 and color.r * 10 > color.g * 13 }

// New timber and limestone are both a pale yellow.
pub fn is_buff(color: TestColor) -> Bool {
  color.r > color.g > color.b + 12 and color.r * 10 < color.g * 14 and color.r > 130
}
