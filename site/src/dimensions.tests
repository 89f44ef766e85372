import test_tabs { BrowserTab, css, wait }
import ./tabs {
  drag, draw_frame, figures, figures_at, finish_wall, headline, open_panels, open_phone, open_site,
  point,
}
import ./tools { Tool }

with test_tabs

fn amber(tab: BrowserTab) -> Text { tab.texts(css(".readings .amber")).join(" ") }

test "the tape reads the course under the pointer, before and after the wall is set out" {
  set_time_limit(4m)
  tab = open_panels()
  tab.type("Facade", "blank")
  tab.click("Window")
  drag(tab, [(1000, 800), (1900, 1760)])
  expect figures_at(tab, 22) == "515 1,140 4,335"
  expect figures_at(tab, 5) == "5,990" and amber(tab) == ""
  expect figures_at(tab, 15) == "635 900 4,455" and amber(tab) == "635 900 4,455"

  tab.click("Brick sizes")
  expect figures_at(tab, 15) == "590 970 4,430" and amber(tab) == ""
  tab.click("Undo")
  expect figures_at(tab, 15) == "635 900 4,455" and not tab.is_checked("Brick sizes")
}

test "the tape measures a stroke as it's made, along the lowest course of an opening" {
  set_time_limit(4m)
  tab = open_panels()
  tab.type("Facade", "blank")
  tab.click("Brick sizes")
  tab.click("Window")

  // The pointer ends beside the lintel, where the gap is wider.
  point(tab, (1000, 800))
  tab.pointer_down()
  point(tab, (1900, 1790))
  expect figures(tab) == "590 970 4,430"
  tab.pointer_up()

  tab.click("Move")
  point(tab, (1400, 1800))
  expect figures(tab) == "470 1,210 4,310"
  tab.pointer_down()
  point(tab, (1600, 1800))
  expect figures(tab) == "830 970 4,190"
  tab.pointer_up()

  // The foot goes to 605, and the edge over it has leaned out by 3 mm in half a course.
  drag(tab, [(365, 0), (565, 0)])
  expect figures(tab) == "5,753"
  expect figures_at(tab, 15) == "683 970 4,190"
  tab.click("Brick sizes")
  expect figures_at(tab, 15) == "683 970 4,190" and not tab.is_checked("Brick sizes")
}

test "a facade that's chosen with Brick sizes on arrives set out" {
  set_time_limit(4m)
  tab = open_panels()
  tab.type("Facade", "merchant")
  tab.click("Brick sizes")
  tab.type("Facade", "chapel")
  expect figures_at(tab, 12) == "830 610 950 1,210 950 610 830"
  finish_wall(tab)
  expect headline(tab) == "Finished"
}

test "the tape is out with the tools for openings, Outline, Move and Center, and no others" {
  set_time_limit(4m)
  tab = open_panels()
  for tool in Tool.all {
    tab.click(tool.title)
    expect (figures(tab) == "") == (tool is :brush | :erase | :pan | :sun)
  }
}

test "the dimension line lies on the wall, from face to face, and follows the zoom" {
  set_time_limit(15m)
  tab = open_site()
  point(tab, (3360, 1000))
  draw_frame(tab)
  expect tab.texts(css(".dimensions span")).join(" ") == "845 620 980 1,100 980 620 845"
  expect tab.count(css(".dimensions .amber")) == 7

  // The doorway is from 2,810 to 3,910, and a pixel is 10 mm.
  door = tab.bounding_boxes(css(".dimensions div"))[3]
  expect (door.x - 505.0).abs() < 1.0 and (door.width - 110.0).abs() < 1.0
  expect (door.y + door.height / 2.0 - 348.0).abs() < 1.0

  // The wheel turns in the middle of the picture, where the gap is the door's arch.
  point(tab, (3360, 1780))
  arch = tab.texts(css(".dimensions span"))[3]
  before = tab.bounding_box(css(".dimensions div", text: arch))
  tab.scroll_by(css("canvas"), 0.0, -2000.0)
  draw_frame(tab)
  expect tab.bounding_box(css(".dimensions div", text: arch)).width > before.width * 1.2
}

test "on a phone the tape stays when the finger lifts, and its figures are in view" {
  set_time_limit(4m)
  (width, height) = each((390, 780), (780, 360))
  tab = open_phone(width, height)
  tab.click("Move")
  before = figures(tab)

  // This is on the wall beside the doorway, under the windows.
  (x, y) = if width < height { (150.0, 295.0) } else { (340.0, 280.0) }
  tab.finger_down(css("canvas"), x, y)
  tab.finger_up()
  wait(1s)
  expect figures(tab) == "2,445 1,100 2,445" and figures(tab) != before
  for box in tab.bounding_boxes(css(".readings li")) {
    expect box.height >= 16.0 and box.y >= 0.0 and box.y + box.height <= F64(height)
    expect box.x + box.width <= F64(width)
  }
}
