import test_tabs { css }
import ./opening { Kind, narrowest, widest }
import ./sketch { are_crowded }
import ./tabs { drag, figures_at, finish_wall, headline, open_panels }

test "a head of any kind and width stands clear of the nearest opening that's accepted beside it" {
  (kind, step) = (each(Kind.all), each(-1, 1))
  for half in narrowest / 2..=widest / 2 {
    own = Opening { kind, center: 0, half, sill: 0, spring: 20 }
    var neighbor = Opening { ..own, center: step * 2 * half }
    while are_crowded(own, neighbor) { neighbor.center += step }
    expect Head(own).feet.filter(foot => neighbor.extent().has(foot.x)) == []
  }
}

test "two large bullseyes are both built, with only a slim pier between them" with test_tabs {
  set_time_limit(4m)
  tab = open_panels()
  tab.type("Facade", "blank")
  tab.click("Bullseye")
  for x in [2000, 3360] { drag(tab, [(x, 1200), (x + 800, 2000)]) }
  expect figures_at(tab, 20) == "1,396 1,278 82 1,278 1,956"
  finish_wall(tab)
  expect headline(tab) == "Finished" and not tab.is_visible("Unsupported spots")
}

test "a large bullseye is still built when Brick sizes brings a window closer to it"
    with test_tabs {
  set_time_limit(4m)
  tab = open_panels()
  tab.type("Facade", "blank")
  tab.click("Bullseye")
  drag(tab, [(2000, 1200), (2800, 2000)])
  tab.click("Window")
  drag(tab, [(3270, 640), (3870, 1520)])
  tab.click("Brick sizes")
  expect figures_at(tab, 20) == "1,396 1,278 76 850 2,390"
  finish_wall(tab)
  expect headline(tab) == "Finished" and not tab.is_visible("Unsupported spots")
}

test "an arch may rise above the roof, and is built" with test_tabs {
  set_time_limit(4m)
  tab = open_panels()
  tab.type("Facade", "blank")
  drag(tab, [(1000, 2400), (2600, 3920)])
  expect figures_at(tab, 32) == "635 1,600 3,755"
  finish_wall(tab)
  expect headline(tab) == "Finished" and tab.texts(css("dd")) == ["961", "18", "2", "0.1%"]
}
