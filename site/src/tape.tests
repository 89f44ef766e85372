import random
import ./facades { Facade }
import ./helpers { blank, boxed, corners_at, fitted, lengths }
import ./samples

fn amber(drawn: Sketch, level: Int) -> List<Int> {
  Tape.across(drawn, level).readings
    .filter(it => not it.is_brick_size())
    .map(it => it.span.length())
}

test "the tape gives each wall and gap, and a lintel and its joints are gap" {
  drawn = Sketch { ..blank, openings: [boxed(:window, 1000, 1900)] }
  expect lengths(drawn, 15) == [635, 900, 4455] and amber(drawn, 15) == [635, 900, 4455]
  expect lengths(drawn, 22) == [515, 1140, 4335]
  expect lengths(drawn, 5) == [5990] and amber(drawn, 5) == []
  expect lengths(fitted(drawn), 15) == [590, 970, 4430] and amber(fitted(drawn), 15) == []
}

test "walls are read as they're drawn, and as they're set out" {
  two = Sketch { ..blank, openings: [boxed(:window, 1000, 1880), boxed(:window, 2180, 3000)] }
  expect lengths(fitted(two), 15) == [590, 970, 350, 730, 3350]

  door = Sketch {
    corners: corners_at([(760, 0), (760, 30), (6355, 30), (6355, 0)]),
    openings: [boxed(:segmental, 1000, 1700, bottom: 0, top: 20)],
  }

  expect lengths(door, 5) == [240, 700, 4655] and lengths(fitted(door), 5) == [230, 730, 4670]
  expect lengths(fitted(Facade.chapel.sketch()), 12) == [830, 610, 950, 1210, 950, 610, 830]
}

test "a size that suits a wall doesn't suit a gap" {
  notch = [(370, 20), (370, 10), (720, 10), (720, 20)]
  drawn = Sketch { corners: corners_at([(0, 0), (0, 20)] + notch[..] + [(1070, 20), (1070, 0)]) }
  expect lengths(drawn, 15) == [370, 350, 350] and amber(drawn, 15) == [370, 350]
}

test "a slope or a curve is measured along the middle of the course" {
  expect lengths(Sketch { corners: corners_at([(0, 0), (1000, 10), (2000, 0)]) }, 2) == [1500]

  // The ring and its joint have a radius of 740, and this is 440 above its center.
  arch = Sketch { ..blank, openings: [boxed(:round, 1000, 2000, top: 30)] }
  expect lengths(arch, 29) == [540, 1190, 4260]
}

test "off the top or the bottom of the wall, the tape keeps to the nearest course" {
  expect Tape.across(blank, 47).level == 39 and Tape.across(blank, -3).level == 0
  expect lengths(Sketch { corners: corners_at([(0, 0), (500, 0), (900, 0)]) }, 4) == []
}

test "on a plain wall that's set out, nothing is amber away from the curves" (seed: Int) {
  var rng = random.new(seed)
  drawn = sizes.set_out(samples.plain_wall(edit rng, 52)) else return
  for level in 0..drawn.corners[1].level {
    is_by_curve = drawn.openings.any(
      it => it.kind != :window
        and (if it.kind == :bullseye { it.sill } else { it.spring }) <= level < it.top()
    )

    expect is_by_curve or amber(drawn, level) == []
    expect lengths(drawn, level).sum() == drawn.footing().length()
  }
}
