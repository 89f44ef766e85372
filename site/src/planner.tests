import ./bond { Bond, SettingOut }
import ./prices { shortest_at_end }
import ./span { Span }

// A run with square ends on a sound bed, in a bond that was set out for it.
fn plain_brief(bond: Bond, level: Int, length: Int, joints_below: [Span] = []) -> Brief {
  span = Span { from: 0, to: length }
  slots = SettingOut(bond, span).slots(level, span)
  Brief { span, slots, square: [span], bed: [span], joints_below, offset: 30 }
}

fn planned(brief: Brief) -> Run { plan(brief) else panic("there's no plan") }

fn lengths(run: Run) -> List<Int> { run.bricks.map(it => Int(it.length)) }

fn stacked_count(run: Run, brief: Brief) -> Int {
  run.joints.count(
    joint => brief.joints_below.any(below => joint.distance_to(below) < brief.offset)
  )
}

test "a run that suits the bricks needs no cuts" {
  run = planned(plain_brief(:flemish, 0, 950))
  expect lengths(run) == [230, 110, 230, 110, 230]
  expect run.joints.all(joint => joint.length() == 10)
}

test "a small error is spread over the joints, and no brick is cut" {
  error = each(-18, -9, 9, 18)
  run = planned(plain_brief(:stretcher, 0, 2390 + error))
  expect lengths(run) == List.filled(10, 230)
  expect run.joints.all(joint => (joint.length() - 10 - error / 9).abs() <= 1)
}

test "a cut is kept away from the ends" {
  run = planned(plain_brief(:stretcher, 0, 1370))
  expect run.bricks.count(it => it.is_cut()) == 1
  expect not run.bricks[0].is_cut() and not run.bricks[run.joints.size].is_cut()
}

test "the cut goes in a brick that has to be shaped anyway" {
  run = planned(Brief { ..plain_brief(:stretcher, 0, 1370), square: [Span { from: 0, to: 1340 }] })
  expect lengths(run) == [230, 230, 230, 230, 230, 170]
  expect run.bricks.map(it => it.is_cut()) == [false, false, false, false, false, true]
}

test "English bond gets a closer beside each corner header" {
  below = planned(plain_brief(:english, 0, 950))
  expect lengths(planned(plain_brief(:english, 1, 950, below.joints)))
    == [110, 50, 110, 110, 110, 110, 110, 50, 110]
}

test "a brick bridges a hole in the bed, and none hangs over a wide one" {
  brief = plain_brief(:stretcher, 0, 710)
  run = planned(Brief { ..brief, bed: [Span { from: 0, to: 320 }, Span { from: 400, to: 710 }] })
  expect run.bricks.all(it => not (320 < it.middle() < 400))
  expect plan(Brief { ..brief, bed: [Span { from: 0, to: 200 }, Span { from: 500, to: 710 }] })
    is none
}

test "every length has a plan" {
  length = each(1, 29, 99, 230, 231, 237, 245, 331, 473, 705)
  expect planned(plain_brief(:monk, 1, length)).span.length() == length
}

// Tries every brick and joint that the bricklayer may use, with no thought for how it looks.
fn can_avoid_stacking(brief: Brief) -> Bool {
  size = brief.span.length()
  var can_start = List.filled(size + 1, false)
  can_start[0] = true
  for x in 0..size {
    if not can_start[x] { continue }
    if x + stretcher >= size and (x == 0 or size - x >= shortest_at_end) { return true }
    for length in shortest_closer..=stretcher {
      if (x == 0 and length < shortest_at_end) or (x > 0 and length % 10 != 0) { continue }
      for width in 7..=13 {
        joint = Span { from: x + length, to: x + length + width }
        is_clear = brief.joints_below.all(below => joint.distance_to(below) >= brief.offset)
        if joint.to < size and is_clear { can_start[joint.to] = true }
      }
    }
  }

  false
}

test "joints stack only when there's no other way" (bond: Bond, extra: u8, at: u8, offset: u8) {
  length = 231 + Int(extra)
  below = [Span.around(at, 5), Span.around(Int(at) + 180, 5)]
  brief = Brief { ..plain_brief(bond, 1, length, below), offset: 20 + Int(offset) % 90 }
  expect (stacked_count(planned(brief), brief) == 0) == can_avoid_stacking(brief)
}
