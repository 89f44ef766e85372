// The yard in front of the wall: pallets, the saw, the offcuts that wait to be used, and the heap.
// It has no state, since the two stocks say what's in it.
import math { pi }
import shading { Rgb, Vec2, fract, random, rgb, vec2 }
import ./brick { stretcher }
import ./pattern { Clay }
import ./piece { Piece, half_height }
import ./progress { Laid, Progress }
import ./puffs { Puff }
import ./span { Span }
import ./stock { Stock }

const floor: F32 = -760
const red_pallet: F32 = 850
const dark_pallet: F32 = 1800
const bench: F32 = 4350
const bench_length: F32 = 1700
const heap: F32 = 6080

// The heap spreads no further than this from its middle, which keeps it between the bench and the
// side of the picture.
const widest_spread: F32 = 690

pub const blade = vec2(2850, floor + 400)
pub const stone_source = vec2(red_pallet, floor + 380)

pub const timber = rgb(0.36, 0.24, 0.12)
const concrete = rgb(0.36, 0.35, 0.32)
const iron = rgb(0.035, 0.1, 0.075)

// Where a brick is thrown from.
pub fn source_of(laid: Laid) -> Vec2 {
  scatter = random(laid.brick.from + laid.level) - 0.5
  match laid.source {
    :whole if laid.clay == :dark => vec2(dark_pallet + scatter * 300, floor + 330)
    :whole => vec2(red_pallet + scatter * 700, floor + 400)
    :new_brick => blade
    :offcut => vec2(bench + scatter * bench_length * 0.8, floor + 170)
  }
}

pub fn pieces(now: Progress, footing: Span, blade_angle: F32) -> List<Piece> {
  pallets = pallet(red_pallet, 4, 5, :red, now.red) + pallet(dark_pallet, 2, 4, :dark, now.dark)
  slab = block(middle_of(footing), -38, F32(footing.length() + 200), 76, concrete, 14)
  [slab] + pallets + saw(blade_angle) + offcuts(now.red, now.dark) + scraps(now.red, now.dark)
}

fn middle_of(span: Span) -> F32 { F32(span.from + span.to) / 2 }

// A plain part of the yard's furniture, placed by its middle.
pub fn block(x: F32, y: F32, width: F32, height: F32, color: Rgb, proud: F32 = 0) -> Piece {
  Piece {
    at: vec2(x, y),
    half: vec2(width, height) / 2,
    color,
    seed: random((x + y).to_int_clamped()),
    proud,
  }
}

fn pallet(x: F32, across: Int, layers: Int, clay: Clay, stock: Stock) -> List<Piece> {
  width = F32(across * (stretcher + 4))
  var parts: List<Piece> = [block(x, floor + 68, width + 60, 26, timber, 8)]
  for k in -1..=1 {
    parts.push(block(x + F32(k) * (width / 2 - 20), floor + 28, 90, 56, timber * 0.7))
  }

  // The top layers go down as bricks are drawn, and are then made up again.
  for k in 0..across * layers - stock.drawn / 8 % (across * 2) {
    along = (F32(k % across) + 0.5) / F32(across) - 0.5
    at = vec2(x + along * width + random(k) * 8, floor + 116 + F32(k / across) * 71)
    parts.push(loose(at, stretcher, clay, k * 5))
  }

  parts
}

fn loose(at: Vec2, length: Int, clay: Clay, number: Int) -> Piece {
  half = vec2(F32(max(length, 16)) / 2, half_height)
  Piece {
    at,
    half,
    color: piece.fired(clay, number),
    seed: random(number),
    proud: random(number + 3) * 7,
  }
}

// The blade's teeth are the corners of five squares.
fn saw(angle: F32) -> List<Piece> {
  var parts = List.filled_by(5, k => Piece {
    ..block(blade.x, blade.y - 30, 200, 200, rgb(0.5, 0.53, 0.57)),
    angle: angle + F32(k) * pi / 10,
  })

  parts.push(block(blade.x, blade.y - 30, 44, 44, iron, 9))
  for side in [F32(-1), 1] {
    parts.push(Piece {
      ..block(blade.x + side * 230, floor + 145, 44, 300, iron, 6),
      angle: side * 0.16,
    })
  }

  parts.push(block(blade.x, floor + 130, 470, 26, iron))
  parts.push(block(blade.x, floor + 310, 640, 56, iron * 1.6, 14))
  parts
}

// Offcuts are stacked in rows on a plank. If that fills up, another stack is begun in front.
fn offcuts(red: Stock, dark: Stock) -> List<Piece> {
  var parts: List<Piece> = [
    block(bench, floor + 58, bench_length + 120, 30, timber, 10),
    block(bench - 650, floor + 22, 110, 44, timber * 0.7),
    block(bench + 650, floor + 22, 110, 44, timber * 0.7),
  ]

  var along: F32 = 0, row = 0
  for k, (clay, length) in by_clay(red.offcuts, dark.offcuts) {
    room = bench_length - F32(row % 7) * 110
    if along + F32(length) > room { (along, row) = (0, row + 1) }
    left = bench - (bench_length - F32(row % 7) * 110) / 2
    height = floor + 108 + F32(row % 7) * 71 - F32(row / 7) * 45
    parts.push(loose(vec2(left + along + F32(length) / 2, height), length, clay, k * 5))
    along += F32(length) + 5
  }

  parts
}

// Each scrap or trimming lands on top of those before it, so the heap grows with the waste.
fn scraps(red: Stock, dark: Stock) -> List<Piece> {
  var parts = List<Piece>(), area: F32 = 0
  for k, (clay, length) in by_clay(on_heap(red), on_heap(dark)) {
    area += F32(length + 10) * half_height * 2
    across = fract(F32(k) * 0.618) * 2 - 1
    (spread, height) = (min(area.sqrt() * 0.95, widest_spread), area.sqrt() * 0.55)
    at = vec2(heap + across * spread, floor + 20 + (1 - across * across) * height)
    parts.push(Piece {
      ..loose(at, length, clay, k * 5),
      angle: random(k) * pi,
      proud: random(k + 1) * 16,
    })
  }

  parts
}

fn on_heap(stock: Stock) -> List<Int> { stock.scraps + stock.trimmings }

fn by_clay(red: [Int], dark: [Int]) -> List<(Clay, Int)> {
  red.map(length => (Clay.red, length)) + dark.map(length => (Clay.dark, length))
}

// The shadows on the ground, which stretch away from the sun, and the dust that the saw has made.
pub fn stains(now: Progress, footing: Span, shadow_reach: F32) -> List<Puff> {
  scrap = F32(on_heap(now.red).size + on_heap(now.dark).size).sqrt() * 60
  things = [
    (red_pallet, F32(520)),
    (dark_pallet, F32(290)),
    (blade.x, F32(330)),
    (bench, F32(920)),
    (heap, min(scrap, widest_spread + 200)),
  ]
  var stains = things.map(
    ((x, reach)) => puffs.shadow(vec2(x, floor), reach, shadow_reach * min(reach / 300, 1))
  )
  stains.push(puffs.shadow(vec2(middle_of(footing), -70), F32(footing.length()) / 2, shadow_reach))
  spread = F32(now.red.dust + now.dark.dust).sqrt() * 24
  stains.push(Puff {
    at: vec2(blade.x, floor),
    radius: vec2(spread, spread * 0.22),
    color: puffs.dust,
    strength: 0.9,
  })

  stains
}
