// The pieces that can be seen: those in the wall, those on their way to it, and those that have
// been knocked off it.
import math { pi }
import shading { Vec2, random, sin, smoothstep, vec2 }
import ./piece { Piece }

pub const flight_seconds: F32 = 0.9
const gravity: F32 = 9000

data Fixed { piece: Piece, level: Int }
data Flight { piece: Piece, level: Int, from: Vec2, progress: F32 = 0 }
data Rubble { piece: Piece, velocity: Vec2, spin: F32, delay: F32 }

pub type Masonry { fixed: List<Fixed> = [], flights: List<Flight> = [], rubble: List<Rubble> = [] }

pub fn Masonry.new() -> Masonry { Masonry {} }

// Every flight takes as long, so pieces land in the order that they were laid.
pub fn Masonry.throw(edit self, piece: Piece, level: Int, from: Vec2) {
  @flights.push(Flight { piece, level, from })
}

// Knocks off everything from this level up, beginning at the top.
pub fn Masonry.take_down(edit self, level: Int) {
  top = @fixed.map(it => it.piece.at.y).max() else 0
  for k, fixed in @fixed {
    if fixed.level < level { continue }
    @rubble.push(Rubble {
      piece: Piece { ..fixed.piece, is_shaped: false },
      velocity: vec2(random(k) * 1400 - 700, random(k + 5000) * 1100),
      spin: random(k + 10_000) * 12 - 6,
      delay: (top - fixed.piece.at.y) / 9000 + fixed.piece.seed * 0.12,
    })
  }

  @fixed.retain(it => it.level < level)
  @flights.retain(it => it.level < level)
}

pub fn Masonry.step(edit self, seconds: F32) {
  for edit flight in @flights {
    flight.progress += seconds / flight_seconds
    if flight.progress >= 1 {
      @fixed.push(Fixed { piece: flight.piece, level: flight.level })
    }
  }

  @flights.retain(flight => flight.progress < 1)
  for edit bit in @rubble { bit.fall(seconds) }
  @rubble.retain(bit => bit.piece.half.y > 4)
}

// Rubble bounces on the ground, and crumbles away there.
fn Rubble.fall(edit self, seconds: F32) {
  @delay -= seconds
  if @delay > 0 { return }
  @velocity.y -= gravity * seconds
  @piece.at += @velocity * seconds
  @piece.angle += @spin * seconds
  ground = -@piece.seed * 260
  if @piece.at.y < ground {
    @piece.at.y = ground
    @velocity = vec2(@velocity.x * 0.6, -@velocity.y * 0.2)
    @spin *= 0.5
  }

  if @piece.at.y < 100 { @piece.half = @piece.half * max(1 - seconds * 2.5, 0) }
}

// A keystone stands out over the bricks that are laid after it, so it has to be drawn after them.
pub fn Masonry.in_wall(self) -> List<Piece> {
  var pieces = List<Piece>(), keystones = List<Piece>()
  for fixed in @fixed {
    if fixed.piece.proud < 10 { pieces.push(fixed.piece) } else { keystones.push(fixed.piece) }
  }

  pieces.append(keystones)
  pieces
}

// Where the next piece will land.
pub fn Masonry.landing(self) -> Vec2? { @flights.first()?.piece.at }

pub fn Masonry.in_air(self) -> List<Piece> {
  @rubble.map(bit => bit.piece) + @flights.map(flight => flight.pose())
}

// A piece is lobbed, and drops onto its bed from above. Unless it's a lintel, it turns over once.
fn Flight.pose(self) -> Piece {
  along = smoothstep(-0.25, 0.92, @progress) * 1.12 - 0.12
  at = @from.mix(@piece.at, along) + vec2(0, sin(@progress * pi) * 420)
  turns: F32 = if @piece.half.x > 200 { 0 } else if @from.x < @piece.at.x { pi } else { -pi }
  Piece { ..@piece, at, angle: @piece.angle + turns * (1 - along).powi(2) }
}
