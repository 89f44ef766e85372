// The apprentice, who works from a scaffold behind the wall, and climbs down to admire it.
import shading { Quad, Rgb, Rgba, Vec2, abs, clamp, cos, mix, rgb, sin, transparent, vec2 }
import ./lens { Lens }
import ./light { Light }
import ./shapes

// `at` is between his feet. `facing` is 1 to the right and -1 to the left. `stride` and `stroke`
// are the angles that his legs and his trowel have reached in their cycles, and `busy` runs from 0
// to 1.
pub data Apprentice {
  at: Vec2,
  speed: F32 = 0,
  facing: F32 = 1,
  stride: F32 = 0,
  stroke: F32 = 0,
  busy: F32 = 0,
}

// He likes the top of the wall to be about this far above his feet.
const working_height: F32 = 640

// How far his trowel reaches while he works, and his boots and his cap while he stands.
pub const working_reach: F32 = 640
pub const standing_reach: F32 = 210

const highest_deck: F32 = 3000
const top_speed: F32 = 1700
const climbing_speed: F32 = 1300

pub fn Apprentice.work(edit self, x: F32, wall_top: F32, is_busy: Bool, seconds: F32) {
  @go(vec2(x, clamp(wall_top - working_height, 0, highest_deck)), seconds)
  @busy = mix(@busy, if is_busy { 1 } else { 0 }, min(seconds * 4, 1))
  @stroke += seconds * 9 * @busy
}

// He comes down before he walks off the end of the plank, and then turns to look at the wall.
pub fn Apprentice.rest(edit self, x: F32, seconds: F32) {
  @go(vec2(if @at.y > 30 { @at.x } else { x }, 0), seconds)
  @busy = mix(@busy, 0, min(seconds * 4, 1))
  if abs(@at.x - x) < 40 { @facing = -1 }
}

fn Apprentice.go(edit self, goal: Vec2, seconds: F32) {
  ease = min(seconds * 3, 1)
  @speed = mix(@speed, clamp((goal.x - @at.x) * 1.6, -top_speed, top_speed), min(seconds * 7, 1))
  @at.x += @speed * seconds
  @at.y += clamp((goal.y - @at.y) * ease, -climbing_speed * seconds, climbing_speed * seconds)
  @stride += abs(@speed) * seconds / 150
  if abs(@speed) > 200 {
    @facing = if @speed > 0 { 1 } else { -1 }
  }
}

pub fn Apprentice.quad(self) -> Quad { Quad.rectangle(@at + vec2(0, 740), vec2(1400, 1540), 0) }

const skin = rgb(0.68, 0.38, 0.24)
const shirt = rgb(0.78, 0.75, 0.66)
const dungarees = rgb(0.5, 0.29, 0.035)
const tweed = rgb(0.09, 0.075, 0.06)
const steel = rgb(0.55, 0.58, 0.62)

// One pixel of the figure, as its parts are painted from back to front. `color` is premultiplied.
data Painter { p: Vec2, toward_sun: Vec2, light: Light, lens: Lens, color: Rgba = transparent }

// A limb is a line with a radius, which is shaded as if it were round.
fn Painter.limb(edit self, from: Vec2, to: Vec2, radius: F32, color: Rgb) {
  distance = shapes.line(@p, from, to)
  cover = @lens.cover(distance - radius)
  sunward = (shapes.line(@p + @toward_sun * 8, from, to) - distance) / 8 * distance / radius
  @color = @color.mix(@light.on(color, clamp(0.55 + sunward * 0.55, 0, 1.2)).opaque(), cover)
}

pub fn Apprentice.color_at(self, at: Vec2, light: Light, lens: Lens) -> Rgba {
  mirror = vec2(@facing, 1)
  var painter = Painter { p: (at - @at) * mirror, toward_sun: light.toward * mirror, light, lens }
  swing = min(abs(@speed) / 700, 1)
  hip = vec2(0, 660 - abs(sin(@stride)) * swing * 22)
  neck = hip + vec2(@busy * 90 + swing * 30, 440 + sin(light.time * 2) * 4)

  far_hand = vec2(-30, 40).mix(vec2(300, 130 + cos(@stroke) * 35), @busy)
  paint_arm(edit painter, neck, hip + far_hand, 0.7)
  paint_leg(
    edit painter,
    hip,
    -sin(@stride) * swing - 0.25 * (1 - swing),
    -cos(@stride) * swing,
    0.7,
  )
  paint_leg(edit painter, hip, sin(@stride) * swing + 0.2 * (1 - swing), cos(@stride) * swing, 1)
  painter.limb(hip.mix(neck, 0.3), hip.mix(neck, 0.8), 112, shirt)
  painter.limb(hip, hip.mix(neck, 0.33), 114, dungarees)
  painter.limb(hip + vec2(60, 100), neck + vec2(15, -5), 20, dungarees)
  paint_head(edit painter, neck + vec2(20 + @busy * 25, 125), @busy)

  hand = hip + vec2(70, 20).mix(vec2(330 + cos(@stroke) * 70, 200 + sin(@stroke) * 70), @busy)
  along = vec2(0.25, -1).mix(vec2(1, sin(@stroke) * 0.4 - 0.2), @busy).normalize_or_zero()
  painter.limb(hand + along * 90, hand + along * 215, 11, steel)
  painter.limb(hand + along * 85, hand + along * 125, 27, steel)
  paint_arm(edit painter, neck, hand, 1)
  painter.color
}

fn paint_leg(edit painter: Painter, hip: Vec2, forward: F32, lifting: F32, shade: F32) {
  ankle = vec2(forward * 250, 60 + max(lifting, 0) * 110)
  knee = hip.mix(ankle, 0.5) + vec2(25 + max(lifting, 0) * 90, 0)
  painter.limb(ankle - vec2(10, 18), ankle + vec2(95, -20), 41, tweed * shade)
  painter.limb(knee, ankle + vec2(0, 45), 54, dungarees * shade)
  painter.limb(hip, knee, 68, dungarees * shade)
}

fn paint_arm(edit painter: Painter, neck: Vec2, hand: Vec2, shade: F32) {
  shoulder = neck - vec2(10, 70)
  elbow = shoulder.mix(hand, 0.5) - (hand - shoulder).normalize_or_zero().perpendicular() * 75
  painter.limb(elbow, hand, 33, skin * shade)
  painter.limb(shoulder, elbow, 47, shirt * shade)
}

// He looks down at his work, and up at the finished wall.
fn paint_head(edit painter: Painter, middle: Vec2, busy: F32) {
  ahead = vec2(1, 0.28 - busy * 0.5).normalize_or_zero()
  up = ahead.perpendicular()
  painter.limb(middle - ahead * 22, middle - ahead * 22 + up * 10, 88, rgb(0.2, 0.07, 0.025))
  painter.limb(middle + ahead * 10, middle + ahead * 16 - up * 22, 80, skin)
  painter.limb(middle + ahead * 80, middle + ahead * 98 - up * 16, 15, skin)
  painter.limb(middle + ahead * 60 + up * 10, middle + ahead * 60 + up * 16, 9, tweed * 0.3)
  painter.limb(middle + up * 76 - ahead * 56, middle + up * 74 + ahead * 52, 44, tweed)
  painter.limb(middle + up * 52, middle + up * 46 + ahead * 140, 13, tweed)
}
