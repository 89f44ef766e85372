// Distances from a point to the edges of simple shapes. They're negative inside.
import shading { Vec2, abs, round, saturate, vec2 }

// A box that's centered on the origin.
pub fn box(at: Vec2, half: Vec2) -> F32 {
  beyond = at.abs() - half
  beyond.max(Vec2.zero()).length() + min(max(beyond.x, beyond.y), 0)
}

pub fn line(at: Vec2, from: Vec2, to: Vec2) -> F32 {
  along = saturate((at - from).dot(to - from) / max((to - from).length_squared(), 0.001))
  (at - from.mix(to, along)).length()
}

// The distance to the nearest of some lines that are `spacing` apart, one of which is at 0.
pub fn to_lines(x: F32, spacing: F32) -> F32 { abs(x - round(x / spacing) * spacing) }

// A place as it's seen from something at `origin` whose x axis points along `axis`.
pub fn local(at: Vec2, origin: Vec2, axis: Vec2) -> Vec2 {
  (at - origin).rotate(vec2(axis.x, -axis.y))
}
