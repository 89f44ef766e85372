// The sun and the sky's light. Everything is colored by these, so that it looks like one place.
import shading { Rgb, Vec2, direction, mix, noise, rgb, sign, sin, smoothstep, vec2 }

// `toward` points to the sun in the plane of the wall. For each millimeter that way, a ray gets
// `slant` further from the wall, so a small slant is a raking light. `dusk` runs from 0 to 1.
pub data Light { toward: Vec2, slant: F32, sun: Rgb, sky: Rgb, dusk: F32, time: F32 }

// The sun is at an angle counterclockwise from the right-hand horizon.
pub fn Light.new(angle: F32, time: F32) -> Light {
  toward = direction(angle)
  dusk = smoothstep(0.72, 0.16, toward.y)
  Light {
    toward,
    slant: mix(0.62, 0.16, dusk),
    sun: rgb(1.0, 0.92, 0.76).mix(rgb(1.3, 0.78, 0.4), dusk),
    sky: rgb(0.36, 0.41, 0.5).mix(rgb(0.17, 0.18, 0.31), dusk),
    dusk,
    time,
  }
}

// How a surface of this color looks when it gets this much of the sun.
pub fn Light.on(self, color: Rgb, sunshine: F32) -> Rgb { color * (@sky + @sun * sunshine) }

// How much of the sun gets to a place on the wall. By day the shadows of clouds drift over it, and
// at dusk the light fades away from the sun's side, through the branches of far-off trees.
pub fn Light.reaching(self, at: Vec2) -> F32 {
  clouds = 0.78 + noise(at / 3100 + vec2(@time * 0.03, 0)) * 0.3
  branches = noise(at.rotate(vec2(@toward.x, -@toward.y)) / vec2(2100, 420) + vec2(0, @time * 0.01))
  sunward = (at.x - 3360) * @toward.x / 7000 + at.y / 7500
  mix(clouds, 0.3 + smoothstep(-0.55, 0.75, sunward + (branches - 0.5) * 0.45) * 0.85, @dusk)
}

// A gleam that crosses the site again and again from the sun's side, from 0 to 1.
pub fn Light.gleam(self, at: Vec2) -> F32 {
  phase = (at.x + at.y * 0.35) * sign(@toward.x) / 1500 + @time * 0.7
  smoothstep(-0.3, 0.9, sin(phase))
}

// How far to the right of a low thing its shadow lies on the ground.
pub fn Light.shadow_reach(self) -> F32 { -@toward.x * 70 / max(@toward.y, 0.2) }
