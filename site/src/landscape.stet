// The sky, the downs and the ground that the wall stands on.
import shading {
  Rgb, Rgba, Vec2, abs, exp, floor, noise, random, rgb, saturate, sin, smoothstep, transparent,
  vec2,
}
import ./lens { Lens }
import ./light { Light }

const horizon: F32 = 620

pub fn color_at(at: Vec2, light: Light, lens: Lens) -> Rgb {
  if at.y < horizon { return ground(at, light) }
  var color = sky(at, light)
  if at.y > horizon + 1100 { return color }

  haze = sky_glow(vec2(at.x, horizon + 900), light)
  far = horizon + 330 + noise(vec2(at.x / 2300, 3.5)) * 620 + noise(vec2(at.x / 600, 8)) * 70
  color = color.mix(light.on(rgb(0.1, 0.2, 0.27), 0.4).mix(haze, 0.55), lens.cover(at.y - far))
  near = horizon + 190 + sin(at.x / 1500 + 2) * 130 + noise(vec2(at.x / 900, 1)) * 120
  color = color.mix(light.on(rgb(0.13, 0.23, 0.12), 0.5).mix(haze, 0.28), lens.cover(at.y - near))

  leaves = noise(at / 55) * 0.6 + noise(at / 21) * 0.4
  for row in 0..3 {
    tree = tree_at(at, row, leaves, light, lens)
    color = color.mix(tree.rgb().mix(haze, 0.17 - F32(row) * 0.06), tree.a)
  }

  hedge = horizon + 25 + noise(vec2(at.x / 300, 21)) * 60 + leaves * 35
  color.mix(light.on(rgb(0.04, 0.1, 0.03), leaves * 0.9).mix(haze, 0.05), lens.cover(at.y - hedge))
}

// Each row of trees is cut into plots, some of which have a tree in the middle.
fn tree_at(at: Vec2, row: Int, leaves: F32, light: Light, lens: Lens) -> Rgba {
  spacing = 470 + F32(row) * 190
  plot = floor(at.x / spacing + F32(row) * 0.37)
  seed = plot.to_int_clamped(-999, 999) * 7 + row * 3001
  if random(seed) < 0.4 + F32(row) * 0.12 { return transparent }

  radius = spacing * (0.2 + random(seed + 1) * 0.17)
  middle = vec2((plot + 0.5 - F32(row) * 0.37) * spacing, horizon + radius * 1.25)
  p = (at - middle) * vec2(1, 0.8 + random(seed + 2) * 0.3)
  lumps = noise(at / (radius * 0.45)) * 0.7 + leaves * 0.3
  to_crown = p.length() - radius * (0.72 + lumps * 0.5)
  to_trunk = max(abs(p.x) - radius * 0.07, p.y)
  sunshine = if to_crown < 0 {
    saturate(p.dot(light.toward) / radius * 0.5 + lumps * 0.9)
  } else {
    0
  }

  green = rgb(0.04, 0.11, 0.035).mix(rgb(0.11, 0.16, 0.03), random(seed + 3))
  light.on(green, sunshine).with_alpha(lens.cover(min(to_crown, to_trunk)))
}

// The clear sky, which is warmest low down on the sun's side.
pub fn sky_glow(at: Vec2, light: Light) -> Rgb {
  height = saturate((at.y - horizon) / 4600)
  sunward = smoothstep(-7000, 6000, (at.x - 3360) * light.toward.x)
  zenith = rgb(0.13, 0.32, 0.66).mix(rgb(0.045, 0.07, 0.2), light.dusk)
  sunset = rgb(0.42, 0.25, 0.36).mix(rgb(1.25, 0.55, 0.2), sunward)
  zenith.mix(rgb(0.72, 0.8, 0.84).mix(sunset, light.dusk), exp(-height * 2.5))
}

fn sky(at: Vec2, light: Light) -> Rgb {
  // Clouds are flatter toward the horizon, and lit on the side where they thin out toward the sun.
  lift = max(at.y - horizon, 0) + 1500
  place = vec2((at.x - 3360) / lift * 1.7 + light.time * 0.012, 16000 / lift)
  density = clouds(place)
  lit = saturate(0.55 + (density - clouds(place + light.toward * vec2(0.12, -0.12))) * 5)
  shaded = rgb(0.6, 0.67, 0.78).mix(rgb(0.16, 0.13, 0.25), light.dusk)
  bright = rgb(1, 0.98, 0.94).mix(rgb(1, 0.48, 0.3), light.dusk)
  sky_glow(at, light).mix(shaded.mix(bright, lit), smoothstep(0.52, 0.74, density) * 0.85)
}

fn clouds(at: Vec2) -> F32 {
  noise(at) * 0.58 + noise(at.rotate(vec2(2.2, 1))) * 0.28 + noise(at.rotate(vec2(3, 5.4))) * 0.14
}

// A meadow, which is trodden down to sand where the work goes on.
fn ground(at: Vec2, light: Light) -> Rgb {
  flat = vec2(at.x - 3360, 5000) / (horizon + 900 - at.y)
  patches = noise(flat * vec2(2.2, 7)) * 0.6 + noise(flat * vec2(9, 30)) * 0.4
  blades = noise(at / vec2(9, 26))
  grass = rgb(0.11, 0.19, 0.04).mix(rgb(0.25, 0.28, 0.07), patches) * (0.85 + blades * 0.3)
  grit = noise(at / vec2(16, 7))
  sand = rgb(0.3, 0.235, 0.15).mix(rgb(0.4, 0.32, 0.21), patches) * (0.9 + grit * 0.2)

  from_work = ((at - vec2(3360, -380)) / vec2(4200, 640)).length()
  trodden = smoothstep(1.02, 0.94, from_work + (patches - 0.5) * 0.4 + (blades - 0.5) * 0.12)
  lit = light.on(grass.mix(sand, trodden), 0.75 - light.dusk * (0.55 - patches * 0.4))
  lit.mix(sky_glow(at, light), smoothstep(0, horizon, at.y) * 0.12)
}
