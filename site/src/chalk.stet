// The drawing that hangs in the air ahead of the work, like a sheet of blueprint.
import shading { Rgba, Vec2, abs, noise, rgb, smoothstep, vec2 }
import ./brick { gauge }
import ./lens { Lens }
import ./shapes
import ./stencil { Distances }

pub const chalk_white = rgb(0.95, 0.97, 1)
pub const blueprint = rgb(0.012, 0.085, 0.3)
pub const ink = rgb(0.004, 0.008, 0.03)

// The sheet is ruled with a line for each course.
pub fn sheet(at: Vec2, distances: Distances, lens: Lens) -> Rgba {
  ruling = lens.cover(shapes.to_lines(at.y, F32(gauge)) - lens.pixel * 0.3)
  dark = wash(at, distances)
  paper = blueprint.mix(chalk_white, ruling * 0.12).mix(ink, dark)
  inside = lens.cover(distances.wall())
  line = lines(at, distances, lens)
  paper.mix(chalk_white, line / max(line + inside * (1 - line), 0.01))
    .with_alpha(max(inside * (0.7 + dark * 0.25), line))
}

// How much chalk there is on a pixel. The lines are just inside the wall, which hides them as it
// rises.
pub fn lines(at: Vec2, distances: Distances, lens: Lens) -> F32 {
  width = max(lens.pixel * 0.8, 4)
  to_head = if distances.void > 0 { abs(distances.head + width) } else { 1000 }
  to_line =
    min(min(abs(distances.outline + width * 1.6), abs(distances.void - width * 1.6)), to_head)
  if distances.void < 0 or at.y < 0 {
    0
  } else {
    lens.cover(to_line - width) * (0.7 + noise(at / 14) * 0.3)
  }
}

// How much of the brush's ink there is on a pixel, with the streaks that its bristles leave.
pub fn wash(at: Vec2, distances: Distances) -> F32 {
  is_wall = distances.wall() < 0 and distances.head > 0
  if is_wall {
    smoothstep(0.35, 0.55, distances.brushed + (noise(at / vec2(50, 9)) - 0.5) * 0.25)
  } else {
    0
  }
}
