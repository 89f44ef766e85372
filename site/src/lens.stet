// Which part of the site the window shows. The picture is in millimeters too, with y running up.
import shading { Camera2d, Vec2, clamp, smoothstep, vec2 }
import ./sketch { plot_width }

// The plot, with some sky over it and the yard in front of it.
const site_size = vec2(F32(plot_width) + 360, 5400)
const site_center = vec2(F32(plot_width) / 2, 1780)

// The nearest place to `x` that's this far inside the site's sides, which any window shows.
pub fn within_site(x: F32, margin: F32) -> F32 {
  reach = site_size.x / 2 - margin
  clamp(x, site_center.x - reach, site_center.x + reach)
}

// `pixel` is the size of one of the picture's pixels.
pub data Lens { camera: Camera2d, pixel: F32 }

// Shows the whole site in a picture of this many pixels, of whose width only the share `clear`, in
// the middle, isn't covered by panels. Spare height mostly goes to the sky.
pub fn Lens.fitting(size: Vec2, clear: F32) -> Lens {
  pixel = max(site_size.x / (size.x * clear), site_size.y / size.y)
  seen = size * pixel
  top_left = site_center + vec2(-seen.x / 2, seen.y * 0.7 - site_size.y * 0.2)
  Lens { camera: Camera2d { top_left, size: vec2(seen.x, -seen.y) }, pixel }
}

// `uv` runs from (0, 0) at the window's top left to (1, 1).
pub fn Lens.place_at(self, uv: Vec2) -> Vec2 { @camera.top_left + uv * @camera.size }

pub fn Lens.uv_of(self, place: Vec2) -> Vec2 { (place - @camera.top_left) / @camera.size }

// Enlarges the picture, with what was at `uv` in its middle.
pub fn Lens.closer(self, scale: F32, uv: Vec2) -> Lens {
  size = @camera.size / scale
  Lens { camera: Camera2d { top_left: @place_at(uv) - size / 2, size }, pixel: @pixel / scale }
}

// How much of a pixel is inside a shape, given its distance from the shape's edge.
pub fn Lens.cover(self, distance: F32) -> F32 { smoothstep(0.7, -0.7, distance / @pixel) }
