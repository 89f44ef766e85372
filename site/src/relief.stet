// Raking light. The wall is drawn twice, once for its colors and once for its heights. Each pixel
// then looks across the heights toward the sun, to see what's in its way.
import graphics as g
import shading { Rgb, Rgba, Vec2, clamp, mix, rgb, rgba, saturate, smoothstep, tanh, vec2, vec3 }
import ./lens { Lens }
import ./light { Light }

// What's at one pixel. `height` is how many millimeters it stands out from the wall's face, and
// `glow` is how much of its color shines by itself.
pub data Surface { color: Rgb, height: F32, cover: F32, glow: F32 = 0 }

// This surface, with another over a share of it.
pub fn Surface.under(self, other: Surface, share: F32) -> Surface {
  Surface {
    color: @color.mix(other.color, share),
    height: mix(@height, other.height, share),
    cover: mix(@cover, other.cover, share),
    glow: mix(@glow, other.glow, share),
  }
}

pub type Layer = colors | heights

pub fn Surface.for_layer(self, layer: Layer) -> Rgba {
  (if layer == :colors { @color } else { rgb(@height, @glow, 0) }).with_alpha(@cover)
}

// Both textures are premultiplied, since they're drawn on a transparent background.
pub type Relief { colors: g.Texture, heights: g.Texture, lens: Lens }

pub fn Relief.new(edit frame: g.Frame, lens: Lens, draw: fn(edit g.RenderPass, Layer)) -> Relief {
  (width, height, clear) = (frame.width, frame.height, rgba(0, 0, 0, 0))
  colors = frame.render_to_texture(width, height, clear, (edit pass) => draw(edit pass, :colors))
  heights = frame.render_to_texture(width, height, clear, (edit pass) => draw(edit pass, :heights))
  Relief { colors, heights, lens }
}

// Where nothing is drawn, there's only the far distance.
fn Relief.height_at(self, uv: Vec2, away: Vec2) -> F32 {
  texel = @heights.sample(uv + away / @lens.camera.size)
  texel.r - (1 - texel.a) * 130
}

pub fn Relief.cover_at(self, place: Vec2) -> F32 {
  @colors.sample((place - @lens.camera.top_left) / @lens.camera.size).a
}

pub fn Relief.lit(self, uv: Vec2, light: Light) -> Rgba {
  texel = @colors.sample(uv)
  if texel.a < 0.004 { return rgba(0, 0, 0, 0) }

  color = texel.rgb() / texel.a
  own = @heights.sample(uv) / texel.a
  sunshine = @facing(uv, light) * @clearness(uv, own.r, light) * light.reaching(@lens.place_at(uv))

  // The further back a surface is, the less of the sky it sees.
  openness = 1 - smoothstep(0, -6, own.r) * 0.22 - smoothstep(-10, -110, own.r) * 0.15
  lit = color * (light.sky * openness + light.sun * sunshine) + color * own.g
  lit.map(amount => tanh(amount * 1.1)).with_alpha(texel.a)
}

// How much sun a surface catches by the way it leans. A flat one gets 0.8, however low the sun is.
fn Relief.facing(self, uv: Vec2, light: Light) -> F32 {
  reach = light.toward * max(@lens.pixel * 0.6, 1)
  slope = (@height_at(uv, reach) - @height_at(uv, -reach)) / (2 * reach.length())
  clamp(0.8 - slope * 0.6 / light.slant, 0, 1.7)
}

const shadow_steps = 16

// The steps grow longer, to catch both the lip of the next brick and the side of a deep opening.
fn Relief.clearness(self, uv: Vec2, height: F32, light: Light) -> F32 {
  var shadow: F32 = 0, distance: F32 = 3
  for _ in 0..shadow_steps {
    above_ray = @height_at(uv, light.toward * distance) - height - distance * light.slant
    shadow = max(shadow, saturate(above_ray / (1.2 + distance * light.slant * 0.4)))
    distance *= 1.42
  }

  1 - shadow
}
