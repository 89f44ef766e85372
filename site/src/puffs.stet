// Soft blots: dust in the air, and shadows on the ground.
import shading { Quad, Rgb, Rgba, Vec2, black, direction, noise, random, rgb, smoothstep, vec2 }
import ./light { Light }

pub const dust = rgb(0.62, 0.3, 0.17)

pub data Puff { at: Vec2, radius: Vec2, color: Rgb, strength: F32, velocity: Vec2 = Vec2.zero() }

// The shadow of something that stands on the ground, drawn out sideways by `stretch`.
pub fn shadow(at: Vec2, reach: F32, stretch: F32) -> Puff {
  radius = vec2(reach * 1.25 + stretch.abs(), min(reach * 0.3, 85))
  Puff { at: at + vec2(stretch, 6), radius, color: black, strength: 0.6 }
}

pub fn raise(edit air: List<Puff>, at: Vec2, color: Rgb, seed: Int) {
  for k in 0..3 {
    velocity = direction(0.4 + random(seed + k) * 2.3) * (250 + random(seed - k) * 400)
    air.push(Puff { at, radius: vec2(40, 40), color, strength: 0.5, velocity })
  }
}

// Dust slows, spreads and thins out, and the breeze carries it to the right.
pub fn drift(edit air: List<Puff>, seconds: F32) {
  for edit puff in air {
    puff.velocity = puff.velocity.mix(vec2(130, 50), min(seconds * 2.5, 1))
    puff.at += puff.velocity * seconds
    puff.radius += vec2(110, 110) * seconds
    puff.strength -= seconds * 0.38
  }

  air.retain(puff => puff.strength > 0)
}

pub fn Puff.quad(self) -> Quad { Quad.rectangle(@at, @radius * 2, 0) }

pub fn Puff.color_at(self, at: Vec2, light: Light) -> Rgba {
  from_middle = ((at - @at) / @radius).length() + noise(at / 45) * 0.2
  light.on(@color, 0.7).with_alpha(smoothstep(1, 0.35, from_middle) * @strength)
}
