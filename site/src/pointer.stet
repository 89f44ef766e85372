// Turns the pointer's events on the canvas into strokes on the sketch.
import shading { vec2 }
import ./desk
import ./lens { Lens }
import ./outline { Point }

pub fn press(event: PointerEvent) {
  if event.button != 0 { return }
  reach_pixels = if event.touch { 26.0 } else { 15.0 }
  desk.begin_stroke(place_of(event), F64(lens_for(event).pixel) * reach_pixels)
}

pub fn move(event: PointerEvent) { desk.continue_stroke(place_of(event)) }

pub fn lift() { desk.end_stroke() }

pub fn cancel() { desk.drop_stroke() }

fn lens_for(event: PointerEvent) -> Lens {
  Lens.fitting(vec2(F32(max(event.width, 1.0)), F32(max(event.height, 1.0))))
}

fn place_of(event: PointerEvent) -> Point {
  uv = vec2(F32(event.x / max(event.width, 1.0)), F32(event.y / max(event.height, 1.0)))
  place = lens_for(event).place_at(uv)
  Point {
    x: place.x.round().to_int_clamped(-99_999, 99_999),
    y: place.y.round().to_int_clamped(-99_999, 99_999),
  }
}
