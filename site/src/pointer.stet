// Turns the pointer's events on the canvas into strokes on the sketch, and moves of the view.
import page
import shading { vec2 }
import extra/gestures
import extra/zoomable/zoom { Extent, Zoom }
import ./desk
import ./lens { Lens }
import ./outline { Point }

const closest_zoom = 7.0

// A press with Move or Erase is only a tap until the pointer has gone this many pixels.
const least_drag = 5.0

pub var zoomed = Zoom()

var pointers = gestures.Pointers()
var pressed_at = (0.0, 0.0)

// A second finger means a pinch, so it gives up the stroke that the first one began.
pub fn press(event: PointerEvent) {
  if event.button != 0 { return }
  desk.end_tour()
  @pointers.press(event)
  if @pointers.count() > 1 { return desk.drop_stroke() }
  if desk.tool == :sun { return desk.hold_sun(place_of(event)) }

  @pressed_at = (event.x, event.y)
  reach_pixels = if event.touch { 26.0 } else { 15.0 }
  desk.begin_stroke(place_of(event), F64(lens_for(event).pixel) * reach_pixels)
  desk.move_tape(place_of(event))
}

// The tape follows one pointer, and stays where it is during a pinch.
pub fn move(event: PointerEvent) {
  carry_on(event)
  if @pointers.count() <= 1 { desk.move_tape(place_of(event)) }
}

// A drag that has hold of nothing moves the view.
fn carry_on(event: PointerEvent) {
  moved = @pointers.move(event)
  if desk.stroke is some(stroke) {
    gone = (event.x - @pressed_at.0).hypot(event.y - @pressed_at.1)
    if not stroke.is_waiting() or gone >= least_drag { desk.continue_stroke(place_of(event)) }
    return
  }

  motion = moved else return
  if desk.tool == :sun and motion.pointer_count == 1 { return desk.hold_sun(place_of(event)) }
  follow(motion, event)
}

pub fn lift(event: PointerEvent) {
  @pointers.lift(event)
  desk.end_stroke()
}

pub fn cancel(event: PointerEvent) {
  @pointers.cancel(event)
  desk.drop_stroke()
}

pub fn turn_wheel(event: PointerEvent) {
  event.prevent_default()
  desk.end_tour()
  follow(gestures.wheel(event, always_zooms: true), event)
  desk.move_tape(place_of(event))
}

pub fn show_all() { @zoomed = Zoom() }

fn follow(motion: gestures.Motion, event: PointerEvent) {
  (across, down) = (Extent(event.width, event.width), Extent(event.height, event.height))
  @zoomed.follow(motion, across, down, closest_zoom)
}

// The lens for a picture of this many pixels.
pub fn lens_of(width: F64, height: F64) -> Lens {
  whole = Lens.fitting(vec2(F32(max(width, 1.0)), F32(max(height, 1.0))), clear_share())
  whole.closer(F32(@zoomed.scale), vec2(F32(@zoomed.x), F32(@zoomed.y)))
}

// The styles decide where the panels go, and `#stage` marks the room that they leave.
fn clear_share() -> F32 {
  stage = page.rect("#stage") else return 1
  canvas = page.rect("canvas") else return 1
  F32((stage.width / max(canvas.width, 1.0)).clamp(0.3, 1.0))
}

fn lens_for(event: PointerEvent) -> Lens { lens_of(event.width, event.height) }

fn place_of(event: PointerEvent) -> Point {
  uv = vec2(F32(event.x / max(event.width, 1.0)), F32(event.y / max(event.height, 1.0)))
  place = lens_for(event).place_at(uv)
  Point { x: millimeters(place.x), y: millimeters(place.y) }
}

fn millimeters(amount: F32) -> Int { amount.round().to_int_clamped(-99_999, 99_999) }
