// The sketch and the Brick sizes switch, which are changed and undone together.
import ./sizes
import ./sketch { Sketch }

pub type Drawing { pub readonly sketch: Sketch, pub readonly has_brick_sizes: Bool = false }
  // While Brick sizes is on, every face is true.
  claim not @has_brick_sizes or sizes.is_in_brick_sizes(@sketch.corners, @sketch.openings)

pub fn Drawing.new(take sketch: Sketch) -> Drawing { Drawing { sketch } }

// Sets the sketch out if the switch is to be on. Returns none if there isn't room for that.
pub fn Drawing.of(take sketch: Sketch, has_brick_sizes: Bool) -> Drawing? {
  claim if result is some(drawn) { drawn.has_brick_sizes == has_brick_sizes }

  // Turning the switch off moves nothing.
  claim if not has_brick_sizes { result is some(drawn) and drawn.sketch == old sketch }

  Drawing {
    sketch: if has_brick_sizes { try sizes.set_out(sketch) } else { sketch },
    has_brick_sizes,
  }
}
