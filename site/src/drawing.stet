// The sketch and the Brick sizes switch, which are changed and undone together.
import ./sizes
import ./sketch { Sketch }

pub data Drawing { sketch: Sketch, has_brick_sizes: Bool = false }

// Sets the sketch out if the switch is to be on. Returns none if there isn't room for that.
pub fn Drawing.of(take sketch: Sketch, has_brick_sizes: Bool) -> Drawing? {
  Drawing {
    sketch: if has_brick_sizes { try sizes.set_out(sketch) } else { sketch },
    has_brick_sizes,
  }
}
