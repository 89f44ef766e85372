// What a stroke has made of the sketch so far. Every tool works on one of these.
import ../sizes
import ../sketch { Corner, Refusal, Sketch }

// `before` and `has_brick_sizes` are as they were at the press. The stroke leaves `sketch`, unless
// there's a `refusal`. `tape_level` is the course to measure, if it has an opening in hand.
pub data Draft {
  before: Sketch,
  has_brick_sizes: Bool,
  sketch: Sketch,
  refusal: Refusal? = none,
  tape_level: Int? = none,
}

// The marks stay put during a stroke, even one that moves the left foot.
pub fn Draft.mark(self) -> Int { @before.corners[0].x }

// An outline that can't be made true shows as it was drawn.
pub fn Draft.draw_outline(edit self, corners: [Corner]) {
  made_true = if @has_brick_sizes { sizes.true_outline(corners, @mark()) } else { corners.list() }
  @refusal = if made_true is none { :no_room } else { none }
  @sketch.corners = made_true else corners.list()
}
