// The tape as it shows: a dimension line over the picture, and the same figures in the panel.
import shading { vec2 }
import ./brick { gauge }
import ./lens { Lens }
import ./tape { Tape }

// This is markup and not part of the picture, so that its figures stay one size at any zoom.
pub view DimensionLine(shown: Tape, lens: Lens) {
  height = F32(shown.level * gauge + gauge / 2)

  <div class="dimensions" aria-hidden="true">
    for i, reading in shown.readings key i {
      (from, to) = (
        lens.uv_of(vec2(F32(reading.span.from), height)) * 100,
        lens.uv_of(vec2(F32(reading.span.to), height)) * 100,
      )

      // A line stops just outside the picture, so that its figure stays in view.
      (left, right) = (max(from.x, -1), min(to.x, 101))
      if left > right { continue }
      <div
        class.gap={not reading.is_wall}
        class.amber={not reading.is_brick_size()}
        style.top="{from.y}%"
        style.left="{left}%"
        style.width="{right - left}%"
      >
        <span>{reading.span.length().with_commas()}</span>
      </div>
    }
  </div>
}

pub view Readings(shown: Tape) {
  <div class="readings">
    <p>"Course {shown.level + 1}, in mm. Amber isn't a brick size."</p>
    <ol aria-label="Tape">
      for i, reading in shown.readings key i {
        <li
          class.gap={not reading.is_wall}
          class.amber={not reading.is_brick_size()}
          title={title_of(reading.is_wall, reading.is_brick_size())}
        >
          {reading.span.length().with_commas()}
        </li>
      }
    </ol>
  </div>
}

table title_of(is_wall: Bool, is_brick_size: Bool) -> Str {
  true  | true  => "Wall"
  true  | false => "Wall, not a brick size"
  false | true  => "Gap"
  false | false => "Gap, not a brick size"
}
