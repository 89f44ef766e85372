// Center, which takes the opening under the press and centers it when the pointer lifts.
import ../centering
import ../outline { Point }
import ./draft { Draft }
import ./picking

pub type CenterStroke { index: Int }

// Returns none if the press is on no opening.
pub fn CenterStroke.begin(edit draft: Draft, at: Point) -> CenterStroke? {
  index = try picking.opening_at(draft.before, at)
  draft.tape_level = centering.level_of(draft.before.openings[index])
  CenterStroke { index }
}

pub fn CenterStroke.finish(self, edit draft: Draft) {
  draft.sketch = centering.centered(draft.before, @index, draft.has_brick_sizes) catch refusal {
    draft.refusal = refusal
    return
  }
}
