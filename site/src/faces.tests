// A plain model of a sketch's faces, from README.md's words. It looks for brickwork a hair's
// breadth to one side of an edge, by counting the edges overhead.
import ./sketch { Corner, Sketch }

fn is_inside(corners: [Corner], x: F64, level: Int) -> Bool {
  var edges_above = 0
  for i in 1..corners.size {
    (a, b) = (corners[i - 1], corners[i])
    if (F64(a.x) < x) == (F64(b.x) < x) { continue }
    height = F64(a.level) + (x - F64(a.x)) / F64(b.x - a.x) * F64(b.level - a.level)
    if height > F64(level) + 0.5 { edges_above += 1 }
  }

  edges_above % 2 == 1
}

// Each face of an outline, as a corner and how far left of a mark that has to be.
pub fn model_faces(corners: [Corner]) -> List<(Int, Int)> {
  var found: List<(Int, Int)> = [(0, 0), (corners.size - 1, 10)]
  for i in 1..corners.size {
    (a, b) = (corners[i - 1], corners[i])
    for level in min(a.level, b.level)..max(a.level, b.level) {
      for (hair, back) in [(0.001, 0), (-0.001, 10)] {
        if a.x == b.x and is_inside(corners, F64(a.x) + hair, level) {
          found.extend([(i - 1, back), (i, back)])
        }
      }
    }
  }

  found
}

pub fn is_true_to(drawn: Sketch, mark: Int) -> Bool {
  model_faces(drawn.corners).all(((at, back)) => (drawn.corners[at].x + back - mark) % 120 == 0)
    and drawn.openings
      .filter(it => it.kind != :bullseye)
      .all(
        it => (it.center - it.half + 10 - mark) % 120 == 0
          and (it.center + it.half - mark) % 120 == 0
      )
}
