// Where the parts that were left out are hatched, and how many spots they make.
import ./progress { Omission }
import ./span { Span }

// A stretch of one course. If it `is_head`, it's only the lintel or the arch in it that's missing.
pub data Patch { level: Int, span: Span, is_head: Bool = false }

pub fn patches(omissions: [Omission]) -> List<Patch> { omissions.flat_map(patches_of) }

fn patches_of(omission: Omission) -> List<Patch> {
  opening = omission.head else return [Patch { level: omission.level, span: omission.span }]
  bottom = if opening.kind == :bullseye { opening.sill } else { opening.spring }
  var found = List<Patch>()
  for level in bottom..opening.top() {
    span = opening.trim(level)
    if span.length() > 0 { found.push(Patch { level, span, is_head: true }) }
  }

  found
}

// Hatched parts that touch are one spot, even if it's only by a corner.
pub fn count_spots(omissions: [Omission]) -> Int {
  var apart = patches(omissions), spots = 0
  while apart.pop() is some(first) {
    spots += 1
    var reached: List<Patch> = [first]
    while reached.pop() is some(patch) {
      reached.append(apart.filter(it => it.touches(patch)))
      apart.retain(it => not it.touches(patch))
    }
  }

  spots
}

fn Patch.touches(self, other: Patch) -> Bool {
  (@level - other.level).abs() <= 1 and @span.distance_to(other.span) <= 0
}
