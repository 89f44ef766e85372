// Proves that a finished wall depends only on its slices and its offset, and not on what was built
// and taken down on the way. Nothing here runs.
import ./progress { Progress }

spec data Trail { stages: List<Progress> }

// Work that began on bare ground could have come to this, with nothing ever taken down.
pub spec fn is_fresh(now: Progress) -> Bool {
  opaque
  any trail: Trail { leads_to(trail.stages, now) }
}

spec fn leads_to(stages: [Progress], now: Progress) -> Bool {
  stages.size > 0
    and stages[0].is_bare(now.wall.offset)
    and stages[stages.size - 1] == now
    and (every k in 1..stages.size { is_move(stages[k - 1], stages[k]) })
    and (every stage in stages {
      stage.slices.size <= now.slices.size and stage.slices == now.slices[..stage.slices.size]
    })
}

// A move is one deed, or if there's none to do, the taking up of one more slice.
pub spec fn is_move(from: Progress, to: Progress) -> Bool {
  opaque
  stepped(from) returns _
    and from.wall.offset == to.wall.offset
    and (if stepped(from).is_done {
      to == stepped(from).next and to.slices == from.slices
    } else {
      from.needs_slice()
        and to.slices.size > 0
        and to.is_taken_up(from, to.slices[to.slices.size - 1])
    })
}

pub data Stepped { next: Progress, is_done: Bool }

pub fn stepped(from: Progress) -> Stepped {
  claim if from.is_finished() { not result.is_done }

  var next = copy from
  is_done = next.step() is not none
  Stepped { next, is_done }
}

pub proof fn bare_ground_is_fresh(now: Progress) {
  require now.is_bare(now.wall.offset)
  claim is_fresh(now)

  trail_shows(Trail { stages: [now] }, now)
}

pub proof fn stays_fresh(from: Progress, to: Progress) {
  require is_fresh(from) and is_move(from, to)
  claim is_fresh(to)

  prove every trail: Trail {
    if leads_to(trail.stages, from) { is_fresh(to) }
  } by {
    trail_shows(Trail { stages: trail.stages + [to] }, to)
  }
}

proof fn trail_shows(trail: Trail, now: Progress) {
  require leads_to(trail.stages, now)
  claim is_fresh(now)
}

pub proof fn ends_alike(a: Progress, b: Progress) {
  require is_fresh(a) and is_fresh(b) and a.is_finished() and b.is_finished()
  require a.wall.offset == b.wall.offset and a.slices == b.slices
  claim a == b

  prove every one: Trail {
    if leads_to(one.stages, a) { a == b }
  } by {
    prove every other: Trail {
      if leads_to(other.stages, b) { a == b }
    } by {
      trails_agree(one.stages, a, other.stages, b, min(one.stages.size, other.stages.size) - 1)
    }
  }
}

proof fn trails_agree(one: [Progress], a: Progress, other: [Progress], b: Progress, k: Int) {
  require leads_to(one, a) and leads_to(other, b) and 0 <= k < min(one.size, other.size)
  require a.wall.offset == b.wall.offset and a.slices == b.slices
  claim one[k] == other[k]

  if k > 0 { trails_agree(one, a, other, b, k - 1) }
}
