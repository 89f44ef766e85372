// The bricks of one color that a job has drawn from the pallet, and where each millimeter went.
import ./brick { Length, stretcher }

// The saw turns this much of a brick to dust at each cut.
pub const kerf = 3

// Anything shorter goes on the waste heap.
pub const shortest_offcut = 50

pub type Source = whole | new_brick | offcut

// The heap has the `scraps`, which are too short to keep, and the `trimmings` of shaped bricks. A
// trimming is measured by the length of brick that has as much face.
pub type Stock {
  pub readonly drawn: Int = 0,
  pub readonly in_wall: Int = 0,
  pub readonly offcuts: List<Int> = [],
  pub readonly scraps: List<Int> = [],
  pub readonly trimmings: List<Int> = [],
  pub readonly dust: Int = 0,
  pub readonly cuts: Int = 0,
  pub readonly reuses: Int = 0,
}
  // Every brick that was drawn is in the wall, on the bench, on the heap or in the dust.
  claim @drawn * stretcher == @in_wall + @offcuts.sum() + @scraps.sum() + @trimmings.sum() + @dust
  // Nothing that's worth keeping is thrown away.
  claim every scrap in @scraps { 0 < scrap < shortest_offcut }
  claim every offcut in @offcuts { shortest_offcut <= offcut < stretcher }
  claim 0 <= @dust <= @cuts * kerf

pub fn Stock.new() -> Stock { Stock {} }

pub fn Stock.waste(self) -> Int { @scraps.sum() + @trimmings.sum() + @dust }

pub fn Stock.take_whole(edit self) {
  claim identical(self, Stock { ..old self, drawn: @drawn, in_wall: @in_wall })
  claim @drawn == old @drawn + 1 and @in_wall == old @in_wall + stretcher

  @drawn += 1
  @in_wall += stretcher
}

// Cuts a piece from the shortest offcut that will do, and opens a new brick only if none will.
// Then it takes the `trimming` off that piece.
pub fn Stock.cut(edit self, length: Length, trimming: Int = 0) -> Source {
  require 0 <= trimming <= length

  spec could_reuse = any offcut in old @offcuts { offcut >= length }
  claim result == (if could_reuse { Source.offcut } else { Source.new_brick })
  claim @drawn == old @drawn + (if could_reuse { 0 } else { 1 })
  claim @in_wall == old @in_wall + length - trimming
  claim @trimmings.sum() == (old @trimmings).sum() + trimming
  claim @cuts == old @cuts + 1 and @reuses == old @reuses + (if could_reuse { 1 } else { 0 })

  // The shortest offcut that will do leaves the bench, what's left of it comes back, and the others
  // stay as they were.
  spec shortest = (old @offcuts).filter(offcut => offcut >= length).min()
  claim if shortest is some(used) {
    is_permutation(@offcuts + [used], old @offcuts + worth_keeping(used - length))
  } else {
    @offcuts == old @offcuts + worth_keeping(stretcher - length)
  }

  found = best_fit(@offcuts, length)
  var spare = stretcher - Int(length)
  if found is some(at) {
    spare = @offcuts.remove(at) - length
    @reuses += 1
  } else {
    @drawn += 1
  }

  @cuts += 1
  @in_wall += length - trimming
  if trimming > 0 { @trimmings.push(trimming) }
  @dust += min(spare, kerf)
  left = spare - kerf
  if left >= shortest_offcut { @offcuts.push(left) } else if left > 0 { @scraps.push(left) }

  if found is none { :new_brick } else { :offcut }
}

spec fn worth_keeping(spare: Int) -> [Int] {
  if spare - 3 >= 50 { [spare - 3] } else { [] }
}

fn best_fit(offcuts: [Int], length: Int) -> Int? {
  claim (result is none) == (every offcut in offcuts { offcut < length })
  claim if result is some(at) { 0 <= at < offcuts.size and offcuts[at] >= length }
  claim if result is some(at) {
    every offcut in offcuts { offcut < length or offcuts[at] <= offcut }
  }

  shortest = try offcuts.filter(offcut => offcut >= length).min()
  offcuts.find(shortest)
}
