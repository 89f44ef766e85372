// Which openings get a door.
import ./opening { Opening }

const widest_lone_door = 1210
const widest_of_several_doors = 1080

// What goes into a finished opening. An archway is left open.
pub type Filling = window | door | archway

// `openings` are all of the sketch's, whether or not they're built.
pub fn filling(opening: Opening, openings: [Opening]) -> Filling {
  if not is_doorway(opening) { return :window }
  widest = if openings.count(is_doorway) > 1 { widest_of_several_doors } else { widest_lone_door }
  if 2 * opening.half <= widest { :door } else { :archway }
}

fn is_doorway(opening: Opening) -> Bool { opening.sill == 0 and opening.kind != :bullseye }
