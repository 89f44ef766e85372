// What the apprentice has drawn and chosen. The world follows these.
import extra/undo
import ./bond { Bond }
import ./facades { Facade }
import ./sketch { Sketch }

pub table Pace | title: Str | factor: F32 {
  paused       | "Pause"    | 0.0
  steady       | "Steady"   | 1.0
  brisk        | "Brisk"    | 4.0
  flat_out     | "Flat out" | 16.0
}

pub var facade = Facade.chapel
pub var sketch = Facade.chapel.sketch()
pub var pace = Pace.steady
pub var history = undo.History<Sketch>.new(100)

pub fn choose_pace(chosen: Pace) { @pace = chosen }

pub fn choose_facade(chosen: Facade) {
  @facade = chosen
  redraw(Sketch { ..chosen.sketch(), offset: @sketch.offset })
}

pub fn choose_bond(bond: Bond) { redraw(Sketch { ..@sketch, bond }) }

pub fn choose_offset(offset: Int) { redraw(Sketch { ..@sketch, offset }) }

pub fn undo_change() { @history.undo(edit @sketch) }

pub fn redo_change() { @history.redo(edit @sketch) }

fn redraw(take changed: Sketch) {
  if changed != @sketch { @history.record(replace(edit @sketch, changed)) }
}
