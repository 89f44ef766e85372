// What the apprentice has drawn and chosen. The world follows these.
import math { pi }
import extra/undo
import widgets/toasts
import ./bond { Bond }
import ./brick { gauge }
import ./drawing { Drawing }
import ./facades { Facade }
import ./outline { Point }
import ./sketch { Refusal, Sketch, plot_width }
import ./stroke { Stroke }
import ./tape { Tape }
import ./tools { Tool }

pub table Pace | title: Str | factor: F32 {
  paused       | "Pause"    | 0.0
  steady       | "Steady"   | 1.0
  brisk        | "Brisk"    | 4.0
  flat_out     | "Flat out" | 16.0
}

pub var drawn = Drawing(Facade.chapel.sketch())
pub var pace = Pace.steady
pub var marks_cuts = false
pub var held_sun: F32? = none
pub var tool = Tool.round
pub var stroke: Stroke? = none
pub var is_touring = true
pub var history = undo.History<Drawing>.new(100)

// The pace to go on at, after a pause.
var working_pace = Pace.steady

// Until there's a pointer to follow, the tape lies across the Chapel's windows.
var tape_level = 15

pub live sketch = @drawn.sketch
pub live facade = Facade.of(@sketch)

pub live measured: Tape? = if @tool.has_tape() {
  Tape.across(@stroke?.draft.sketch else @sketch, @tape_level)
} else {
  none
}

// Until someone makes a change of their own, one facade follows another.
pub fn tour_on() {
  if @facade is some(shown) { @drawn = Drawing(shown.next().sketch()) }
}

pub fn end_tour() { @is_touring = false }

pub fn choose_pace(chosen: Pace) {
  @pace = chosen
  if chosen != :paused { @working_pace = chosen }
}

pub fn pause_or_go_on() {
  @pace = if @pace == :paused { @working_pace } else { :paused }
}

pub fn mark_cuts(is_on: Bool) { @marks_cuts = is_on }

// The sun goes its own way again once its tool is put down.
pub fn choose_tool(chosen: Tool) {
  @tool = chosen
  if chosen != :sun { @held_sun = none }
}

// The sun shines from the pointer's direction, as seen from the middle of the footing.
pub fn hold_sun(at: Point) {
  angle = F64(max(at.y, 1)).atan2(F64(at.x - plot_width / 2))
  @held_sun = F32(angle.clamp(0.14, pi - 0.14))
}

pub fn switch_brick_sizes(is_on: Bool) { change_to(Drawing.of(@sketch, is_on)) }

pub fn move_tape(to: Point) {
  @tape_level = @stroke?.draft.tape_level else to.y.floor_div(gauge)
}

pub fn choose_facade(chosen: Facade) {
  redraw(Sketch { ..chosen.sketch(), offset: @sketch.offset })
}

pub fn choose_bond(bond: Bond) { redraw(Sketch { ..@sketch, bond }) }

pub fn choose_offset(offset: Int) { redraw(Sketch { ..@sketch, offset }) }

pub fn begin_stroke(at: Point, reach: F64) {
  @stroke = Stroke.begin(@tool, @sketch, at, reach, has_brick_sizes: @drawn.has_brick_sizes)
}

pub fn continue_stroke(at: Point) {
  if edit @stroke is some(held) { held.move_to(at) }
}

// The wall only hears of a stroke when it's finished, so that it's taken down once at most.
pub fn end_stroke() {
  var done = @stroke.take() else return
  done.finish()
  if done.draft.refusal is some(refusal) { return toasts.show(refusal.reason) }
  redraw(done.draft.sketch)
}

pub fn drop_stroke() { @stroke = none }

pub fn undo_change() {
  drop_stroke()
  @history.undo(edit @drawn)
}

pub fn redo_change() {
  drop_stroke()
  @history.redo(edit @drawn)
}

fn redraw(take changed: Sketch) { change_to(Drawing.of(changed, @drawn.has_brick_sizes)) }

fn change_to(take wanted: Drawing?) {
  end_tour()
  drop_stroke()
  changed = wanted else return toasts.show(Refusal.no_room.reason)
  if changed != @drawn { @history.record(replace(edit @drawn, changed)) }
}
