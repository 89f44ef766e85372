// What stands in each opening: first the form, and then, once that's struck, a window or a door.
import shading { Quad, Vec2, smoothstep, vec2 }
import ./doors { Filling }
import ./form
import ./head { Head }
import ./joinery
import ./lens { Lens }
import ./light { Light }
import ./relief { Surface }
import ./sketch { Sketch }
import ./stencil { Hole }

// This many seconds after a form is struck, it's out of the way.
const form_gone: F32 = 2.2

// `age` is the seconds since the head was begun, and `freed` since it could stand by itself.
pub data Fitting { hole: Hole, filling: Filling, age: F32 = 0, freed: F32 = 0 }

// Keeps one fitting for each of the wall's heads. Those are only ever added or removed at the end.
// A doorway that stays standing can still gain or lose its door, as others come and go.
pub fn follow(edit fittings: List<Fitting>, heads: [Head], drawn: Sketch, seconds: F32) {
  fittings.truncate(heads.size)
  for k, head in heads {
    filling = doors.filling(head.opening, drawn.openings)
    if k == fittings.size {
      fittings.push(Fitting { hole: Hole.of(head.opening), filling })
    }

    edit fitting = fittings[k]
    fitting.filling = filling
    fitting.age += seconds
    fitting.freed = if head.is_closed() and not head.has_form { fitting.freed + seconds } else { 0 }
  }
}

pub fn Fitting.quad(self) -> Quad {
  top = @hole.origin.y + @hole.rise
  center = vec2(@hole.origin.x, (top + @hole.sill) / 2)
  Quad.rectangle(center, vec2(@hole.half * 2 + 120, top - @hole.sill + 40), 0)
}

pub fn Fitting.surface(self, at: Vec2, light: Light, lens: Lens) -> Surface? {
  if @freed < form_gone { return @form(at, lens) }
  fitted = try joinery.surface(@filling, @hole, at, light, lens)
  Surface { ..fitted, cover: fitted.cover * smoothstep(form_gone, form_gone + 0.8, @freed) }
}

// The form is lifted into place. When it's struck it's eased down, and then taken away.
fn Fitting.form(self, at: Vec2, lens: Lens) -> Surface? {
  shown = smoothstep(0, 0.35, @age) * smoothstep(form_gone, 1.6, @freed)
  if shown == 0 or @hole.kind == :window { return none }
  lowered = smoothstep(0.6, 0, @age) * 260 + smoothstep(0.9, 1.4, @freed) * 55
  timber = form.surface(@hole, at + vec2(0, lowered), lens)
  Surface { ..timber, cover: timber.cover * shown * lens.cover(@hole.to_void(at)) }
}
