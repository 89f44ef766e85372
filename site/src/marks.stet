// What the bricklayer chalks up and pins on: the plan for the next bricks, his string line, and
// flags where the sketch can't be built.
import shading { Quad, Rgba, Vec2, abs, rgb, sin, vec2 }
import ./brick { gauge, usual_joint }
import ./chalk { chalk_white }
import ./hatching
import ./job { Job }
import ./lens { Lens }
import ./light { Light }
import ./shapes
import ./sketch { Sketch }
import ./span { Span }
import ./stencil { Distances }

pub type Kind =
  | planned
  | planned_cut
  | string_line
  | unsupported
  | unsupported_head
  | stacked
  | handle

pub data Mark { kind: Kind, at: Vec2, half: Vec2 }

pub const amber = rgb(1, 0.62, 0.08)
pub const alarm = rgb(0.95, 0.02, 0.02)

fn Mark.over(kind: Kind, span: Span, level: Int) -> Mark {
  half = vec2(F32(span.length()), F32(gauge)) / 2
  Mark { kind, at: vec2(F32(span.from), F32(level * gauge)) + half, half }
}

// The course that's being laid, as it was planned. Its bricks hide these as they land.
pub fn plan(job: Job) -> List<Mark> {
  wall = job.now.wall
  var marks = List<Mark>()
  for level in max(wall.height() - 2, 0)..wall.height() {
    for brick in wall.courses[level].runs.flat_map(run => run.bricks) {
      marks.push(
        Mark.over(if brick.is_cut() { :planned_cut } else { :planned }, brick.span(), level)
      )
    }
  }

  if wall.courses.last() is some(top) and not top.runs.is_empty() {
    ends = Span { from: top.runs[0].span.from, to: top.runs[top.runs.size - 1].span.to }
    marks.push(Mark.over(:string_line, ends.widened(110), wall.height() - 1))
  }

  marks
}

pub fn flags(job: Job) -> List<Mark> {
  var marks = hatching.patches(job.now.omissions).map(
    it => Mark.over(if it.is_head { :unsupported_head } else { :unsupported }, it.span, it.level)
  )
  for level, course in job.now.wall.courses {
    for joint in course.stacked { marks.push(Mark.over(:stacked, joint, level)) }
  }

  marks
}

pub fn handles(sketch: Sketch) -> List<Mark> {
  sketch.corners.map(it => Mark { kind: :handle, at: stencil.place_of(it), half: vec2(150, 150) })
}

pub fn Mark.quad(self) -> Quad {
  margin: F32 = if @kind == :stacked { 190 } else if @kind == :string_line { 20 } else { 0 }
  Quad.rectangle(@at, (@half + vec2(margin, margin)) * 2, 0)
}

pub fn Mark.color_at(self, at: Vec2, distances: Distances, light: Light, lens: Lens) -> Rgba {
  p = at - @at
  match @kind {
    :planned | :planned_cut => {
      edge = max(shapes.box(p, @half - vec2(2, 7)), max(distances.wall(), 10 - distances.head))
      rim = 1 - lens.cover(edge + lens.pixel)
      if @kind == :planned {
        return chalk_white.with_alpha(lens.cover(edge) * (0.14 + rim * 0.5))
      }

      amber.with_alpha(lens.cover(edge) * 0.85)
    }
    :string_line => {
      to_pin = vec2(abs(p.x) - @half.x, p.y - @half.y).length() - 13
      rgb(1, 0.9, 0.35).with_alpha(lens.cover(min(abs(p.y - @half.y) - 2, to_pin)))
    }
    :unsupported => hatched(at, distances.outline, lens)
    :unsupported_head => hatched(at, max(distances.head - F32(usual_joint), -distances.void), lens)
    :handle => {
      edge = p.length() - max(lens.pixel * 6, 24)
      amber.mix(chalk.blueprint, 1 - lens.cover(edge + lens.pixel * 1.5))
        .with_alpha(lens.cover(edge))
    }
    :stacked => pennant(p, light.time * 5 + @at.y, lens)
  }
}

// `edge` is the distance to the shape that's hatched.
fn hatched(at: Vec2, edge: F32, lens: Lens) -> Rgba {
  hatch = lens.cover(shapes.to_lines(at.x + at.y, 80) - 14)
  alarm.with_alpha((0.25 + hatch * 0.65) * lens.cover(edge))
}

// The stacked joint is painted red, and a little flag is stuck in it.
fn pennant(p: Vec2, flutter: F32, lens: Lens) -> Rgba {
  to_joint = shapes.box(p - vec2(0, -40), vec2(8, 76))
  cloth = vec2(p.x - 52, p.y - 62 + sin(p.x / 26 - flutter) * (p.x - 52) * 0.09)
  to_cloth = max(-cloth.x, abs(cloth.y) - 34 + cloth.x * 0.3)
  to_stick = shapes.line(p, Vec2.zero(), vec2(52, 96)) - 4
  red = min(to_joint, to_cloth)
  chalk_white.mix(alarm, lens.cover(red)).with_alpha(lens.cover(min(red - 7, to_stick)))
}
