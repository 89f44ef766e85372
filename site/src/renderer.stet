// What every part of a frame is drawn with, and the draw call for each kind of thing.
import gpu
import graphics as g
import shading { black }
import ./apprentice { Apprentice }
import ./chalk
import ./fittings { Fitting }
import ./lens { Lens }
import ./light { Light }
import ./marks { Mark }
import ./piece { Piece }
import ./puffs { Puff }
import ./relief { Layer, Relief }
import ./stencil { Stencil }

pub data Renderer { lens: Lens, light: Light, stencil: Stencil }

// What's in the relief, which is drawn once for each of its layers. Every cut brick is `marked`
// this much, and those that the evening's gleam is crossing by as much as `gleaming`.
pub data Solids {
  wall: gpu.Buffer<Piece>,
  yard: gpu.Buffer<Piece>,
  fittings: gpu.Buffer<Fitting>,
  marked: F32,
  gleaming: F32,
}

pub fn Renderer.draw_solids(self, edit pass: g.RenderPass, layer: Layer, solids: Solids) {
  pass.camera = @lens.camera
  pass.draw_quads(
    solids.wall,
    :alpha,
    it => it.quad(),
    (pixel, it) => it.mortar(pixel.position_2d(), @stencil, @lens).for_layer(layer),
  )
  @draw_pieces(edit pass, layer, solids.yard, 0, 0)
  @draw_pieces(edit pass, layer, solids.wall, solids.marked, solids.gleaming)
  pass.draw_quads(
    solids.fittings,
    :alpha,
    it => it.quad(),
    (pixel, it) => (try it.surface(pixel.position_2d(), @light, @lens)).for_layer(layer),
  )
}

fn Renderer.draw_pieces(
  self,
  edit pass: g.RenderPass,
  layer: Layer,
  pieces: gpu.Buffer<Piece>,
  marked: F32,
  gleaming: F32,
) {
  pass.draw_quads(
    pieces,
    :alpha,
    it => it.quad(),
    (pixel, it) => {
      strength = max(marked, gleaming * @light.gleam(it.at))
      it.surface(pixel.position_2d(), @stencil, @lens, marked: strength).for_layer(layer)
    },
  )
}

pub fn Renderer.draw_puffs(self, edit pass: g.RenderPass, shown: [Puff]) {
  pass.draw_quads(
    gpu.Buffer.of(shown),
    :alpha,
    it => it.quad(),
    (pixel, it) => it.color_at(pixel.position_2d(), @light),
  )
}

// What flies in front of the wall throws a shadow on it.
pub fn Renderer.draw_flying(self, edit pass: g.RenderPass, pieces: [Piece], relief: Relief) {
  shadows = pieces.map(it => Piece { ..it, at: it.at - @light.toward * 45 })
  pass.draw_quads(
    gpu.Buffer.of(shadows),
    :alpha,
    it => it.quad(),
    (pixel, it) => {
      at = pixel.position_2d()
      black.with_alpha(it.blurred_cover(at) * relief.cover_at(at) * 0.55)
    },
  )

  @draw_loose(edit pass, pieces)
}

// These aren't part of the relief, so their edges are simply darkened.
pub fn Renderer.draw_loose(self, edit pass: g.RenderPass, pieces: [Piece]) {
  pass.draw_quads(
    gpu.Buffer.of(pieces),
    :alpha,
    it => it.quad(),
    (pixel, it) => {
      surface = it.surface(pixel.position_2d(), @stencil, @lens)
      @light.on(surface.color, 0.75 + (surface.height - it.proud) * 0.25).with_alpha(surface.cover)
    },
  )
}

pub fn Renderer.draw_apprentice(self, edit pass: g.RenderPass, apprentice: Apprentice) {
  pass.draw_quads(
    gpu.Buffer.of([apprentice]),
    :premultiplied,
    it => it.quad(),
    (pixel, it) => it.color_at(pixel.position_2d(), @light, @lens),
  )
}

pub fn Renderer.draw_sheet(self, edit pass: g.RenderPass, drafted: Stencil) {
  pass.fill_with_alpha(:alpha, pixel => {
    at = pixel.position_2d()
    chalk.sheet(at, drafted.at(at), @lens)
  })
}

pub fn Renderer.draw_marks(self, edit pass: g.RenderPass, shown: [Mark]) {
  pass.draw_quads(
    gpu.Buffer.of(shown),
    :alpha,
    it => it.quad(),
    (pixel, it) => {
      at = pixel.position_2d()
      it.color_at(at, @stencil.at(at), @light, @lens)
    },
  )
}

// While a stroke is being made, its lines and its fresh ink show over the wall too.
pub fn Renderer.draw_draft(self, edit pass: g.RenderPass, drafted: Stencil, is_refused: Bool) {
  color = if is_refused { marks.alarm } else { chalk.chalk_white }
  pass.fill_with_alpha(:alpha, pixel => {
    at = pixel.position_2d()
    line = chalk.lines(at, drafted.at(at), @lens)
    fresh = max(chalk.wash(at, drafted.at(at)) - chalk.wash(at, @stencil.at(at)), 0)
    if line > 0 { color.with_alpha(line) } else { chalk.ink.with_alpha(fresh * 0.85) }
  })
}
