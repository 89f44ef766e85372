// Draws the world, from far to near.
import browser
import gpu
import graphics as g
import shading { black, smoothstep }
import ./chalk
import ./landscape
import ./lens { Lens }
import ./light { Light }
import ./marks { Mark }
import ./piece { Piece }
import ./puffs { Puff }
import ./relief { Layer, Relief }
import ./scaffold
import ./sketch { Sketch }
import ./stencil { Stencil }
import ./world { World }
import ./yard

// What the apprentice is doing. `draft` is the sketch that the stroke in his hand would leave.
pub data Overlay { draft: Sketch?, is_refused: Bool, shows_corners: Bool, marks_cuts: Bool }

// What every part of one frame is drawn with.
data Setting { lens: Lens, light: Light, stencil: Stencil }

pub fn draw(world: World, overlay: Overlay, lens: Lens, canvas: HTMLCanvasElement) {
  var frame = g.Frame.new(canvas)
  light = world.light()
  setting = Setting { lens, light, stencil: Stencil.of(world.job.sketch, edit frame) }
  drafted = if overlay.draft is some(draft) {
    Stencil.of(draft, edit frame)
  } else {
    setting.stencil
  }

  relief = Relief(edit frame, lens, (edit pass, layer) => {
    pass.camera = lens.camera
    setting.draw_wall(edit pass, layer, world, overlay.marks_cuts)
    setting.draw_fittings(edit pass, layer, world)
  })

  frame.render_to_screen(black, (edit pass) => {
    pass.camera = lens.camera
    pass.fill(pixel => landscape.color_at(pixel.position_2d(), light, lens))
    setting.draw_puffs(
      edit pass,
      yard.stains(world.job.now, world.job.sketch.footing(), light.shadow_reach()),
    )
    setting.draw_loose(
      edit pass,
      scaffold.pieces(world.job.sketch.footing(), world.apprentice.at.y),
    )
    setting.draw_sheet(edit pass, drafted)
    setting.draw_apprentice(edit pass, world)
    if not world.is_finished { setting.draw_marks(edit pass, marks.plan(world.job)) }
    pass.fill_with_alpha(:alpha, pixel => relief.lit(pixel.uv, light))
    setting.draw_marks(edit pass, marks.flags(world.job))
    setting.draw_flying(edit pass, world.masonry.in_air(), relief)
    setting.draw_puffs(edit pass, world.dust)
    if overlay.draft is not none { setting.draw_draft(edit pass, drafted, overlay.is_refused) }
    if overlay.shows_corners {
      setting.draw_marks(edit pass, marks.handles(overlay.draft else world.job.sketch))
    }
  })
}

fn Setting.draw_fittings(self, edit pass: g.RenderPass, layer: Layer, world: World) {
  fittings = gpu.Buffer.of(world.fittings)
  pass.draw_quads(
    fittings,
    :alpha,
    it => it.quad(),
    (pixel, it) => (try it.surface(pixel.position_2d(), @light, @lens)).for_layer(layer),
  )
}

fn Setting.draw_wall(self, edit pass: g.RenderPass, layer: Layer, world: World, marks_cuts: Bool) {
  in_wall = world.masonry.in_wall()
  pass.draw_quads(
    gpu.Buffer.of(in_wall),
    :alpha,
    it => it.quad(),
    (pixel, it) => it.mortar(pixel.position_2d(), @stencil, @lens).for_layer(layer),
  )

  // Once the sun is low on the finished wall, its gleam finds the cuts.
  gleaming = smoothstep(3, 6, world.admired)
  pieces = yard.pieces(world.job.now, world.job.sketch.footing(), world.blade_angle) + in_wall
  pass.draw_quads(
    gpu.Buffer.of(pieces),
    :alpha,
    it => it.quad(),
    (pixel, it) => {
      marked = if marks_cuts { 1 } else { gleaming * @light.gleam(it.at) }
      it.face(pixel.position_2d(), @stencil, @lens, marked: marked).for_layer(layer)
    },
  )
}

fn Setting.draw_puffs(self, edit pass: g.RenderPass, shown: [Puff]) {
  pass.draw_quads(
    gpu.Buffer.of(shown),
    :alpha,
    it => it.quad(),
    (pixel, it) => it.color_at(pixel.position_2d(), @light),
  )
}

// What flies in front of the wall throws a shadow on it.
fn Setting.draw_flying(self, edit pass: g.RenderPass, pieces: [Piece], relief: Relief) {
  shadows = pieces.map(it => Piece { ..it, at: it.at - @light.toward * 45 })
  pass.draw_quads(
    gpu.Buffer.of(shadows),
    :alpha,
    it => it.quad(),
    (pixel, it) => {
      at = pixel.position_2d()
      black.with_alpha(it.blurred_cover(at) * relief.cover_at(at) * 0.55)
    },
  )

  @draw_loose(edit pass, pieces)
}

// These aren't part of the relief, so their edges are simply darkened.
fn Setting.draw_loose(self, edit pass: g.RenderPass, pieces: [Piece]) {
  pass.draw_quads(
    gpu.Buffer.of(pieces),
    :alpha,
    it => it.quad(),
    (pixel, it) => {
      face = it.face(pixel.position_2d(), @stencil, @lens)
      @light.on(face.color, 0.75 + (face.height - it.proud) * 0.25).with_alpha(face.cover)
    },
  )
}

fn Setting.draw_apprentice(self, edit pass: g.RenderPass, world: World) {
  pass.draw_quads(
    gpu.Buffer.of([world.apprentice]),
    :premultiplied,
    it => it.quad(),
    (pixel, it) => it.color_at(pixel.position_2d(), @light, @lens),
  )
}

fn Setting.draw_sheet(self, edit pass: g.RenderPass, drafted: Stencil) {
  pass.fill_with_alpha(:alpha, pixel => {
    at = pixel.position_2d()
    chalk.sheet(at, drafted.at(at), @lens)
  })
}

fn Setting.draw_marks(self, edit pass: g.RenderPass, shown: [Mark]) {
  pass.draw_quads(
    gpu.Buffer.of(shown),
    :alpha,
    it => it.quad(),
    (pixel, it) => {
      at = pixel.position_2d()
      it.color_at(at, @stencil.at(at), @light, @lens)
    },
  )
}

// While a stroke is being made, its lines and its fresh ink show over the wall too.
fn Setting.draw_draft(self, edit pass: g.RenderPass, drafted: Stencil, is_refused: Bool) {
  color = if is_refused { marks.alarm } else { chalk.chalk_white }
  pass.fill_with_alpha(:alpha, pixel => {
    at = pixel.position_2d()
    line = chalk.lines(at, drafted.at(at), @lens)
    fresh = max(chalk.wash(at, drafted.at(at)) - chalk.wash(at, @stencil.at(at)), 0)
    if line > 0 { color.with_alpha(line) } else { chalk.ink.with_alpha(fresh * 0.85) }
  })
}
