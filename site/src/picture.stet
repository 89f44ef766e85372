// Draws the world, from far to near.
import browser
import gpu
import graphics as g
import shading { black, smoothstep }
import ./landscape
import ./lens { Lens }
import ./marks
import ./relief { Relief }
import ./renderer { Renderer, Solids }
import ./scaffold
import ./sketch { Sketch }
import ./stencil { Stencil }
import ./world { World }
import ./yard

// What the apprentice is doing. `draft` is the sketch that the stroke in his hand would leave.
pub data Overlay { draft: Sketch?, is_refused: Bool, shows_corners: Bool, marks_cuts: Bool }

pub fn draw(world: World, overlay: Overlay, lens: Lens, canvas: HTMLCanvasElement) {
  var frame = g.Frame.new(canvas)
  (light, stencil) = (world.light(), Stencil.of(world.job.sketch, edit frame))
  renderer = Renderer { lens, light, stencil }
  drafted = if overlay.draft is some(draft) { Stencil.of(draft, edit frame) } else { stencil }
  solids = solids_of(world, overlay.marks_cuts)
  relief =
    Relief(edit frame, lens, (edit pass, layer) => renderer.draw_solids(edit pass, layer, solids))

  frame.render_to_screen(black, (edit pass) => {
    pass.camera = lens.camera
    pass.fill(pixel => landscape.color_at(pixel.position_2d(), light, lens))
    draw_behind_wall(edit pass, renderer, world, drafted)
    pass.fill_with_alpha(:alpha, pixel => relief.lit(pixel.uv, light))
    renderer.draw_marks(edit pass, marks.flags(world.job))
    if world.is_apprentice_in_front() { renderer.draw_apprentice(edit pass, world.apprentice) }
    renderer.draw_flying(edit pass, world.masonry.in_air(), relief)
    renderer.draw_puffs(edit pass, world.dust)
    if overlay.draft is not none { renderer.draw_draft(edit pass, drafted, overlay.is_refused) }
    if overlay.shows_corners {
      renderer.draw_marks(edit pass, marks.handles(overlay.draft else world.job.sketch))
    }
  })
}

fn solids_of(world: World, marks_cuts: Bool) -> Solids {
  Solids {
    wall: gpu.Buffer.of(world.masonry.in_wall()),
    yard: gpu.Buffer.of(yard.pieces(world.job.now, world.job.sketch.footing(), world.blade_angle)),
    fittings: gpu.Buffer.of(world.fittings),
    marked: if marks_cuts { 1 } else { 0 },
    // The sun takes a few seconds to sink, once the wall is finished.
    gleaming: smoothstep(3, 6, world.admired),
  }
}

fn draw_behind_wall(edit pass: g.RenderPass, renderer: Renderer, world: World, drafted: Stencil) {
  footing = world.job.sketch.footing()
  renderer.draw_puffs(edit pass, yard.stains(world.job.now, footing, renderer.light.shadow_reach()))
  renderer.draw_loose(edit pass, scaffold.pieces(footing, world.apprentice.at.y))
  renderer.draw_sheet(edit pass, drafted)
  if not world.is_apprentice_in_front() { renderer.draw_apprentice(edit pass, world.apprentice) }
  if not world.is_finished { renderer.draw_marks(edit pass, marks.plan(world.job)) }
}
