// Draws the world, from far to near.
import browser
import gpu
import graphics as g
import shading { black, vec2 }
import ./landscape
import ./lens { Lens }
import ./stencil { Stencil }
import ./world { World }

pub fn draw(world: World, canvas: HTMLCanvasElement) {
  var frame = g.Frame.new(canvas)
  lens = Lens.fitting(vec2(F32(frame.width), F32(frame.height)))
  light = world.light()
  stencil = Stencil.of(world.job.sketch, edit frame)
  frame.render_to_screen(black, (edit pass) => {
    pass.camera = lens.camera
    pass.fill(pixel => landscape.color_at(pixel.position_2d(), light, lens))
    pass.draw_quads(
      gpu.Buffer.of(world.masonry.in_wall()),
      :alpha,
      piece => piece.quad(),
      (pixel, piece) => {
        mortar = piece.mortar(pixel.position_2d(), stencil, lens)
        light.on(mortar.color, 0.6).with_alpha(mortar.cover)
      },
    )
    pass.draw_quads(
      gpu.Buffer.of(world.fittings),
      :alpha,
      fitting => fitting.quad(),
      (pixel, fitting) => {
        form = try fitting.form(pixel.position_2d(), lens)
        light.on(form.color, 0.6).with_alpha(form.cover)
      },
    )
    pieces = gpu.Buffer.of(world.masonry.in_wall() + world.masonry.in_air())
    pass.draw_quads(
      pieces,
      :alpha,
      piece => piece.quad(),
      (pixel, piece) => {
        face = piece.face(pixel.position_2d(), stencil, lens)
        light.on(face.color, 0.8).with_alpha(face.cover)
      },
    )
  })
}
