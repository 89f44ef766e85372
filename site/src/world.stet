// The building site, as time passes. app.stet calls these methods.
import browser
import graphics as g
import shading { black, vec2 }
import ./landscape
import ./lens { Lens }
import ./light { Light }

pub type World { time: F32 = 0 }

pub fn World.new() -> World { World {} }

pub fn World.step(edit self, seconds: F32) { @time += seconds }

pub fn World.draw(self, canvas: HTMLCanvasElement) {
  frame = g.Frame.new(canvas)
  lens = Lens.fitting(vec2(F32(frame.width), F32(frame.height)))
  light = Light(2.2, @time)
  frame.render_to_screen(black, (edit pass) => {
    pass.camera = lens.camera
    pass.fill(pixel => landscape.color_at(pixel.position_2d(), light, lens))
  })
}
