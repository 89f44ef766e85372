// The page: it moves the world on at each frame, and draws it.
import browser
import gpu
import graphics
import widgets/toasts
import widgets/tooltips
import ./desk
import ./dimensions
import ./keys
import ./lens { Lens }
import ./panels
import ./picture { Overlay }
import ./pointer
import ./tally { Tally }
import ./world { World }

var screen: HTMLCanvasElement? = none
var has_gpu: Bool? = none
var tally = Tally {}
var drawn_through: Lens? = none

// A browser may take its GPU away, as after a long sleep, and then have none for a while.
task find_gpu {
  loop {
    @has_gpu = await gpu.start()
    if @has_gpu == true {
      await gpu.lost()
      @has_gpu = none
    }

    await sleep(2s)
  }
}

// The world keeps nothing on the GPU from one frame to the next, so it outlasts the loss of one.
task play {
  var world = World(desk.sketch)
  world.get_started()
  var last_frame = await Window.next_frame()
  loop {
    now = await Window.next_frame()
    world.follow(desk.sketch)
    world.held_sun = desk.held_sun

    // A hidden tab gets no frames, so the gap is limited.
    world.step(F32(min(now - last_frame, 250.0) / 1000.0), desk.pace.factor)
    last_frame = now
    @tally = world.tally()
    if @has_gpu == true and @screen is some(canvas) {
      graphics.resize_to_display(canvas)
      lens = pointer.lens_of(F64(canvas.width), F64(canvas.height))
      picture.draw(world, overlay(), lens, canvas)
      @drawn_through = lens
    }
  }
}

task tour {
  run while desk.is_touring and desk.pace != :paused and @tally.stage == :finished

  await sleep(28s)
  desk.tour_on()
}

fn overlay() -> Overlay {
  Overlay {
    draft: desk.stroke?.draft.sketch,
    is_refused: desk.stroke?.draft.refusal is not none,
    shows_corners: desk.tool is :move | :erase,
    marks_cuts: desk.marks_cuts,
  }
}

view Page() {
  <main class="dark" on.keydown={keys.press(event)}>
    <canvas
      role="img"
      aria-label="A brick wall going up in a meadow"
      on.mount={@screen = element}
      on.pointerdown={pointer.press(event)}
      on.pointermove={pointer.move(event)}
      on.pointerup={pointer.lift(event)}
      on.pointercancel={pointer.cancel(event)}
      on.wheel={pointer.turn_wheel(event)}
    ></canvas>
    if desk.measured is some(shown) and @drawn_through is some(lens) {
      <dimensions.DimensionLine shown={shown} lens={lens}/>
    }
    <div id="stage"></div>
    <div class="panels"><panels.DrawingPanel/><panels.JobPanel tally={@tally}/></div>
    <tooltips.Tooltips/>
    <toasts.ToastList/>
    if @has_gpu == false { <p class="notice alert">"This page needs WebGPU."</p> }
  </main>
}
