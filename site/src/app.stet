// The page: it moves the world on at each frame, and draws it.
import browser
import gpu
import graphics
import ./facades { Facade }
import ./picture
import ./world { World }

var screen: HTMLCanvasElement? = none
var has_gpu: Bool? = none

// A browser may take its GPU away, as after a long sleep, and then have none for a while.
task find_gpu {
  loop {
    @has_gpu = await gpu.start()
    if @has_gpu == true {
      await gpu.lost()
      @has_gpu = none
    }

    await sleep(2s)
  }
}

// The world keeps nothing on the GPU from one frame to the next, so it outlasts the loss of one.
task play {
  var world = World(Facade.chapel.sketch())
  var last_frame = await Window.next_frame()
  loop {
    now = await Window.next_frame()

    // A hidden tab gets no frames, so the gap is limited.
    world.step(F32(min(now - last_frame, 250.0) / 1000.0), 1)
    last_frame = now
    if @has_gpu == true and @screen is some(canvas) {
      graphics.resize_to_display(canvas)
      picture.draw(world, canvas)
    }
  }
}

view Page() {
  <main>
    <canvas
      role="img"
      aria-label="A brick wall going up in a meadow"
      on.mount={@screen = element}
    ></canvas>
    if @has_gpu == false { <p>"This page needs WebGPU."</p> }
  </main>
}
