// The page: it steps the world and draws it on each frame.
import browser
import gpu
import graphics
import ./picture/scene { Scene }
import ./world { World }

var screen: HTMLCanvasElement? = none
var has_gpu: Bool? = none

// A browser may take its GPU away, as after a long sleep, and then have none for a while.
task find_gpu {
  loop {
    @has_gpu = await gpu.start()
    if @has_gpu == true {
      await gpu.lost()
      @has_gpu = none
    }

    await sleep(2s)
  }
}

// The world outlasts the GPU, and only its scene has to be made again.
task play {
  var world = World(), scene: Scene? = none
  var last_frame = await Window.next_frame()
  loop {
    now = await Window.next_frame()

    // A hidden tab gets no frames, so the gap is limited.
    world.step(min((now - last_frame) / 1000.0, 0.25))
    last_frame = now
    if @has_gpu == true and @screen is some(canvas) {
      graphics.resize_to_display(canvas)
      if scene is none { scene = Scene(world) }
      if edit scene is some(shown) { shown.draw(world, canvas) }
    } else {
      scene = none
    }
  }
}

view Page() {
  <main>
    <canvas
      role="img"
      aria-label="A round tray of marbled paint"
      on.mount={@screen = element}
    ></canvas>
    if @has_gpu == false { <p>"This page needs WebGPU."</p> }
  </main>
}
