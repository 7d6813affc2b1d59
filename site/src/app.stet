// The page: it steps the world 60 times a second, and draws it on each frame.
import browser
import gpu
import graphics
import shading { vec2 }
import ./picture/scene
import ./rules/jukebox { ticks_per_second }
import ./world { World }

var screen: HTMLCanvasElement? = none
var has_gpu: Bool? = none

// A browser may take its GPU away, as after a long sleep, and then have none for a while.
task find_gpu {
  loop {
    @has_gpu = await gpu.start()
    if @has_gpu == true {
      await gpu.lost()
      @has_gpu = none
    }

    await sleep(2s)
  }
}

task play {
  run while @screen is some(canvas)

  var world = World(:arches)
  var last_frame = await Window.next_frame(), ticks_due = 0.25
  loop {
    now = await Window.next_frame()

    // A hidden tab gets no frames, so the gap is limited.
    ticks_due += min(now - last_frame, 100.0) / 1000.0 * F64(ticks_per_second)
    last_frame = now
    world.camera.resize(vec2(F32(canvas.client_width), F32(canvas.client_height)))
    while ticks_due >= 1.0 {
      world.step()
      ticks_due -= 1.0
    }

    if @has_gpu == true {
      graphics.resize_to_display(canvas)
      scene.draw(canvas, world)
    }
  }
}

view Page() {
  <main class="dark">
    <div class="stage">
      <canvas
        role="img"
        aria-label="A wall of records, where robot arms on rails relay discs to five turntables."
        on.mount={@screen = element}
      ></canvas>
      if @has_gpu == false { <p class="alert">"This page needs WebGPU."</p> }
    </div>
  </main>
}
