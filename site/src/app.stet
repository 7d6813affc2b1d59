// The page: it passes input to the world, steps it 60 times a second, and draws it on each frame.
import browser
import gpu
import graphics
import shading { vec2 }
import extra/gestures
import widgets/toasts
import widgets/tooltips
import ./controls
import ./crosshair { Crosshair }
import ./marquee { Marquee }
import ./music
import ./picture/scene
import ./report { Report }
import ./rules/jukebox { ticks_per_second }
import ./toolbar { Toolbar }
import ./world { World }

var screen: HTMLCanvasElement? = none
var has_gpu: Bool? = none
var latest = Report {}

live pace = if controls.is_paused { 0 } else if controls.is_fast { 4 } else { 1 }

// A browser may take its GPU away, as after a long sleep, and then have none for a while.
task find_gpu {
  loop {
    @has_gpu = await gpu.start()
    if @has_gpu == true {
      await gpu.lost()
      @has_gpu = none
    }

    await sleep(2s)
  }
}

task play {
  run while @screen is some(canvas)

  var world = World(:arches)
  var last_frame = await Window.next_frame(), ticks_due = 0.25
  loop {
    now = await Window.next_frame()

    // A hidden tab gets no frames, so the gap is limited.
    seconds = min(now - last_frame, 100.0) / 1000.0
    ticks_due += seconds * F64(ticks_per_second * @pace)
    last_frame = now
    world.camera.resize(vec2(F32(canvas.client_width), F32(canvas.client_height)))
    for command in controls.take_commands() {
      if world.obey(command) is some(message) { toasts.show(message.text()) }
    }

    while ticks_due >= 1.0 {
      world.step()
      ticks_due -= 1.0
    }

    world.move_camera(F32(seconds))
    @latest = Report(world)
    if @has_gpu == true {
      graphics.resize_to_display(canvas)
      scene.draw(canvas, world)
    }
  }
}

task make_music {
  run while controls.has_sound and not controls.is_paused and controls.audio is some(audio)

  var count = 0
  loop {
    music.play_beat(audio, @latest.playing, count)
    count += 1
    await sleep(music.beat)
  }
}

fn press_key(event: KeyEvent) {
  canvas = @screen else return
  toolbar.press_key(event, F64(canvas.client_width), F64(canvas.client_height))
}

view Page() {
  <main class="dark" on.keydown={press_key(event)}>
    <Marquee report={@latest}/>
    <div class="stage">
      <canvas
        role="img"
        aria-label="A wall of records, where robot arms on rails relay discs to five turntables."
        class="tool-{controls.tool.name}"
        on.mount={@screen = element}
        on.pointerdown={controls.press(event)}
        on.pointermove={controls.move(event)}
        on.pointerup={controls.lift(event)}
        on.pointercancel={controls.cancel(event)}
        on.pointerleave={controls.cancel(event)}
        on.contextmenu={event.prevent_default()}
        on.wheel.prevent={controls.send(:look(gestures.wheel(event, always_zooms: true)))}
      ></canvas>
      if @screen is some(canvas) { <Crosshair canvas={canvas}/> }
      if @has_gpu == false { <p class="alert">"This page needs WebGPU."</p> }
      if @latest.out_of_reach > 0 {
        stranded = @latest.out_of_reach.with_noun("request needs", "requests need")
        <p class="notice">"{stranded} more rail to reach a turntable."</p>
      }
      if @latest.caption is some(caption) {
        <p class="caption"><b>{caption.title}</b><span>{caption.commentary}</span></p>
      }
    </div>
    <Toolbar
      is_riding={@latest.caption is not none}
      can_undo={@latest.can_undo}
      can_take_back={@latest.can_take_back}
    />
    <toasts.ToastList/>
    <tooltips.Tooltips/>
  </main>
}
