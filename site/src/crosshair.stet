// A pointer for the keyboard. It only shows, and takes keys, once Tab has given it the focus.
import browser
import shading { Vec2, vec2 }
import ./controls

const pixels_per_step = 10

const instructions =
  "Shift and the arrows aim. Space taps, Enter starts and ends a drag, and Escape drops it."

table direction_of(key: Str) -> Vec2? {
  "ArrowLeft"  => vec2(-1, 0)
  "ArrowRight" => vec2(1, 0)
  "ArrowUp"    => vec2(0, -1)
  "ArrowDown"  => vec2(0, 1)
  else         => none
}

pub view Crosshair(canvas: HTMLCanvasElement) {
  // This is a share of the canvas's size, so that it stays in view when the window shrinks.
  var aim: Vec2 = vec2(0.5, 0.5)

  fn press_key(event: KeyEvent) {
    size = vec2(F32(canvas.client_width), F32(canvas.client_height))
    match event.key {
      " " => if not event.repeat {
        controls.send(:press(:crosshair, @aim * size))
        controls.send(:release(:crosshair))
      }
      "Enter" => if not event.repeat { controls.send(:press_or_release(:crosshair, @aim * size)) }
      "Escape" => controls.send(:cancel)
      else => {
        if not event.shift { return }
        step = (direction_of(event.key) else return) * pixels_per_step
        @aim = (@aim + step / size).max(Vec2.zero()).min(vec2(1, 1))
        controls.send(:move_to(:crosshair, @aim * size))
      }
    }

    event.prevent_default()
    event.stop_propagation()
  }

  <div
    class="crosshair"
    role="application"
    tabindex="0"
    aria-label="The wall. {instructions}"
    on.keydown={press_key(event)}
    on.blur={controls.send(:leave(:crosshair))}
  >
    <span style.left="{@aim.x * 100}%" style.top="{@aim.y * 100}%"></span>
    <p class="notice">{instructions}</p>
  </div>
}
