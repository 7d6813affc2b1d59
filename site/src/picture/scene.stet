// Draws one frame: the wall, everything in front of it, and then the glow of whatever is bright.
import browser
import gpu
import graphics { Frame, RenderPass, Texture }
import shading { Rgb, Vec2, black, exp, smoothstep, tanh, transparent, vec2 }
import ../rules/jukebox { ticks_per_second }
import ../world { World }
import ./machinery
import ./shelves

const glow_height = 180

pub fn draw(canvas: HTMLCanvasElement, world: World) {
  var frame = Frame.new(canvas)
  pixel_size = world.camera.view().size.y / F32(frame.height)
  scene = frame.render_to_texture(frame.width, frame.height, transparent, (edit pass) => {
    draw_scene(edit pass, world, pixel_size)
  })

  glow = glow_of(edit frame, scene)
  frame.render_to_screen(black, (edit pass) => pass.fill(pixel => {
    light = pixel.sample(scene, pixel.uv).rgb() + pixel.sample(glow, pixel.uv).rgb() * 0.42
    exposed(light * 1.15)
  }))
}

// Colors say what belongs to whom, so even the brightest only pale a little.
fn exposed(light: Rgb) -> Rgb {
  peak = max(brightest(light), 0.001)
  (light * (tanh(peak) / peak)).mix(light.map(tanh), 0.3)
}

fn brightest(color: Rgb) -> F32 { max(color.r, max(color.g, color.b)) }

fn draw_scene(edit pass: RenderPass, world: World, pixel_size: F32) {
  pass.camera = world.camera.view()
  tints = gpu.Buffer.of(world.traces.tints)
  seconds = F32(world.jukebox.tick) / ticks_per_second
  pass.fill(pixel => shelves.color_at(pixel.position_2d(), pixel_size, tints.items(), seconds))
  pass.draw_quads(
    gpu.Buffer.of(world.traces.threads),
    :alpha,
    thread => thread.quad(pixel_size),
    (pixel, thread) => thread.color_at(pixel.position_2d(), pixel_size),
  )
  pass.draw_quads(
    gpu.Buffer.of(machinery.sketch_of(world).shapes),
    :premultiplied,
    shape => shape.quad(pixel_size),
    (pixel, shape) => shape.color_at(pixel.position_2d(), pixel_size),
  )
}

fn glow_of(edit frame: Frame, scene: Texture) -> Texture {
  width = (glow_height * frame.width / frame.height).clamp(1, 1024)
  texel = vec2(1 / F32(width), 1 / F32(glow_height))

  // Thin lights would flicker if each of these large pixels took only one sample.
  bright = frame.render_to_texture(
    width,
    glow_height,
    transparent,
    (edit pass) => pass.fill(pixel => {
      var sum = black
      for k in 0..16 {
        offset = (vec2(F32(k % 4), F32(k / 4)) - 1.5) / 4
        sum += highlights(pixel.sample(scene, pixel.uv + offset * texel).rgb())
      }

      sum / 16
    }),
  )

  across = blurred(edit frame, bright, vec2(texel.x, 0))
  blurred(edit frame, across, vec2(0, texel.y))
}

fn highlights(color: Rgb) -> Rgb { color * smoothstep(0.6, 1.4, brightest(color)) }

fn blurred(edit frame: Frame, source: Texture, stride: Vec2) -> Texture {
  frame.render_to_texture(
    source.width,
    source.height,
    transparent,
    (edit pass) => pass.fill(pixel => {
      var sum = black
      for k in -6..=6 {
        sum += pixel.sample(source, pixel.uv + stride * F32(k)).rgb() * exp(F32(-k * k) / 14)
      }

      sum / 6.5
    }),
  )
}
