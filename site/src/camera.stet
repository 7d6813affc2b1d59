// Which part of the wall the canvas shows.
import shading { Camera2d, Vec2, exp, mix, vec2 }
import extra/gestures { Motion }
import ./rules/wall

const most_zoom = 8

// The cabinet shows this far beyond the wall when all of it is in view.
const border = 14

// `screen` is the canvas's size in CSS pixels. At a zoom of 1 the whole wall fits in it.
// `wanted_zoom` is what it's gliding toward, until the viewer takes over.
pub data Camera {
  screen: Vec2 = wall.size,
  center: Vec2 = wall.size / 2,
  zoom: F32 = 1,
  wanted_zoom: F32? = none,
}

// Pixels for each of the wall's units.
pub fn Camera.scale(self) -> F32 {
  fit = @screen / (wall.size + 2 * border)
  min(fit.x, fit.y) * @zoom
}

pub fn Camera.view(self) -> Camera2d {
  size = @screen / @scale()
  Camera2d { top_left: @center - size / 2, size }
}

pub fn Camera.point_under(self, pixel: Vec2) -> Vec2 { @view().top_left + pixel / @scale() }

// The whole wall would be tiny on a tall screen, so the camera closes in when it's given one.
pub fn Camera.resize(edit self, screen: Vec2) {
  is_tall = screen.y > screen.x
  if is_tall != (@screen.y > @screen.x) {
    @wanted_zoom = if is_tall { 2.6 } else { 1 }
  }

  @screen = screen.max(vec2(1, 1))
  @keep_to_wall()
}

// Pans and zooms so that what was under a gesture stays under it.
pub fn Camera.follow(edit self, motion: Motion) {
  @wanted_zoom = none
  pixel = vec2(F32(motion.x), F32(motion.y))
  held = @point_under(pixel - vec2(F32(motion.dx), F32(motion.dy)))
  @zoom = (@zoom * F32(motion.scale)).clamp(1, most_zoom)
  @center += held - @point_under(pixel)
  @keep_to_wall()
}

pub fn Camera.glide(edit self, subject: Vec2?, seconds: F32) {
  share = 1 - exp(-2.5 * seconds)
  @zoom = mix(@zoom, @wanted_zoom else @zoom, share)
  @center = @center.mix(subject else @center, share)
  @keep_to_wall()
}

// The zoom at which about this many units fit across the canvas's shorter side.
pub fn Camera.zoom_to_show(self, units: F32) -> F32 {
  (@zoom * min(@view().size.x, @view().size.y) / units).clamp(1, most_zoom)
}

fn Camera.keep_to_wall(edit self) {
  slack = ((wall.size - @view().size) / 2 + border).max(Vec2.zero())
  @center = @center.max(wall.size / 2 - slack).min(wall.size / 2 + slack)
}

test "zooming keeps the point under the pointer, and the wall can't be dragged away" {
  var camera = Camera {}
  camera.resize(vec2(1378, 748))
  expect camera.point_under(vec2(414, 214)) == vec2(400, 200)
  camera.follow(Motion { x: 414, y: 214, scale: 2 })
  expect camera.zoom == 2 and camera.point_under(vec2(414, 214)) == vec2(400, 200)
  camera.follow(Motion { x: 0, y: 0, dx: 9000, dy: 9000 })
  expect camera.view().top_left == vec2(-border, -border)
}

test "the camera closes in on a phone, and backs out when that's turned on its side" {
  var camera = Camera {}
  camera.resize(vec2(390, 580))
  camera.glide(none, 10)
  expect camera.zoom.is_near(2.6, 0.01)
  camera.resize(vec2(800, 300))
  camera.glide(none, 10)
  expect camera.zoom.is_near(1, 0.01)
}
