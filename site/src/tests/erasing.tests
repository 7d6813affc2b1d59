// What Erase takes, and how it tells a press from a slash. Bringing that back is in undo.tests.
import random
import shading { Vec2, rgb, vec2 }
import test_tabs { css }
import ../camera { Camera }
import ../picture/machinery
import ../picture/palette
import ../rules/jukebox { Jukebox }
import ../rules/rail { Rail }
import ../rules/wall { Deck }
import ../world { World }
import ./helpers/jukeboxes { crew_sizes, crews, pack_with_rails }
import ./helpers/pages { can_undo, draw, has_rail_at, open_paused, pixel_of }
import ./helpers/pictures { look_at }
import ./helpers/worlds {
  mouse, open_idle_world, open_world, pixel_over, start_stroke_on_screen, use_tool,
}

test "a slash erases just the rails that it crosses" {
  var world = open_idle_world(:arches)
  inner = world.jukebox.rails[2].track
  use_tool(edit world, :erase, [vec2(675, 20), vec2(675, 300)])
  expect world.jukebox.tracks() == [inner]
}

// What this tests is that it ends within a test's usual limit on steps, so don't raise that.
test "erasing doesn't freeze a wall that's full of rails and requests" {
  var world = open_idle_world(:bare)
  pack_with_rails(edit world.jukebox)
  for y in 120..600 by 25 {
    use_tool(edit world, :brush, [vec2(0, F32(y)), vec2(1350, F32(y))])
  }

  expect world.jukebox.requests.waiting.size == 2000

  for _ in 0..100 {
    use_tool(edit world, :arm, [vec2(550, 300)])
    use_tool(edit world, :erase, [vec2(550, 300)])
  }

  use_tool(edit world, :erase, [vec2(440, 0), vec2(440, 720)])
  expect world.jukebox.rails.size < 45
}

// ## A press or a slash

type Zoom = Int where 1 <= it <= 8
type Screen = phone | laptop | wide

table size_of(screen: Screen) -> Vec2 {
  :phone  => vec2(360, 286)
  :laptop => vec2(1000, 554)
  :wide   => vec2(3800, 2000)
}

fn erase_on_screen(edit world: World, pixels: [Vec2]) {
  start_stroke_on_screen(edit world, :erase, pixels)
  expect world.obey(:release(mouse)) is none
}

// The arms that have a red ring round them, and the rails that are red from end to end.
fn shown_in_red(world: World) -> List<Int> {
  red = machinery.sketch_of(world).shapes.filter(shape => shape.color == rgb(2, 0.06, 0.04))
  world.jukebox.rails.flat_map(rail => {
    is_all_red = rail.track.points[1..].all(point => red.any(shape => shape.to == point))
    List
      .filled_by(rail.arms.size, index => index)
      .filter(index => {
        is_all_red
          or red.any(shape => shape.style == :ring and shape.from == rail.carriage_point(index))
      })
      .map(index => rail.arms[index].id)
  })
}

fn least_distance(rail: Rail, path: [Vec2]) -> F32 {
  var least = F32.max_value()
  for k in 1..path.size {
    steps = 1 + (path[k] - path[k - 1]).length().to_int_clamped()
    for step in 0..=steps {
      least =
        min(least, rail.track.nearest(path[k - 1].mix(path[k], F32(step) / F32(steps))).distance)
    }
  }

  least
}

test "on a phone, a finger that slips still takes one arm, and a short slash takes the arch" {
  var world = open_world(:arches)
  world.camera.resize(vec2(360, 286))
  top = pixel_over(world, vec2(675, 55))
  erase_on_screen(edit world, [top, top + vec2(9, 0)])
  expect crew_sizes(world.jukebox) == [12, 9, 6]
  after_the_press = crews(world.jukebox)

  _ = world.obey(:undo)
  erase_on_screen(edit world, [top, top + vec2(0, 23)])
  expect crews(world.jukebox) == after_the_press

  _ = world.obey(:undo)
  erase_on_screen(edit world, [top - vec2(0, 15), top + vec2(0, 15)])
  expect crew_sizes(world.jukebox) == [9, 6]
}

test "zoomed right in, a slash across the inner arch takes all of it" {
  var world = open_world(:arches)
  world.camera = Camera { screen: vec2(1000, 554), center: vec2(675, 380), zoom: 8 }
  erase_on_screen(edit world, [vec2(300, 380), vec2(300, 545)])
  expect crew_sizes(world.jukebox) == [13, 9]
}

test "at any zoom, a stroke that stays under 24 px is a press, and any other is a slash" (
  screen: Screen,
  zoom: Zoom,
  seed: u16,
  zooms_midway: Bool,
) {
  set_time_limit(120s)
  var world = open_idle_world(:arches), rng = random.new(seed)
  (before, laid) = (world, world.jukebox.rails[rng.below(3)].track)
  spot = laid.point_at(rng.below(laid.length())) + vec2(F32(rng.below(25)), F32(rng.below(25))) - 12
  world.camera = Camera { screen: size_of(screen), center: spot, zoom: F32(zoom) }

  // It wanders round its start, as often as not by about as much as makes the difference.
  (start, reach) = (size_of(screen) / 2, [4, 18, 24, 24, 30, 150][rng.below(6)])
  var path: List<Vec2> = [world.camera.point_under(start)], is_slash = false
  start_stroke_on_screen(edit world, :erase, [start])
  for _ in 0..1 + rng.below(3) {
    if zooms_midway { world.camera.zoom = F32(1 + rng.below(8)) }
    (across, down) = (rng.below(2 * reach + 1) - reach, rng.below(2 * reach + 1) - reach)
    is_slash = is_slash or across * across + down * down >= 24 * 24
    pixel = start + vec2(F32(across), F32(down))
    path.push(world.camera.point_under(pixel))
    _ = world.obey(:move_to(mouse, pixel))
  }

  doomed = shown_in_red(world)
  _ = world.obey(:release(mouse))
  left = crews(world.jukebox).flat_map(crew => crew)
  expect crews(before.jukebox).flat_map(crew => crew).filter(id => not left.has(id)) == doomed
  if is_slash {
    // A rail is drawn 6.2 units to each side of its middle.
    for rail in before.jukebox.rails {
      (lost, distance) = (rail.arms.count(arm => not left.has(arm.id)), least_distance(rail, path))
      expect lost == 0 or lost == rail.arms.size
      expect if lost == 0 { distance > 6.2 } else { distance < 10.1 }
    }
  } else {
    var pressed = World { ..before, camera: Camera { screen: size_of(screen), center: spot } }
    erase_on_screen(edit pressed, [start])
    expect crews(world.jukebox) == crews(pressed.jukebox) and doomed.size == 1
  }
}

test "a stroke is a slash from 24 px on, even if it comes back" (screen: Screen, zoom: Zoom) {
  var world = open_idle_world(:arches)
  world.camera = Camera { screen: size_of(screen), center: vec2(675, 55), zoom: F32(zoom) }
  (start, slip) = (size_of(screen) / 2, each(F32(23.9), 24))
  erase_on_screen(edit world, [start, start + vec2(slip, 0), start])
  if slip < 24 {
    expect crew_sizes(world.jukebox) == [12, 9, 6]
  } else {
    expect crew_sizes(world.jukebox) == [9, 6]
  }
}

// ## On the page

test "on a phone, Erase leaves the arch to a finger that slips, and not to one that slashes"
    with test_tabs {
  set_time_limit(180s)
  tab = open_paused(360, 640, has_touch_screen: true)
  (x, y) = pixel_of(tab, vec2(675, 55))
  for (from, across, down, is_slash) in [
    (y, 9.0, 0.0, false),
    (y, 0.0, 23.0, false),
    (y - 15, 0.0, 30.0, true),
  ] {
    tab.tap("Erase")
    tab.finger_down(css("canvas"), x, from)
    tab.finger_move(css("canvas"), x + across, from + down)
    tab.finger_up()
    expect can_undo(tab) and has_rail_at(tab, (x, y)) != is_slash
    tab.tap("Undo")
    expect not can_undo(tab)
  }
}

test "zoomed right in, Erase takes the rail that a slash crosses" with test_tabs {
  set_time_limit(180s)
  tab = open_paused(1000, 680)
  for key in List.filled(12, "+") + ["down", "down", "4"] { tab.press(key) }
  tab.point_at(css("canvas"), 300, 380)
  tab.pointer_down()
  tab.point_at(css("canvas"), 300, 545)
  tab.pointer_up()
  expect can_undo(tab) and not has_rail_at(tab, (300, 460))
}

test "a finger's slash erases as it lifts, but not after a pinch or an interruption"
    with test_tabs {
  set_time_limit(300s)
  (tab, canvas) = (open_paused(1000, 680, has_touch_screen: true), css("canvas"))
  tab.press("4")
  (x, y) = pixel_of(tab, vec2(675, 20))
  tab.finger_down(canvas, x, y)
  tab.finger_move(canvas, x, y + 60)
  draw(tab)
  arch = Jukebox(:arches).rails[0].track
  expect [arch.point_at(4000), arch.point_at(15_000)].all(
    point => look_at(tab, point).has_hue_of(rgb(1, 0.12, 0.1))
  )

  ending = each("lift", "pinch", "interruption")
  match ending {
    "lift" => tab.finger_up()
    "pinch" => {
      // Zooming in takes Mint's rim away from where it was drawn.
      (rim, mint) = (Deck.mint.center() + vec2(-40, 45), palette.of_deck(:mint))
      expect look_at(tab, rim).has_hue_of(mint)
      tab.finger_down(canvas, x + 60, y + 60, finger: 2)
      tab.finger_move(canvas, x + 200, y + 60, finger: 2)
      tab.finger_up(finger: 2)
      tab.finger_up()
      draw(tab)
      expect not look_at(tab, rim).has_hue_of(mint)
      tab.press("0")
    }
    else => tab.cancel_touch()
  }

  expect can_undo(tab) == (ending == "lift")
  expect has_rail_at(tab, pixel_of(tab, vec2(675, 55))) == (ending != "lift")
}
