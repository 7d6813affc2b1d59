import random
import shading { rgb, vec2 }
import ./picture/machinery
import ./report { Report }
import ./tests/helpers/worlds {
  erase_a_holder, expect_a_disc_for_each_record_that_is_out, expect_marks_on_mine, marks_in, mouse,
  open_idle_world, open_world, pixel_over, run_world, slash_the_long_rail, slash_the_outer_arches,
  start_stroke, start_stroke_on_screen, use_tool, whole_wall, with_the_long_rail,
}

test "a disc that goes back to its slot is no longer drawn, even while the world is paused" {
  var world = open_world(:arches)
  count = world.discs.out.size
  slash_the_outer_arches(edit world)
  expect world.jukebox.records.away.size < count
  expect_a_disc_for_each_record_that_is_out(world)
}

// No ticks pass after a stroke while the world is paused, but the page still shows it.
data Stroke { tool: Tool, is_long: Bool, starts_ride: Bool, ticks: u8 }
type Strokes = List<Stroke> where it.size <= 10

test "whatever the viewer does with the tools, the page can show it" (
  layout: Layout,
  seed: u16,
  strokes: Strokes,
) {
  set_time_limit(120s)
  var world = open_world(layout), rng = random.new(seed)
  for stroke in strokes {
    pixels = List.filled_by(if stroke.is_long { 4 } else { 1 }, _ => {
      (x, y) = rng.float32_pair()
      vec2(x, y) * whole_wall
    })

    start_stroke_on_screen(edit world, stroke.tool, pixels)
    if stroke.starts_ride { _ = world.obey(:toggle_ride) }
    _ = machinery.sketch_of(world)
    _ = world.obey(:release(mouse))
    for _ in 0..stroke.ticks { world.step() }

    world.move_camera(0.1)
    _ = machinery.sketch_of(world)
    expect (Report(world).caption is none) == (world.followed is none)
    expect_a_disc_for_each_record_that_is_out(world)
    expect_marks_on_mine(world)
  }
}
