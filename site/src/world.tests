import random
import shading { rgb, vec2 }
import ./picture/machinery
import ./report { Report }
import ./rules/jukebox { Errand }
import ./rules/requests { Asker }
import ./tests/helpers/jukeboxes { crew_sizes, crews, pack_with_rails, record_at, ticks_in }
import ./tests/helpers/worlds {
  erase_a_holder, expect_a_disc_for_each_record_that_is_out, expect_marks_on_mine, marks_in, mouse,
  open_idle_world, open_world, pixel_over, run_world, slash_the_long_rail, slash_the_outer_arches,
  start_stroke, start_stroke_on_screen, use_tool, whole_wall, with_the_long_rail,
}

test "a viewer who has requested nothing is never asked for more rail" {
  var world = open_world(:arches)
  slash_the_outer_arches(edit world)
  for _ in 0..ticks_in(20s) {
    expect Report(world).out_of_reach == 0
    world.step()
  }
}

test "a disc that goes back to its slot is no longer drawn, even while the world is paused" {
  var world = open_world(:arches)
  count = world.discs.out.size
  slash_the_outer_arches(edit world)
  expect world.jukebox.records.away.size < count
  expect_a_disc_for_each_record_that_is_out(world)
}

// No ticks pass after a stroke while the world is paused, but the page still shows it.
data Stroke { tool: Tool, is_long: Bool, starts_ride: Bool, ticks: u8 }
type Strokes = List<Stroke> where it.size <= 10

test "whatever the viewer does with the tools, the page can show it" (
  layout: Layout,
  seed: u16,
  strokes: Strokes,
) {
  set_time_limit(120s)
  var world = open_world(layout), rng = random.new(seed)
  for stroke in strokes {
    pixels = List.filled_by(if stroke.is_long { 4 } else { 1 }, _ => {
      (x, y) = rng.float32_pair()
      vec2(x, y) * whole_wall
    })

    start_stroke_on_screen(edit world, stroke.tool, pixels)
    if stroke.starts_ride { _ = world.obey(:toggle_ride) }
    _ = machinery.sketch_of(world)
    _ = world.obey(:release(mouse))
    for _ in 0..stroke.ticks { world.step() }

    world.move_camera(0.1)
    _ = machinery.sketch_of(world)
    expect (Report(world).caption is none) == (world.followed is none)
    expect_a_disc_for_each_record_that_is_out(world)
    expect_marks_on_mine(world)
  }
}

test "the report and the marks follow mine through a turntable's rack" {
  var world = open_idle_world(:bare), story = List<(Int, Int?, Bool, Int)>()
  records = List.filled_by(4, k => Record.in_cell(k, 30) else panic("shelf 30 has no niche"))
  for tick in 0..ticks_in(30s) {
    if tick % 30 == 0 and tick < 120 {
      asker: Asker = if tick < 60 { :crowd } else { :viewer }
      jukebox.deliver_to_rose(edit world.jukebox, records[tick / 30], asker)
    }

    world.step()
    report = Report(world)
    now = (report.playing[0]?.column, report.is_playing_mine[0], report.mine)
    if tick >= 120 and story.last().map(last => (last.1, last.2, last.3)) != now {
      expect_marks_on_mine(world)
      story.push((tick / 6, now.0, now.1, now.2))
    }
  }

  // Each has the tenth of a second, the record on Rose, whether that's said to be mine, and the
  // count.
  expect story == [
    (20, 0, false, 2),
    (30, 2, true, 2),
    (60, 3, true, 1),
    (160, 1, false, 0),
    (260, none, false, 0),
  ]
}

test "Take back withdraws what hasn't been sent for, and the rest stay mine and are played" {
  var world = open_world(:arches)
  first_three = List.filled_by(3, k => record_at(300 + F32(k) * 300, 120))
  for record in first_three { world.jukebox.request(record, :mint, :viewer) }
  while not first_three.any(record => world.jukebox.records.place_of(record) is :hand(_)) {
    world.step()
  }

  // The world is paused from here on.
  for k in 0..20 {
    world.jukebox.request(record_at(500 + F32(k) * 2, 200), :rose, :viewer)
  }

  for k in 0..2 {
    world.jukebox.request(record_at(10 + F32(k) * 2, 710), :rose, :viewer)
  }

  crowds = world.jukebox.requests.waiting.filter((_, request) => request.asker == :crowd)
  expect Report(world) is Report { mine: 25, out_of_reach: 2, can_take_back: true, .. }

  _ = world.obey(:take_back)
  expect Report(world) is Report { mine: 3, out_of_reach: 0, can_take_back: false, .. }
  expect crowds.size > 0 and world.jukebox.requests.waiting.into_list() == crowds.into_list()

  dropped = erase_a_holder(edit world, errand => errand.is_mine()) else panic("one is in a hand")
  expect world.jukebox.records.place_of(dropped) == :slot
  expect marks_in(world).has(dropped.slot_center())
  expect Report(world) is Report { mine: 3, can_take_back: true, .. }

  var heard = Set<Record>()
  for _ in 0..ticks_in(90s) {
    world.step()
    if world.jukebox.first_in(:turntable(:mint, :platter)) is some(record) { heard.add(record) }
  }

  expect first_three.all(record => heard.has(record)) and Report(world).mine == 0
}

test "with the crowd off, what it sent for is played, but what's sent back is forgotten" {
  var world = open_world(:arches)
  _ = world.obey(:switch_crowd(false))
  expect world.jukebox.requests.waiting.size == 0
  expected = world.jukebox.tally.played + Report(world).waiting - 1
  dropped =
    erase_a_holder(edit world, errand => not errand.is_played) else panic("they're all busy")
  for _ in 0..ticks_in(180s) {
    expect world.jukebox.records.place_of(dropped) == :slot
    world.step()
  }

  expect Report(world).waiting == 0 and world.jukebox.tally.played == expected
  expect world.jukebox.errands.size == 0 and world.jukebox.records.away.size == 0

  _ = world.obey(:start_over(:serpent))
  run_world(edit world, 20s)
  expect Report(world).waiting == 0 and world.jukebox.tally.played == 0

  _ = world.obey(:switch_crowd(true))
  run_world(edit world, 10s)
  expect world.jukebox.records.away.size > 0
}
