import random
import shading { rgb, vec2 }
import ./picture/machinery
import ./report { Report }
import ./rules/jukebox { Errand }
import ./rules/requests { Asker }
import ./tests/helpers/jukeboxes { crew_sizes, crews, pack_with_rails, record_at, ticks_in }
import ./tests/helpers/worlds {
  erase_a_holder, expect_a_disc_for_each_record_that_is_out, expect_marks_on_mine, marks_in, mouse,
  open_idle_world, open_world, pixel_over, run_world, slash_the_long_rail, slash_the_outer_arches,
  start_stroke, start_stroke_on_screen, use_tool, whole_wall, with_the_long_rail,
}

test "a viewer who has requested nothing is never asked for more rail" {
  var world = open_world(:arches)
  slash_the_outer_arches(edit world)
  for _ in 0..ticks_in(20s) {
    expect Report(world).out_of_reach == 0
    world.step()
  }
}

test "a disc that goes back to its slot is no longer drawn, even while the world is paused" {
  var world = open_world(:arches)
  count = world.discs.out.size
  slash_the_outer_arches(edit world)
  expect world.jukebox.records.away.size < count
  expect_a_disc_for_each_record_that_is_out(world)
}

// No ticks pass after a stroke while the world is paused, but the page still shows it.
data Stroke { tool: Tool, is_long: Bool, starts_ride: Bool, ticks: u8 }
type Strokes = List<Stroke> where it.size <= 10

test "whatever the viewer does with the tools, the page can show it" (
  layout: Layout,
  seed: u16,
  strokes: Strokes,
) {
  set_time_limit(120s)
  var world = open_world(layout), rng = random.new(seed)
  for stroke in strokes {
    pixels = List.filled_by(if stroke.is_long { 4 } else { 1 }, _ => {
      (x, y) = rng.float32_pair()
      vec2(x, y) * whole_wall
    })

    start_stroke_on_screen(edit world, stroke.tool, pixels)
    if stroke.starts_ride { _ = world.obey(:toggle_ride) }
    _ = machinery.sketch_of(world)
    _ = world.obey(:release(mouse))
    for _ in 0..stroke.ticks { world.step() }

    world.move_camera(0.1)
    _ = machinery.sketch_of(world)
    expect (Report(world).caption is none) == (world.followed is none)
    expect_a_disc_for_each_record_that_is_out(world)
    expect_marks_on_mine(world)
  }
}

test "the report and the marks follow mine through a turntable's rack" {
  var world = open_idle_world(:bare), story = List<(Int, Int?, Bool, Int)>()
  records = List.filled_by(4, k => Record.in_cell(k, 30) else panic("shelf 30 has no niche"))
  for tick in 0..ticks_in(30s) {
    if tick % 30 == 0 and tick < 120 {
      asker: Asker = if tick < 60 { :crowd } else { :viewer }
      jukebox.deliver_to_rose(edit world.jukebox, records[tick / 30], asker)
    }

    world.step()
    report = Report(world)
    now = (report.playing[0]?.column, report.is_playing_mine[0], report.mine)
    if tick >= 120 and story.last().map(last => (last.1, last.2, last.3)) != now {
      expect_marks_on_mine(world)
      story.push((tick / 6, now.0, now.1, now.2))
    }
  }

  // Each has the tenth of a second, the record on Rose, whether that's said to be mine, and the
  // count.
  expect story == [
    (20, 0, false, 2),
    (30, 2, true, 2),
    (60, 3, true, 1),
    (160, 1, false, 0),
    (260, none, false, 0),
  ]
}

test "Take back withdraws what hasn't been sent for, and the rest stay mine and are played" {
  var world = open_world(:arches)
  first_three = List.filled_by(3, k => record_at(300 + F32(k) * 300, 120))
  for record in first_three { world.jukebox.request(record, :mint, :viewer) }
  while not first_three.any(record => world.jukebox.records.place_of(record) is :hand(_)) {
    world.step()
  }

  // The world is paused from here on.
  for k in 0..20 {
    world.jukebox.request(record_at(500 + F32(k) * 2, 200), :rose, :viewer)
  }

  for k in 0..2 {
    world.jukebox.request(record_at(10 + F32(k) * 2, 710), :rose, :viewer)
  }

  crowds = world.jukebox.requests.waiting.filter((_, request) => request.asker == :crowd)
  expect Report(world) is Report { mine: 25, out_of_reach: 2, can_take_back: true, .. }

  _ = world.obey(:take_back)
  expect Report(world) is Report { mine: 3, out_of_reach: 0, can_take_back: false, .. }
  expect crowds.size > 0 and world.jukebox.requests.waiting.into_list() == crowds.into_list()

  dropped = erase_a_holder(edit world, errand => errand.is_mine()) else panic("one is in a hand")
  expect world.jukebox.records.place_of(dropped) == :slot
  expect marks_in(world).has(dropped.slot_center())
  expect Report(world) is Report { mine: 3, can_take_back: true, .. }

  var heard = Set<Record>()
  for _ in 0..ticks_in(90s) {
    world.step()
    if world.jukebox.first_in(:turntable(:mint, :platter)) is some(record) { heard.add(record) }
  }

  expect first_three.all(record => heard.has(record)) and Report(world).mine == 0
}

test "with the crowd off, what it sent for is played, but what's sent back is forgotten" {
  var world = open_world(:arches)
  _ = world.obey(:switch_crowd(false))
  expect world.jukebox.requests.waiting.size == 0
  expected = world.jukebox.tally.played + Report(world).waiting - 1
  dropped =
    erase_a_holder(edit world, errand => not errand.is_played) else panic("they're all busy")
  for _ in 0..ticks_in(180s) {
    expect world.jukebox.records.place_of(dropped) == :slot
    world.step()
  }

  expect Report(world).waiting == 0 and world.jukebox.tally.played == expected
  expect world.jukebox.errands.size == 0 and world.jukebox.records.away.size == 0

  _ = world.obey(:start_over(:serpent))
  run_world(edit world, 20s)
  expect Report(world).waiting == 0 and world.jukebox.tally.played == 0

  _ = world.obey(:switch_crowd(true))
  run_world(edit world, 10s)
  expect world.jukebox.records.away.size > 0
}

// Where every rail, carriage, hand, ledge and disc is, and what's mine.
fn expect_the_same_wall(world: World, before: World) {
  (now, was) = (world.jukebox, before.jukebox)
  expect now.tracks() == was.tracks() and now.ledges() == was.ledges()
  expect now.rails.map(rail => rail.lineup) == was.rails.map(rail => rail.lineup)
  expect now.rails.map(rail => rail.arms.map(arm => (arm.hand, arm.held())))
    == was.rails.map(rail => rail.arms.map(arm => (arm.hand, arm.held())))
  expect now.records == was.records and now.tally == was.tally
  expect world.discs.out.into_list() == before.discs.out.into_list()
    and world.traces == before.traces
  expect marks_in(world).size == marks_in(before).size
  expect marks_in(before).all(mark => marks_in(world).has(mark))
  expect_marks_on_mine(world)
}

// Runs until each of these records has got home, and lists the plays that it had on the way.
fn plays_until_home(edit world: World, records: [Record]) -> Map<Record, List<Deck>> {
  var plays = Map.of(records, record => (record, List<Deck>())), out = Set.of(records)
  for _ in 0..ticks_in(240s) {
    was = world.jukebox.records
    world.step()
    for record in copy out {
      place = world.jukebox.records.place_of(record)
      if place is :turntable(deck, :played) and was.place_of(record) != place {
        plays[record].push(deck)
      }

      if place == :slot and was.place_of(record) != :slot {
        expect world.jukebox.events.any(event => event.leg.record == record)
        _ = out.swap_remove(record)
      }
    }

    if out.size == 0 { return plays }
  }

  panic("a record never got home")
}

test "an arm that held one of mine comes back with it while paused, and then it's played once" {
  var world = open_world(:arches)
  record = record_at(880, 300)
  world.jukebox.request(record, :amber, :viewer)
  while world.jukebox.records.place_of(record) is not :hand(_) { world.step() }

  before = world
  expect erase_a_holder(edit world, errand => errand.is_mine()) == record
  expect Report(world) is Report { mine: 1, can_undo: true, .. }
  _ = world.obey(:choose_tool(:look))
  expect world.obey(:undo) is none
  expect_the_same_wall(world, before)
  expect Report(world) is Report { mine: 1, can_undo: false, .. }
  expect plays_until_home(edit world, [record])[record] == [:amber]
}

test "one Undo brings back both arches, with their ledges and discs, and none is played twice" {
  var world = open_world(:arches)
  run_world(edit world, each(0s, 7s, 31s))
  before = world
  slash_the_outer_arches(edit world)
  dropped =
    before.jukebox.records.away.filter((record, _) => not world.jukebox.records.away.has(record))
  expect dropped.any((_, place) => place is :hand(_))
  expect dropped.any(
    (_, place) => before.jukebox.routes.junctions.any(other => other.ledge == place)
  )
  expect dropped.any((record, _) => before.jukebox.errands[record].is_played)

  expect world.obey(:undo) is none
  expect crew_sizes(world.jukebox) == [13, 9, 6]
  expect_the_same_wall(world, before)
  for record, plays in plays_until_home(edit world, before.jukebox.records.away.keys()) {
    errand = before.jukebox.errands[record]
    expect plays == if errand.is_played { List<Deck>() } else { [errand.deck] }
  }
}

test "rings become ordinary requests when their rail is back, a minute later" {
  var world = with_the_long_rail()
  slash_the_long_rail(edit world)
  _ = world.obey(:choose_deck(:rose))
  use_tool(edit world, :brush, [vec2(300, 200), vec2(400, 200)])
  run_world(edit world, 60s)
  records = world.jukebox.requests.waiting.keys()
  expect records.size == 9 and Report(world).out_of_reach == 9

  expect world.obey(:undo) is none
  expect crews(world.jukebox) == [[1, 2, 3, 4, 5, 6, 7, 8]] and Report(world).out_of_reach == 0
  expect plays_until_home(edit world, records).all((_, plays) => plays == [:rose])
}

test "there's one step, and an erasure that takes nothing doesn't count" {
  var world = with_the_long_rail()
  use_tool(edit world, :erase, [vec2(100, 200)])
  use_tool(edit world, :erase, [vec2(1250, 200)])
  expect crews(world.jukebox) == [[2, 3, 4, 5, 6, 7]]
  use_tool(edit world, :erase, [vec2(675, 450)])
  use_tool(edit world, :erase, [vec2(675, 400), vec2(675, 500)])
  for _ in 0..2 {
    expect world.obey(:undo) is none and crews(world.jukebox) == [[2, 3, 4, 5, 6, 7, 8]]
  }
}

test "a rail that went with its last arm comes back with that one" {
  var world = with_the_long_rail()
  for _ in 0..8 { use_tool(edit world, :erase, [vec2(100, 200)]) }
  expect crews(world.jukebox) == []
  expect world.obey(:undo) is none and crews(world.jukebox) == [[8]]
}

test "a rail that I've drawn since stays, and ledges join it to the one that's back" {
  var world = with_the_long_rail()
  slash_the_long_rail(edit world)
  use_tool(edit world, :rail, [vec2(100, 350), vec2(1250, 350)])
  expect world.obey(:undo) is none
  expect crews(world.jukebox) == [[1, 2, 3, 4, 5, 6, 7, 8], [9, 10, 11, 12, 13, 14, 15, 16]]

  var drawn = with_the_long_rail()
  use_tool(edit drawn, :rail, [vec2(100, 350), vec2(1250, 350)])
  junctions = world.jukebox.routes.junctions
  expect junctions == drawn.jukebox.routes.junctions and junctions.size == 5
  expect junctions.all(junction => junction.ledge is :ledge(_, 275))
}

test "Undo drops a stroke that's under way, unless there's nothing to undo" (tool: Tool) {
  var world = with_the_long_rail()
  start_stroke(edit world, tool, [vec2(286, 386), vec2(686, 216)])
  expect world.obey(:undo) is none and not world.toolbox.line.is_empty()

  _ = world.obey(:cancel)
  use_tool(edit world, :erase, [vec2(100, 200)])
  start_stroke(edit world, tool, [vec2(286, 386), vec2(686, 216)])
  expect world.obey(:undo) is none and world.toolbox.preview.is_empty()
  undone = world.jukebox
  _ = world.obey(:move_to(mouse, vec2(700, 100)))
  expect world.obey(:release(mouse)) is none and world.jukebox == undone
}

test "Undo says what it couldn't put back, and is used up" {
  var world = with_the_long_rail()
  record = record_at(700, 150)
  world.jukebox.request(record, :rose, :viewer)
  while world.jukebox.records.place_of(record) is not :hand(_) { world.step() }
  _ = erase_a_holder(edit world, errand => errand.is_mine())
  refusal = each(Refusal.rail_stays_away, :arm_stays_away, :disc_stays_away)
  match refusal {
    :rail_stays_away => {
      slash_the_long_rail(edit world)
      use_tool(edit world, :rail, [vec2(675, 100), vec2(675, 300)])
    }
    :arm_stays_away => {
      for _ in 0..7 { use_tool(edit world, :arm, [vec2(100, 200)]) }
    }
    else => _ = plays_until_home(edit world, [record])
  }

  expect world.obey(:undo) == refusal and not Report(world).can_undo
  expect_a_disc_for_each_record_that_is_out(world)
}

// This also tests that it ends within a test's usual limit on steps, so don't raise that.
test "Undo puts back a whole wall that's full of rails, discs and requests" {
  var world = open_world(:bare)
  pack_with_rails(edit world.jukebox)
  for _ in 0..2 {
    run_world(edit world, 5s)
    for y in 120..600 by 25 {
      use_tool(edit world, :brush, [vec2(0, F32(y)), vec2(1350, F32(y))])
    }
  }

  expect world.jukebox.requests.count_mine() == 2000
  before = world
  use_tool(
    edit world,
    :erase,
    List.filled_by(90, k => vec2(F32(k) * 15, if k % 2 == 0 { 0 } else { 720 })),
  )
  expect world.jukebox.rails.is_empty()
  expect before.jukebox.requests.waiting.any(
    (record, request) => request.asker == :viewer and not world.jukebox.is_mine(record)
  )

  expect world.obey(:undo) is none
  expect_the_same_wall(world, before)
}

test "the green arm comes back at the end of the inner arch, though two have gone past its spot" {
  var world = open_world(:arches)
  (first_order, stood) = (crews(world.jukebox), world.jukebox.rails[2].lineup.carriages[5])
  expect (world.jukebox.rails[2].carriage_point(5) - vec2(883, 578)).length() < 0.5
  use_tool(edit world, :erase, [vec2(883, 578)])
  run_world(edit world, 2s)
  expect world.jukebox.rails[2].lineup.notch_of(3) > stood.notch

  expect world.obey(:undo) is none
  expect crews(world.jukebox) == first_order and world.jukebox.rails[2].lineup.carriages[5] == stood
  for record, disc in world.discs.out {
    expect disc.at == world.jukebox.point_of(record) + disc.slip
    if disc.place is :hand(_) and disc.trail.last() is some(end) { expect end == disc.at }
  }

  _ = plays_until_home(edit world, world.jukebox.records.away.keys())
}

test "an arm comes back between its old neighbors, beside one that I've added in its place" {
  var world = with_the_long_rail()
  (stood, spot) =
    (world.jukebox.rails[0].lineup.carriages[1], world.jukebox.rails[0].carriage_point(1))
  use_tool(edit world, :erase, [spot])
  use_tool(edit world, :arm, [spot])
  use_tool(edit world, :brush, [vec2(150, 150), vec2(600, 150)])
  run_world(edit world, 10s)
  expect world.obey(:undo) is none
  expect crews(world.jukebox) is [[1, 2, 9, 3, 4, 5, 6, 7, 8]] | [[1, 9, 2, 3, 4, 5, 6, 7, 8]]
  expect world.jukebox.rails[0].lineup.carriages.has(stood)
}

test "each arm of Arches comes back in its first order, after a second, two or a minute" {
  set_time_limit(120s)
  var world = open_world(:arches)
  (first_order, rail) = (crews(world.jukebox), each(0..3))
  index = each(0..13)
  if index >= first_order[rail].size { return }
  stood = world.jukebox.rails[rail].lineup.carriages[index]
  use_tool(edit world, :erase, [world.jukebox.rails[rail].carriage_point(index)])
  expect not crews(world.jukebox)[rail].has(stood.arm)
  for time in [1s, 1s, 58s] {
    run_world(edit world, time)
    var undone = copy world
    _ = undone.obey(:undo)
    expect crews(undone.jukebox) == first_order
    expect undone.jukebox.rails[rail].lineup.carriages[index] == stood
  }
}
