// The picture shows what the rules have.
import random
import shading { Rgb, Vec2, vec2 }
import test_tabs
import ../picture/arms { Pose }
import ../picture/machinery
import ../picture/palette
import ../picture/traces { Thread }
import ../report { Report }
import ../rules/layouts { Layout }
import ../rules/stops
import ../rules/wall { Deck, Record }
import ../tools { Tool }
import ../world { World }
import ./helpers/pages { open_page }
import ./helpers/pictures { flank_of, labels, shows_most_of, twin_of_page }
import ./helpers/worlds {
  expect_a_disc_for_each_record_that_is_out, expect_marks_on_mine, mouse, open_world,
  slash_the_outer_arches, start_stroke_on_screen, whole_wall,
}

test "a disc that goes back to its slot is no longer drawn, even while the world is paused" {
  var world = open_world(:arches)
  count = world.discs.out.size
  slash_the_outer_arches(edit world)
  expect world.jukebox.records.away.size < count
  expect_a_disc_for_each_record_that_is_out(world)
}

// No ticks pass after a stroke while the world is paused, but the page still shows it.
data Turn { tool: Tool, is_long: Bool, starts_ride: Bool, ticks: u8 }
type Turns = List<Turn> where it.size <= 10

test "whatever the viewer does with the tools, the page can show it" (
  layout: Layout,
  seed: u16,
  turns: Turns,
) {
  set_time_limit(120s)
  var world = open_world(layout), rng = random.new(seed)
  for turn in turns {
    pixels = List.filled_by(if turn.is_long { 4 } else { 1 }, _ => {
      (x, y) = rng.float32_pair()
      vec2(x, y) * whole_wall
    })

    start_stroke_on_screen(edit world, turn.tool, pixels)
    if turn.starts_ride { _ = world.obey(:toggle_ride) }
    _ = machinery.sketch_of(world)
    _ = world.obey(:release(mouse))
    for _ in 0..turn.ticks { world.step() }

    world.move_camera(0.1)
    _ = machinery.sketch_of(world)
    expect (Report(world).caption is none) == (world.followed is none)
    expect_a_disc_for_each_record_that_is_out(world)
    expect_marks_on_mine(world)
  }
}

// ## On the page

fn middle_of(thread: Thread) -> (Vec2, Rgb) {
  side = (thread.to - thread.from).normalize_or_zero().perpendicular()
  (thread.from.mix(thread.to, 0.5) + side * thread.bow, thread.color)
}

// Two neighbors with the same tint are wide enough to be sure of hitting.
fn tinted_spines(twin: World) -> List<(Vec2, Rgb)> {
  List.filled_by(130, k => vec2(F32(k) * 10 + 2, 447)).filter_map(point => {
    cell = (try Record.under(point)).cell()
    (left, right) = (twin.traces.tints[cell - 1], twin.traces.tints[cell])
    if left == 0 or (left & 255) != (right & 255) { return none }
    (point, palette.of_hue(F32(left & 255) / 256))
  })
}

test "each kind of thing is drawn where the rules have it, in its own color" with test_tabs {
  set_time_limit(180s)
  (tab, twin) = (open_page(), twin_of_page())
  jukebox = twin.jukebox

  rail = jukebox.rails[1]
  poses = List.filled_by(rail.arms.size, index => Pose(rail, index))
  homes = List.filled_by(rail.arms.size, index => rail.track.point_at(rail.home_of(index) + 300))
  expect shows_most_of(tab, List.filled_by(homes.size, index => (homes[index], poses[index].color)))
  expect shows_most_of(tab, poses.map(flank_of))
  expect shows_most_of(tab, poses.map(pose => (pose.elbow, pose.color)))
  expect shows_most_of(tab, poses.map(pose => (pose.base.mix(pose.elbow, 0.4), palette.ivory)))
  expect shows_most_of(
    tab,
    jukebox.ledges().map(ledge => (stops.ledge_point(ledge) + vec2(0, 12), palette.brass)),
  )
  expect shows_most_of(
    tab,
    jukebox.requests.waiting.map(
      (record, request) => (record.slot_center(), palette.of_deck(request.deck))
    ),
  )

  expect shows_most_of(
    tab,
    Deck.all.map(deck => (deck.center() + vec2(-40, 45), palette.of_deck(deck))),
  )
  expect shows_most_of(tab, Deck.all.map(deck => (deck.center() + vec2(35, -31), palette.brass)))
  expect shows_most_of(tab, labels(jukebox, place => place is :hand(_)))
  expect shows_most_of(tab, labels(jukebox, place => place is :ledge(_, _)))
  expect shows_most_of(tab, labels(jukebox, place => place is :turntable(_, :platter)))
  expect shows_most_of(tab, twin.traces.threads.reversed().map(middle_of), brighter_than: 100)
  expect shows_most_of(tab, tinted_spines(twin), brighter_than: 45)
}
