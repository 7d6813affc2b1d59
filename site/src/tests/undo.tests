// Undo, as the viewer meets it. The order that arms come back in is tested in undo_order.tests, and
// the finer rules beside rules/jukebox/undo.stet.
import shading { Rgb, Vec2, vec2 }
import test_tabs { BrowserTab, css, wait }
import ../picture/arms { Pose }
import ../report { Report }
import ../rules/jukebox { Shortfall }
import ../rules/wall { Deck }
import ../titles
import ../tools { Tool }
import ../world { World }
import ./helpers/jukeboxes { crew_sizes, crews, pack_with_rails, record_at, ticks_in }
import ./helpers/pages { can_undo, clear_the_wall, drag_across, draw, open_page }
import ./helpers/pictures { flank_of, labels, look_at, shows_most_of, twin_of_page }
import ./helpers/worlds {
  erase_a_holder, expect_a_disc_for_each_record_that_is_out, expect_marks_on_mine, marks_in, mouse,
  open_world, plays_until_home, run_world, slash_the_long_rail, slash_the_outer_arches,
  start_stroke, use_tool, with_the_long_rail,
}

// Where every rail, carriage, hand, ledge and disc is, and what's mine.
fn expect_the_same_wall(world: World, before: World) {
  (now, was) = (world.jukebox, before.jukebox)
  expect now.tracks() == was.tracks() and now.ledges() == was.ledges()
  expect now.rails.map(rail => rail.lineup) == was.rails.map(rail => rail.lineup)
  expect now.rails.map(rail => rail.arms.map(arm => (arm.hand, arm.held())))
    == was.rails.map(rail => rail.arms.map(arm => (arm.hand, arm.held())))
  expect now.records == was.records and now.tally == was.tally
  expect world.discs.out.into_list() == before.discs.out.into_list()
    and world.traces == before.traces
  expect marks_in(world).size == marks_in(before).size
  expect marks_in(before).all(mark => marks_in(world).has(mark))
  expect_marks_on_mine(world)
}

// ## What comes back

test "an arm that held one of mine comes back with it while paused, and then it's played once" {
  var world = open_world(:arches)
  record = record_at(880, 300)
  world.jukebox.request(record, :amber, :viewer)
  while world.jukebox.records.place_of(record) is not :hand(_) { world.step() }

  before = world
  expect erase_a_holder(edit world, errand => errand.is_mine()) == record
  expect Report(world) is Report { mine: 1, can_undo: true, .. }
  _ = world.obey(:choose_tool(:look))
  expect world.obey(:undo) is none
  expect_the_same_wall(world, before)
  expect Report(world) is Report { mine: 1, can_undo: false, .. }
  expect plays_until_home(edit world, [record])[record] == [:amber]
}

test "one Undo brings back both arches, with their ledges and discs, and none is played twice" {
  var world = open_world(:arches)
  run_world(edit world, each(0s, 7s, 31s))
  before = world
  slash_the_outer_arches(edit world)
  dropped =
    before.jukebox.records.away.filter((record, _) => not world.jukebox.records.away.has(record))
  expect dropped.any((_, place) => place is :hand(_))
  expect dropped.any(
    (_, place) => before.jukebox.routes.junctions.any(other => other.ledge == place)
  )
  expect dropped.any((record, _) => before.jukebox.errands[record].is_played)

  expect world.obey(:undo) is none
  expect crew_sizes(world.jukebox) == [13, 9, 6]
  expect_the_same_wall(world, before)
  for record, plays in plays_until_home(edit world, before.jukebox.records.away.keys()) {
    errand = before.jukebox.errands[record]
    expect plays == if errand.is_played { List<Deck>() } else { [errand.deck] }
  }
}

test "rings become ordinary requests when their rail is back, a minute later" {
  var world = with_the_long_rail()
  slash_the_long_rail(edit world)
  _ = world.obey(:choose_deck(:rose))
  use_tool(edit world, :brush, [vec2(300, 200), vec2(400, 200)])
  run_world(edit world, 60s)
  records = world.jukebox.requests.waiting.keys()
  expect records.size == 9 and Report(world).out_of_reach == 9

  expect world.obey(:undo) is none
  expect crews(world.jukebox) == [[1, 2, 3, 4, 5, 6, 7, 8]] and Report(world).out_of_reach == 0
  expect plays_until_home(edit world, records).all((_, plays) => plays == [:rose])
}

test "a rail that went with its last arm comes back with that one" {
  var world = with_the_long_rail()
  for _ in 0..8 { use_tool(edit world, :erase, [vec2(100, 200)]) }
  expect crews(world.jukebox) == []
  expect world.obey(:undo) is none and crews(world.jukebox) == [[8]]
}

test "a rail that I've drawn since stays, and ledges join it to the one that's back" {
  var world = with_the_long_rail()
  slash_the_long_rail(edit world)
  use_tool(edit world, :rail, [vec2(100, 350), vec2(1250, 350)])
  expect world.obey(:undo) is none
  expect crews(world.jukebox) == [[1, 2, 3, 4, 5, 6, 7, 8], [9, 10, 11, 12, 13, 14, 15, 16]]

  var drawn = with_the_long_rail()
  use_tool(edit drawn, :rail, [vec2(100, 350), vec2(1250, 350)])
  junctions = world.jukebox.routes.junctions
  expect junctions == drawn.jukebox.routes.junctions and junctions.size == 5
  expect junctions.all(junction => junction.ledge is :ledge(_, 275))
}

// This also tests that it ends within a test's usual limit on steps, so don't raise that.
test "Undo puts back a whole wall that's full of rails, discs and requests" {
  var world = open_world(:bare)
  pack_with_rails(edit world.jukebox)
  for _ in 0..2 {
    run_world(edit world, 5s)
    for y in 120..600 by 25 {
      use_tool(edit world, :brush, [vec2(0, F32(y)), vec2(1350, F32(y))])
    }
  }

  expect world.jukebox.requests.count_mine() == 2000
  before = world
  use_tool(
    edit world,
    :erase,
    List.filled_by(90, k => vec2(F32(k) * 15, if k % 2 == 0 { 0 } else { 720 })),
  )
  expect world.jukebox.rails.is_empty()
  expect before.jukebox.requests.waiting.any(
    (record, request) => request.asker == :viewer and not world.jukebox.is_mine(record)
  )

  expect world.obey(:undo) is none
  expect_the_same_wall(world, before)
}

// ## The one step

test "Undo has one step, and an erasure that takes nothing doesn't count" {
  var world = with_the_long_rail()
  use_tool(edit world, :erase, [vec2(100, 200)])
  use_tool(edit world, :erase, [vec2(1250, 200)])
  expect crews(world.jukebox) == [[2, 3, 4, 5, 6, 7]]
  use_tool(edit world, :erase, [vec2(675, 450)])
  use_tool(edit world, :erase, [vec2(675, 400), vec2(675, 500)])
  for _ in 0..2 {
    expect world.obey(:undo) is none and crews(world.jukebox) == [[2, 3, 4, 5, 6, 7, 8]]
  }
}

test "Undo drops a stroke that's under way, unless there's nothing to undo" (tool: Tool) {
  var world = with_the_long_rail()
  start_stroke(edit world, tool, [vec2(286, 386), vec2(686, 216)])
  expect world.obey(:undo) is none and world.toolbox.stroke is not none

  _ = world.obey(:cancel)
  use_tool(edit world, :erase, [vec2(100, 200)])
  start_stroke(edit world, tool, [vec2(286, 386), vec2(686, 216)])
  expect world.obey(:undo) is none and world.toolbox.stroke is none
  undone = world.jukebox
  _ = world.obey(:move_to(mouse, vec2(700, 100)))
  expect world.obey(:release(mouse)) is none and world.jukebox == undone
}

test "Undo says what it couldn't put back, and is used up" {
  var world = with_the_long_rail()
  record = record_at(700, 150)
  world.jukebox.request(record, :rose, :viewer)
  while world.jukebox.records.place_of(record) is not :hand(_) { world.step() }
  _ = erase_a_holder(edit world, errand => errand.is_mine())
  shortfall = each(Shortfall.rail, :arm, :disc)
  match shortfall {
    :rail => {
      slash_the_long_rail(edit world)
      use_tool(edit world, :rail, [vec2(675, 100), vec2(675, 300)])
    }
    :arm => {
      for _ in 0..7 { use_tool(edit world, :arm, [vec2(100, 200)]) }
    }
    else => _ = plays_until_home(edit world, [record])
  }

  expect world.obey(:undo) == :fell_short(shortfall) and not Report(world).can_undo
  expect_a_disc_for_each_record_that_is_out(world)
}

// ## What has happened since the erasure

test "a disc that has been fetched, played and brought home since the erasure stays in its slot" {
  var world = open_world(:arches)
  held = world.jukebox.records.away.filter((_, place) => place is :hand(_)).keys()
  use_tool(edit world, :erase, [vec2(649, 412)])
  [record] = held.filter(disc => not world.jukebox.records.away.has(disc))
    else panic("that arm holds a disc")
  expect titles.song(record) == "Sugar River"
  expect world.jukebox.requests.waiting.get(record)?.asker == :crowd

  deadline = world.jukebox.tick + ticks_in(3m)
  expect plays_until_home(edit world, [record])[record].size == 1 and world.jukebox.tick < deadline
  while world.jukebox.tick < deadline { world.step() }

  expect world.obey(:undo)?.text() == "Not every disc can come back, as things have moved on since."
  expect crew_sizes(world.jukebox) == [13, 9, 6]
  expect world.jukebox.records.place_of(record) == :slot
}

test "Undo gives back what a slash pushed out of a full list, unless I've pressed Take back" (
  takes_back: Bool,
) {
  var world = with_the_long_rail()
  use_tool(edit world, :brush, [vec2(700, 150)])
  run_world(edit world, 2s)
  expect Report(world).mine == 8
  expect world.jukebox.records.away.count((_, place) => place is :hand(_)) == 3

  for y in 400..=700 by 15 {
    use_tool(edit world, :brush, [vec2(0, F32(y)), vec2(1350, F32(y))])
  }

  expect Report(world).mine == 2008
  slash_the_long_rail(edit world)
  expect Report(world).mine == 2005
  if takes_back {
    expect world.obey(:take_back) is none and Report(world).mine == 5
  }

  _ = world.obey(:undo)
  expect crew_sizes(world.jukebox) == [8]
  expect (Report(world).mine, world.jukebox.requests.waiting.size)
    == if takes_back { (5, 0) } else { (2008, 2000) }
}

// ## On the page

test "Undo is only enabled between an erasure that took something and an Undo or a new wall"
    with test_tabs {
  set_time_limit(240s)
  tab = open_page()
  tab.press("p")
  expect not can_undo(tab)
  counters = tab.texts(css(".counters span"))
  tab.press("ctrl+z")
  expect not can_undo(tab) and tab.count(css(".toast")) == 0
  expect tab.texts(css(".counters span")) == counters

  tab.click("Erase")
  drag_across(tab, vec2(20, 400), vec2(20, 400))
  expect not can_undo(tab)

  // The keys work wherever the focus is.
  for (target, keys) in [(css(".crosshair"), "ctrl+z"), (css("footer input"), "meta+z")] {
    drag_across(tab, vec2(675, 55), vec2(675, 55))
    expect can_undo(tab)
    tab.focus(target)
    tab.press("z")
    expect can_undo(tab)
    tab.press(keys)
    expect not can_undo(tab)
  }

  drag_across(tab, vec2(675, 55), vec2(675, 55))
  expect can_undo(tab)
  tab.click("Start over")
  tab.click("Serpent")
  expect not can_undo(tab)
}

fn those_shown(tab: BrowserTab, things: [(Vec2, Rgb)]) -> List<(Vec2, Rgb)> {
  things.filter(((point, color)) => look_at(tab, point).has_hue_of(color))
}

test "Undo draws the slashed arches again while paused, with their arms and discs" with test_tabs {
  set_time_limit(240s)
  (tab, jukebox) = (open_page(), twin_of_page().jukebox)
  rail = jukebox.rails[0]
  flanks = List.filled_by(rail.arms.size, index => flank_of(Pose(rail, index)))
  var slashed = copy jukebox
  slashed.erase(:rails([0, 1]))
  discs = labels(jukebox, place => slashed.first_in(place) is none)
  shown = those_shown(tab, discs)
  expect shown.size >= 5

  tab.press("p")
  tab.click("Erase")
  drag_across(tab, vec2(675, 20), vec2(675, 300))
  draw(tab)
  expect not shows_most_of(tab, flanks) and those_shown(tab, shown) == []

  tab.click("Look")
  tab.press("ctrl+z")
  draw(tab)
  expect shows_most_of(tab, flanks) and those_shown(tab, discs) == shown
}

test "the Undo button clears the notice about more rail, or says what's in the way" with test_tabs {
  set_time_limit(240s)
  tab = open_page()
  tab.press("p")
  clear_the_wall(tab)
  drag_across(tab, vec2(100, 200), vec2(1250, 200))
  tab.click("Erase")
  drag_across(tab, vec2(675, 150), vec2(675, 250))
  tab.click(css(".deck-rose"))
  drag_across(tab, vec2(300, 200), vec2(400, 200))
  wait(200ms)
  expect tab.is_visible("9 requests need more rail to reach a turntable.")
  tab.press_in("Undo", "enter")
  expect not can_undo(tab) and tab.count(css(".stage > .notice, .toast")) == 0

  // The shortcuts still work, though the button that had the focus is disabled.
  tab.press("4")
  drag_across(tab, vec2(675, 150), vec2(675, 250))
  tab.click("Rail")
  drag_across(tab, vec2(675, 100), vec2(675, 300))
  expect can_undo(tab)
  tab.click("Undo")
  expect not can_undo(tab)
  expect tab.is_visible("A rail can't come back, as a newer one is in its way.")
}
