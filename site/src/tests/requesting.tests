// Brushing requests, taking them back, and switching the crowd.
import shading { vec2 }
import test_tabs { css, wait }
import ../report { Report }
import ../rules/wall { Deck, Record }
import ../tools { brush_radius }
import ./helpers/jukeboxes { record_at, ticks_in }
import ./helpers/pages { clear_the_wall, counter, drag_across, open_page, open_paused }
import ./helpers/worlds {
  erase_a_holder, marks_in, open_idle_world, open_world, run_world, slash_the_outer_arches,
  use_tool, with_the_long_rail,
}

// ## The brush

test "the brush requests records along its stroke, for one turntable or for all" {
  var world = open_idle_world(:bare)
  _ = world.obey(:choose_deck(:amber))
  use_tool(edit world, :brush, [vec2(300, 300), vec2(745, 300)])
  expect 38 <= world.jukebox.requests.waiting.size <= 40
  for record, request in world.jukebox.requests.waiting {
    expect request.deck == :amber and (record.slot_center().y - 300).abs() < brush_radius + 5
  }

  _ = world.obey(:choose_deck(none))
  use_tool(edit world, :brush, [vec2(900, 400)])
  waiting = world.jukebox.requests.waiting
  expect Deck.all.all(deck => waiting.any((_, request) => request.deck == deck))
}

// The turntable that each of a stroke's requests is for, and whether the request is in reach.
fn deals_along(y: F32, deck: Deck?) -> Set<(Deck, Bool)> {
  var world = with_the_long_rail()
  _ = world.obey(:choose_deck(deck))
  use_tool(edit world, :brush, [vec2(100, y), vec2(1250, y)])
  Set.of(world.jukebox.requests.waiting.map((_, request) => (request.deck, request.is_in_reach)))
}

test "the brush deals among the turntables in reach, if there are any, unless one is chosen" {
  expect deals_along(200, none) == Set.of([(Deck.rose, true), (:violet, true)])
  expect deals_along(200, :mint) == Set.of([(Deck.mint, false)])
  expect deals_along(400, none) == Set.of(Deck.all.map(deck => (deck, false)))
}

test "a viewer who has requested nothing is never asked for more rail" {
  var world = open_world(:arches)
  slash_the_outer_arches(edit world)
  for _ in 0..ticks_in(20s) {
    expect Report(world).out_of_reach == 0
    world.step()
  }
}

test "a title strip chooses Request for its turntable, and a second press lets go" with test_tabs {
  set_time_limit(180s)
  (tab, strip) = (open_paused(1000, 680), css(".deck-mint"))
  tab.press("c")
  clear_the_wall(tab)
  drag_across(tab, vec2(100, 200), vec2(1250, 200))
  expect tab.attribute("Rail", "aria-pressed") == "true"

  tab.click(strip)
  expect tab.attribute("Request", "aria-pressed") == "true"
  expect tab.attribute(strip, "aria-pressed") == "true"
  drag_across(tab, vec2(300, 200), vec2(400, 200))
  wait(200ms)
  expect tab.texts(css(".stage > .notice")) == ["9 requests need more rail to reach a turntable."]

  tab.click("Take back")
  tab.click(strip)
  drag_across(tab, vec2(300, 200), vec2(400, 200))
  wait(200ms)
  expect tab.attribute(strip, "aria-pressed") == "false"
  expect counter(tab, "mine") == 9 and tab.count(css(".stage > .notice")) == 0
}

// ## Take back

test "Take back withdraws what hasn't been sent for, and the rest stay mine and are played" {
  var world = open_world(:arches)
  first_three = List.filled_by(3, k => record_at(300 + F32(k) * 300, 120))
  for record in first_three { world.jukebox.request(record, :mint, :viewer) }
  while not first_three.any(record => world.jukebox.records.place_of(record) is :hand(_)) {
    world.step()
  }

  // The world is paused from here on.
  for k in 0..20 {
    world.jukebox.request(record_at(500 + F32(k) * 2, 200), :rose, :viewer)
  }

  for k in 0..2 {
    world.jukebox.request(record_at(10 + F32(k) * 2, 710), :rose, :viewer)
  }

  crowds = world.jukebox.requests.waiting.filter((_, request) => request.asker == :crowd)
  expect Report(world) is Report { mine: 25, out_of_reach: 2, can_take_back: true, .. }

  _ = world.obey(:take_back)
  expect Report(world) is Report { mine: 3, out_of_reach: 0, can_take_back: false, .. }
  expect crowds.size > 0 and world.jukebox.requests.waiting.into_list() == crowds.into_list()

  dropped = erase_a_holder(edit world, errand => errand.is_mine()) else panic("one is in a hand")
  expect world.jukebox.records.place_of(dropped) == :slot
  expect marks_in(world).has(dropped.slot_center())
  expect Report(world) is Report { mine: 3, can_take_back: true, .. }

  var heard = Set<Record>()
  for _ in 0..ticks_in(90s) {
    world.step()
    if world.jukebox.first_in(:turntable(:mint, :platter)) is some(record) { heard.add(record) }
  }

  expect first_three.all(record => heard.has(record)) and Report(world).mine == 0
}

test "Take back works by the keys while paused, and the shortcuts still work once it's disabled"
    with test_tabs {
  set_time_limit(180s)
  tab = open_page()
  tab.press("p")
  expect tab.is_disabled("Take back")
  clear_the_wall(tab)
  tab.click("Request")
  drag_across(tab, vec2(550, 440), vec2(750, 440))
  wait(200ms)
  expect counter(tab, "mine") == 18 and tab.count(css(".stage > .notice")) == 1

  tab.focus("Look")
  tab.press("tab")
  tab.press("enter")
  wait(200ms)
  expect counter(tab, "mine") == 0 and tab.count(css(".stage > .notice")) == 0
  expect tab.is_disabled("Take back")

  tab.press("p")
  expect tab.attribute("Pause", "aria-pressed") == "false"
}

// ## Switching the crowd

test "with the crowd off, what it sent for is played, but what's sent back is forgotten" {
  var world = open_world(:arches)
  _ = world.obey(:switch_crowd(false))
  expect world.jukebox.requests.waiting.size == 0
  expected = world.jukebox.tally.played + Report(world).wanted - 1
  dropped =
    erase_a_holder(edit world, errand => not errand.is_played) else panic("they're all busy")
  for _ in 0..ticks_in(180s) {
    expect world.jukebox.records.place_of(dropped) == :slot
    world.step()
  }

  expect Report(world).wanted == 0 and world.jukebox.tally.played == expected
  expect world.jukebox.errands.size == 0 and world.jukebox.records.away.size == 0

  _ = world.obey(:start_over(:serpent))
  run_world(edit world, 20s)
  expect Report(world).wanted == 0 and world.jukebox.tally.played == 0

  _ = world.obey(:switch_crowd(true))
  run_world(edit world, 10s)
  expect world.jukebox.records.away.size > 0
}

test "the crowd is switched by its key or its switch, even while paused, and stays off on a new wall"
    with test_tabs {
  set_time_limit(180s)
  tab = open_page()
  tab.press("p")
  wanted = counter(tab, "wanted")
  expect tab.is_checked("Crowd")
  tab.press("c")
  wait(200ms)
  expect not tab.is_checked("Crowd") and 0 < counter(tab, "wanted") < wanted

  tab.click("Start over")
  tab.click("Serpent")
  tab.press("p")
  wait(2s)
  expect not tab.is_checked("Crowd") and counter(tab, "wanted") + counter(tab, "played") == 0

  tab.press_in("Crowd", "space")
  wait(2s)
  expect tab.is_checked("Crowd") and counter(tab, "wanted") > 0
  tab.press("c")
  expect not tab.is_checked("Crowd")
}
