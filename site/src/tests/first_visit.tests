// The first visit goes just as README.md shows it.
import shading { vec2 }
import test_tabs { becomes_true, css, wait }
import ../report { Report }
import ./helpers/jukeboxes { ticks_in }
import ./helpers/pages { counter, drag_across, open_page }
import ./helpers/worlds { open_world, run_world, use_tool }

const on_the_way = [
  "Going to Rose. It waits on a ledge for the next arm.",
  "Going to Rose. Relaying wins: ",
  "Going to Rose. Carrying wins: ",
  "It's playing on Rose.",
]

test "the first visit goes the same way wherever the click lands, and however soon the ride is" {
  set_time_limit(120s)
  var world = open_world(:arches, has_crowd: false)
  _ = world.obey(:choose_deck(:rose))
  use_tool(edit world, :brush, [vec2(each(F32(1170), 1200, 1230), each(F32(200), 250, 300))])
  expect Report(world).mine == 8
  run_world(edit world, each(200ms, 1s, 3s, 5s))
  _ = world.obey(:toggle_ride)

  (record, deadline) = (world.followed, world.jukebox.tick + ticks_in(1m))
  for words in on_the_way {
    while not (Report(world).caption?.commentary else "").starts_with(words) {
      world.step()
      expect world.followed == record and world.jukebox.tick < deadline
    }
  }
}

test "the first visit's steps work on the page" with test_tabs {
  set_time_limit(300s)
  tab = open_page()
  tab.click("Crowd")
  tab.click("Start over")
  tab.click("Arches")
  tab.click(css(".deck-rose"))
  drag_across(tab, vec2(1200, 250), vec2(1200, 250))
  wait(1s)
  expect counter(tab, "mine") == 8
  tab.press("r")

  caption = css(".caption span")
  expect becomes_true(20s, () => tab.count(caption) == 1 and tab.has_text(caption, "Relaying wins"))
  tab.press("p")
  wait(2s)
  expect tab.texts(caption) == ["Going to Rose. Relaying wins: 9.8 s, against 45.4 s to carry it."]
  tab.press("p")
  expect becomes_true(40s, () => tab.has_text(caption, "It's playing on Rose."))
  expect tab.has_text(css(".deck-rose"), "Mine")
}
