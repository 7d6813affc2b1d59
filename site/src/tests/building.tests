// Drawing rails and adding arms. The shape that a drawn line takes is in rules/laying.tests.
import shading { vec2 }
import test_tabs { css }
import ../picture/palette
import ./helpers/jukeboxes { crew_sizes, crews }
import ./helpers/pages { clear_the_wall, drag_across, draw, open_page, point_to }
import ./helpers/pictures { look_at }
import ./helpers/worlds { open_idle_world, try_tool, use_tool, with_the_long_rail }

test "a rail is drawn, filled with arms and erased again" {
  var world = open_idle_world(:bare)
  expect try_tool(edit world, :arm, [vec2(310, 300)]) == :refused(:no_rail)
  expect try_tool(edit world, :rail, [vec2(310, 300)]) == :refused(:no_room)
  use_tool(edit world, :rail, [vec2(300, 300), vec2(570, 300)])
  expect crew_sizes(world.jukebox) == [2]

  use_tool(edit world, :arm, [vec2(310, 310), vec2(310, 310)])
  expect world.jukebox.rails[0].carriage_point(0) == vec2(310, 300)
  expect try_tool(edit world, :arm, [vec2(430, 300)]) == :refused(:rail_is_full)

  use_tool(edit world, :erase, [vec2(310, 300)])
  expect crews(world.jukebox) == [[1, 2]]
  use_tool(edit world, :erase, [vec2(310, 300)])
  expect crews(world.jukebox) == [[2]]
  use_tool(edit world, :erase, [vec2(310, 300)])
  expect world.jukebox.rails.is_empty()
}

test "Arm acts where its stroke ends, and not where it began" {
  var world = with_the_long_rail()
  (on_the_rail, below) = (vec2(675, 200), vec2(675, 400))
  expect try_tool(edit world, :arm, [on_the_rail, below])?.text()
    == "An arm needs a rail to stand on."
  expect crew_sizes(world.jukebox) == [8]

  use_tool(edit world, :arm, [below, on_the_rail])
  expect crews(world.jukebox) == [[1, 2, 3, 4, 9, 5, 6, 7, 8]]
  expect world.jukebox.rails[0].carriage_point(4) == on_the_rail
}

test "on a bare wall, the viewer draws a rail, adds an arm, brushes requests and erases the rail"
    with test_tabs {
  set_time_limit(240s)
  tab = open_page()
  tab.press("p")
  clear_the_wall(tab)
  point_to(tab, vec2(500, 500))
  tab.pointer_down()
  point_to(tab, vec2(770, 500))
  draw(tab)
  expect look_at(tab, vec2(620, 500)).has_hue_of(shading.white)

  tab.pointer_up()
  tab.click("Arm")
  drag_across(tab, vec2(510, 500), vec2(510, 500))
  drag_across(tab, vec2(630, 500), vec2(630, 500))
  tab.click(css(".deck-rose"))
  drag_across(tab, vec2(550, 440), vec2(750, 440))
  draw(tab)
  expect tab.is_visible("18 requests need more rail to reach a turntable.")
  expect tab.is_visible("That rail has no room for another arm.")
  expect look_at(tab, vec2(620, 500)).has_hue_of(palette.of_arm(1))
  expect look_at(tab, vec2(510, 500)).has_hue_of(palette.of_arm(3))

  tab.press("4")
  drag_across(tab, vec2(660, 470), vec2(660, 530))
  draw(tab)
  expect look_at(tab, vec2(620, 500)).brightest() < 100
}
