// A stroke belongs to the tool, the wall and the finger, mouse or crosshair that began it.
import shading { vec2 }
import test_tabs { BrowserTab, css, wait }
import ../stroke { Source }
import ../tools { Tool }
import ../world { Command, World }
import ./helpers/pages {
  clear_the_wall, counter, drag_across, has_rail_at, open_page, open_paused, pixel_of, point_to,
  steer, tab_to_the_wall,
}
import ./helpers/worlds {
  mouse, open_idle_world, open_world, pixel_over, start_stroke, start_stroke_on_screen,
}

// ## The tool and the wall that it began with

test "hovering does nothing, and nor does a stroke that's canceled" (tool: Tool) {
  var world = open_idle_world(:bare)
  _ = world.obey(:choose_tool(tool))
  _ = world.obey(:move_to(mouse, pixel_over(world, vec2(300, 300))))
  start_stroke(edit world, tool, [vec2(500, 300)])
  _ = world.obey(:cancel)
  _ = world.obey(:move_to(mouse, pixel_over(world, vec2(900, 300))))
  expect world.obey(:release(mouse)) is none
  expect world.jukebox.requests.waiting.size == 0 and world.jukebox.rails.is_empty()
}

test "choosing Erase in the middle of a brush stroke erases nothing" {
  var world = open_world(:arches)
  start_stroke(edit world, :brush, [vec2(675, 20), vec2(675, 486)])
  _ = world.obey(:choose_tool(:erase))
  _ = world.obey(:release(mouse))
  expect world.jukebox.rails.size == 3
}

type Input = press_and_drag(u8, u8) | release | choose(Tool) | start_over
type Inputs = List<Input> where it.size <= 8

fn count_rails_and_arms(world: World) -> (Int, Int) {
  (world.jukebox.rails.size, world.jukebox.rails.sum(rail => rail.arms.size))
}

test "only a stroke that began with the right tool, on this wall, changes its rails or arms" (
  inputs: Inputs,
) {
  set_time_limit(120s)
  var world = open_idle_world(:arches), began_with: Tool? = none
  for input in inputs {
    match input {
      :press_and_drag(x, y) => {
        began_with = world.toolbox.tool
        start_stroke_on_screen(edit world, world.toolbox.tool, [
          vec2(F32(x) * 5, F32(y) * 3),
          vec2(689, 230),
        ])
      }
      :choose(tool) => _ = world.obey(:choose_tool(tool))
      :start_over => {
        began_with = none
        _ = world.obey(:start_over(:bare))
      }
      :release => {
        (tool, (rails, arms)) = (began_with.take(), count_rails_and_arms(world))
        _ = world.obey(:release(mouse))
        (rails_after, arms_after) = count_rails_and_arms(world)
        if rails_after > rails { expect tool == :rail }
        if rails_after == rails and arms_after > arms { expect tool == :arm }
        if arms_after < arms { expect tool == :erase }
      }
    }
  }
}

// ## Whose stroke it is

type Maker = Int where 0 <= it < 3
type Stray = moves(u8, u8) | lifts | leaves
type Strays = List<(Stray, Bool)> where it.size <= 4

test "with any tool, a stroke does the same whatever the pointers that aren't pressed do" (
  tool: Tool,
  maker: Maker,
  strays: Strays,
) {
  set_time_limit(120s)
  sources = [Source.crosshair, mouse, :pointer(2)]
  var calm = open_idle_world(:arches)
  for command in [Command.choose_tool(tool), :press(sources[maker], vec2(400, 340))] {
    _ = calm.obey(command)
  }

  var jostled = copy calm
  for command in [
    Command.move_to(sources[maker], vec2(689, 340)),
    :move_to(sources[maker], vec2(689, 430)),
    :release(sources[maker]),
  ] {
    for (stray, is_next) in strays {
      other = sources[(maker + 1 + Int(is_next)) % 3]
      _ = jostled.obey(match stray {
        :moves(x, y) => :move_to(other, vec2(F32(x) * 5, F32(y) * 3))
        :lifts => :release(other)
        :leaves => :leave(other)
      })
    }

    expect jostled.obey(command) == calm.obey(command)
    expect jostled.toolbox == calm.toolbox and jostled.jukebox == calm.jukebox
  }
}

test "the mouse takes over from the keys without losing a stroke" with test_tabs {
  set_time_limit(180s)
  tab = open_page()
  clear_the_wall(tab)
  tab.press("1")
  tab_to_the_wall(tab)
  drag_across(tab, vec2(550, 440), vec2(750, 440))
  wait(200ms)
  expect tab.is_visible("18 wanted")
}

// Each stroke is 140 pixels long. On the way, whatever else there is to point with wanders about.
test "a stroke by the keys, a finger or the mouse isn't steered or dropped by the others"
    with test_tabs {
  set_time_limit(240s)
  tab = open_paused(1000, 680)
  clear_the_wall(tab)
  tab.press("1")
  (canvas, maker) = (css("canvas"), each("keys", "finger", "mouse"))
  tab.point_at(canvas, 500, 200)
  match maker {
    "keys" => tab.press_in(css(".crosshair"), "enter")
    "finger" => tab.finger_down(canvas, 500, 300)
    else => tab.pointer_down()
  }

  if maker != "mouse" {
    tab.point_at(canvas, 100, 100)
    tab.hover(css("h1"))
  }

  if maker != "keys" {
    tab.press_in(css(".crosshair"), "shift+up")
    tab.press("tab")
  }

  match maker {
    "keys" => steer(tab, "right", 14)
    "finger" => tab.finger_move(canvas, 640, 300)
    else => tab.point_at(canvas, 640, 200)
  }

  wait(200ms)
  expect counter(tab, "mine") == 17
}

// The crosshair goes from the middle of the wall to just across the inner arch.
fn drag_down_by_keys(tool: Tool, nudges_mouse: Bool) -> BrowserTab {
  tab = open_paused(1000, 680)
  point_to(tab, vec2(675, 20))
  tab_to_the_wall(tab)
  tab.press("{Int(tool) + 1}")
  tab.press("enter")
  steer(tab, "down", 5)
  if nudges_mouse { point_to(tab, vec2(677, 20)) }
  tab.press("enter")
  wait(200ms)
  tab
}

test "a nudge of the mouse doesn't carry a slash by the keys across the other arches"
    with test_tabs {
  set_time_limit(180s)
  tab = drag_down_by_keys(:erase, true)
  expect [F32(410), 230, 55].map(y => has_rail_at(tab, pixel_of(tab, vec2(675, y))))
    == [false, true, true]
}

test "a nudge of the mouse doesn't change what the keys request or draw" with test_tabs {
  set_time_limit(180s)
  tool = each(Tool.brush, :rail)
  [calm, nudged] = [false, true].map(nudges_mouse => {
    tab = drag_down_by_keys(tool, nudges_mouse)
    seen = tab.texts(css(".counters span, .toast"))
    tab.close()
    seen
  }) else panic("there are two")

  expect nudged == calm
}
