// Helpers for tests that give a World its commands, as the page does. Points are in the wall's
// units, and a world is paused until a test runs it.
import shading { Vec2, vec2 }
import ../../message { Message }
import ../../picture/machinery
import ../../report { Report }
import ../../rules/jukebox { Errand, Jukebox }
import ../../rules/layouts { Layout }
import ../../rules/wall { Deck, Record }
import ../../stroke { Source }
import ../../tools { Tool }
import ../../world { World }
import ./jukeboxes { crews, ticks_in }

// The wall, with 14 units of the cabinet on each side. On this screen a pixel is one unit.
pub const whole_wall = vec2(1378, 748)

pub fn open_world(layout: Layout, has_crowd: Bool = true) -> World {
  var world = World(layout, has_crowd: has_crowd)
  world.camera.resize(whole_wall)
  world
}

// It has had no head start, so nothing is out and it's quick to make.
pub fn open_idle_world(layout: Layout) -> World {
  var world = World { jukebox: Jukebox(layout) }
  world.camera.resize(whole_wall)
  world
}

pub fn run_world(edit world: World, time: Duration) {
  for _ in 0..ticks_in(time) { world.step() }
}

// Runs until each of these records has got home, and lists the plays that it had on the way.
pub fn plays_until_home(edit world: World, records: [Record]) -> Map<Record, List<Deck>> {
  var plays = Map.of(records, record => (record, List<Deck>())), out = Set.of(records)
  for _ in 0..ticks_in(240s) {
    was = world.jukebox.records
    world.step()
    for record in copy out {
      place = world.jukebox.records.place_of(record)
      if place is :turntable(deck, :played) and was.place_of(record) != place {
        plays[record].push(deck)
      }

      if place == :slot and was.place_of(record) != :slot {
        expect world.jukebox.events.any(event => event.leg.record == record)
        _ = out.swap_remove(record)
      }
    }

    if out.size == 0 { return plays }
  }

  panic("a record never got home")
}

// ## Strokes

pub const mouse = Source.pointer(1)

pub fn pixel_over(world: World, point: Vec2) -> Vec2 {
  (point - world.camera.view().top_left) * world.camera.scale()
}

// Presses the mouse at the first pixel and moves it to each of the rest, without letting go.
pub fn start_stroke_on_screen(edit world: World, tool: Tool, pixels: [Vec2]) {
  _ = world.obey(:choose_tool(tool))
  _ = world.obey(:press(mouse, pixels[0]))
  for pixel in pixels[1..] { _ = world.obey(:move_to(mouse, pixel)) }
}

pub fn start_stroke(edit world: World, tool: Tool, points: [Vec2]) {
  pixels = points.map(point => pixel_over(world, point))
  start_stroke_on_screen(edit world, tool, pixels)
}

// Makes a whole stroke, and returns what the viewer is told.
pub fn try_tool(edit world: World, tool: Tool, points: [Vec2]) -> Message? {
  start_stroke(edit world, tool, points)
  world.obey(:release(mouse))
}

pub fn use_tool(edit world: World, tool: Tool, points: [Vec2]) {
  expect try_tool(edit world, tool, points) is none
}

// ## Scenes that several subjects use

// It passes Rose and Violet, and no other turntable.
pub fn with_the_long_rail() -> World {
  var world = open_world(:bare, has_crowd: false)
  use_tool(edit world, :rail, [vec2(100, 200), vec2(1250, 200)])
  expect crews(world.jukebox) == [[1, 2, 3, 4, 5, 6, 7, 8]]
  world
}

pub fn slash_the_long_rail(edit world: World) {
  use_tool(edit world, :erase, [vec2(675, 150), vec2(675, 250)])
  expect world.jukebox.rails.is_empty()
}

pub fn slash_the_outer_arches(edit world: World) {
  use_tool(edit world, :erase, [vec2(675, 20), vec2(675, 300)])
  expect world.jukebox.rails.size == 1
}

// Presses Erase on the carriage of an arm that holds a wanted disc, and returns that disc.
pub fn erase_a_holder(edit world: World, is_wanted: fn(Errand) -> Bool) -> Record? {
  for rail in copy world.jukebox.rails {
    for index, arm in rail.arms {
      record = arm.held() else continue
      if not is_wanted(world.jukebox.errands[record]) { continue }
      use_tool(edit world, :erase, [rail.carriage_point(index)])
      return record
    }
  }

  none
}

// ## What is drawn

pub fn expect_a_disc_for_each_record_that_is_out(world: World) {
  expect Set.of(world.discs.out.keys()) == Set.of(world.jukebox.records.away.keys())
}

pub fn marks_in(world: World) -> List<Vec2> {
  machinery.sketch_of(world).shapes
    .filter(shape => shape.style == :diamond)
    .map(shape => shape.from)
}

// There's a mark on each record that the viewer has asked for and not yet heard, and on nothing
// else.
pub fn expect_marks_on_mine(world: World) {
  (jukebox, marks) = (world.jukebox, marks_in(world))
  waiting = jukebox.requests.waiting.filter((_, request) => request.asker == :viewer)
  sent_for = jukebox.errands.filter((_, errand) => errand.asker == :viewer and not errand.is_played)
  expect marks.size == waiting.size + sent_for.size and Report(world).mine == marks.size
  for record in waiting.keys() + sent_for.keys() {
    expect marks.has(world.discs.out.get(record)?.at else record.slot_center())
  }
}
