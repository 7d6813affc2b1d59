// The jukebox and everything around it. It's all kept on the CPU, so it outlasts a lost GPU.
import shading { Vec2 }
import extra/gestures { Motion }
import ./camera { Camera }
import ./picture/discs { Discs }
import ./picture/traces { Traces }
import ./rules/crowd { Crowd }
import ./rules/jukebox { Jukebox, ticks_per_second }
import ./rules/layouts { Layout }
import ./rules/wall { Deck }
import ./tools { Refusal, Tool, Toolbox }

// The world has been running for this long when it's first seen, so that it's already busy.
const head_start = 40 * ticks_per_second

// Points are in CSS pixels from the canvas's top left corner.
pub type Command =
  | press(Vec2)
  | move_to(Vec2)
  | release
  | cancel
  | look(Motion)
  | choose_tool(Tool)
  | choose_deck(Deck?)
  | start_over(Layout)

pub data World {
  jukebox: Jukebox,
  crowd: Crowd = Crowd(3),
  discs: Discs = Discs(),
  traces: Traces = Traces(),
  toolbox: Toolbox = Toolbox {},
  camera: Camera = Camera {},
}

pub fn World.new(layout: Layout) -> World {
  var world = World { jukebox: Jukebox(layout) }
  for _ in 0..head_start { world.step() }
  world
}

pub fn World.step(edit self) {
  @crowd.step(edit @jukebox)
  @jukebox.step()
  @discs.step(@jukebox)
  @traces.step(@jukebox)
}

pub fn World.obey(edit self, command: Command) -> Refusal? {
  match command {
    :press(pixel) => @toolbox.press(@camera.point_under(pixel))
    :move_to(pixel) => @toolbox.move_to(@camera.point_under(pixel), edit @jukebox)
    :release => return @toolbox.release(edit @jukebox)
    :cancel => @toolbox.cancel()
    :look(motion) => @camera.follow(motion)
    :choose_tool(tool) => @toolbox.tool = tool
    :choose_deck(deck) => @toolbox.deck = deck
    :start_over(layout) => self = World {
      ..World(layout),
      toolbox: @toolbox,
      camera: Camera { screen: @camera.screen },
    }
  }

  none
}
