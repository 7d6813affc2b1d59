// The jukebox and everything around it. It's all kept on the CPU, so it outlasts a lost GPU.
import ./camera { Camera }
import ./picture/discs { Discs }
import ./picture/traces { Traces }
import ./rules/crowd { Crowd }
import ./rules/jukebox { Jukebox, ticks_per_second }
import ./rules/layouts { Layout }

// The world has been running for this long when it's first seen, so that it's already busy.
const head_start = 40 * ticks_per_second

pub data World {
  jukebox: Jukebox,
  crowd: Crowd = Crowd(3),
  discs: Discs = Discs(),
  traces: Traces = Traces(),
  camera: Camera = Camera {},
}

pub fn World.new(layout: Layout) -> World {
  var world = World { jukebox: Jukebox(layout) }
  for _ in 0..head_start { world.step() }
  world
}

pub fn World.step(edit self) {
  @crowd.step(edit @jukebox)
  @jukebox.step()
  @discs.step(@jukebox)
  @traces.step(@jukebox)
}
