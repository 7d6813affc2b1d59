// The jukebox and everything around it. It's all kept on the CPU, so it outlasts a lost GPU.
import ./camera { Camera }
import ./rules/jukebox { Jukebox }
import ./rules/layouts { Layout }

pub data World { jukebox: Jukebox, camera: Camera = Camera {} }

pub fn World.new(layout: Layout) -> World { World { jukebox: Jukebox(layout) } }

pub fn World.step(edit self) { @jukebox.step() }
