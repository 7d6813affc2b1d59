// Helpers for tests that work on a Jukebox. Points are in the wall's units.
import shading { vec2 }
import ../../rules/crowd { Crowd }
import ../../rules/jukebox { Jukebox, ticks_per_second }
import ../../rules/wall { Record }

pub fn record_at(x: F32, y: F32) -> Record { Record.under(vec2(x, y)) else panic("that's a niche") }

// ## Passing time

pub fn ticks_in(time: Duration) -> Int { time.ms() * ticks_per_second / 1000 }

pub fn run_jukebox(edit jukebox: Jukebox, time: Duration) {
  for _ in 0..ticks_in(time) { jukebox.step() }
}

pub fn step_with_crowd(edit jukebox: Jukebox, edit crowd: Crowd) {
  crowd.step(edit jukebox)
  jukebox.step()
}

pub fn run_with_crowd(edit jukebox: Jukebox, edit crowd: Crowd, time: Duration) {
  for _ in 0..ticks_in(time) { step_with_crowd(edit jukebox, edit crowd) }
}

// ## Rails and arms

// The numbers of each rail's arms, in their order along it.
pub fn crews(jukebox: Jukebox) -> List<List<Int>> {
  jukebox.rails.map(rail => rail.arms.map(arm => arm.id))
}

pub fn crew_sizes(jukebox: Jukebox) -> List<Int> { jukebox.rails.map(rail => rail.arms.size) }

// Fills a bare wall with a grid, whose lines break into 53 rails where they meet.
pub fn pack_with_rails(edit jukebox: Jukebox) {
  for x in 110..1300 by 220 { _ = jukebox.lay_rails([vec2(F32(x), 0), vec2(F32(x), 720)]) }
  for y in 40..700 by 60 { _ = jukebox.lay_rails([vec2(0, F32(y)), vec2(1350, F32(y))]) }
  expect jukebox.rails.size == 53
}
