// What the arms leave behind them. A working arm tints the spines that it passes with its color, so
// its territory shows as a patch, which its neighbors paint over as they move in. Each disc that it
// moves also leaves a thread, from where it was taken to where it was put.
import shading { Quad, Rgb, Rgba, Vec2, abs, exp, random, saturate, smoothstep, sqrt, white }
import ../rules/jukebox { Jukebox, ticks_per_second }
import ../rules/rail { Event, Rail }
import ../rules/routes
import ../rules/stops
import ../rules/wall { Record }
import ./palette

const lasting_seconds = 240
const most_threads = 1500
const tints_per_tick = 3

// `bow` is how far the middle of a thread bends to one side, and `age` is in seconds.
pub data Thread { from: Vec2, to: Vec2, bow: F32, color: Rgb, age: F32 = 0 }

// There's a tint for each cell of the wall. They're all sent to the GPU for every frame, so each is
// one word. Its low byte is a hue, and the rest is the second at which it will have faded.
pub type Traces {
  pub readonly tints: List<u32>,
  pub readonly threads: List<Thread> = [],
  draws: Int = 0,
}

pub fn Traces.new() -> Traces {
  Traces { tints: List.filled(wall.columns * wall.shelves, u32(0)) }
}

pub fn Traces.step(edit self, jukebox: Jukebox) {
  for rail in jukebox.rails {
    for index, arm in rail.arms {
      if arm.job is not none { @tint_beside(rail, index, jukebox.tick / ticks_per_second) }
    }
  }

  for event in jukebox.events {
    if event.deed is not :picked_up(_) { @add_thread(event) }
  }

  for edit thread in @threads { thread.age += 1 / F32(ticks_per_second) }
  while @threads.first() is some(oldest)
      and (oldest.age > lasting_seconds or @threads.size > most_threads) {
    @threads.remove(0)
  }
}

// From -1 to 1. This hash is much cheaper in a browser than a generator with 64-bit state.
fn Traces.scatter(edit self) -> F32 {
  @draws += 1
  random(@draws) * 2 - 1
}

fn Traces.tint_beside(edit self, rail: Rail, index: Int, second: Int) {
  (base, heading) = (rail.carriage_point(index), rail.track.heading_at(rail.lineup.notch_of(index)))
  hue = (palette.hue_of_arm(rail.arms[index].id) * 256).to_int_clamped(0, 255)
  for _ in 0..tints_per_tick {
    across = (@scatter() * 0.64 + @scatter() * 0.28) * routes.reach
    record = Record.under(base + heading.perpendicular() * across + heading * (@scatter() * 24))
    @tints[(record else continue).cell()] = u32.wrap((second + lasting_seconds) * 256 + hue)
  }
}

// Each bends by a different amount, so the many trips between two ledges make a skein.
fn Traces.add_thread(edit self, event: Event) {
  from = stops.resting_point(event.leg.record, event.leg.from.place)
  length = (event.at - from).length()
  if length < 1 { return }
  bow = @scatter() * min(length * 0.22, 50)
  @threads.push(Thread { from, to: event.at, bow, color: palette.of_arm(event.arm) })
}

// ## The shaders

// A tint's color, with how much of it is left as its alpha.
pub fn tint_color(tint: u32, seconds: F32) -> Rgba {
  palette.of_hue(F32(tint & 255) / 256)
    .with_alpha(smoothstep(0, lasting_seconds, F32(tint >> 8) - seconds))
}

pub fn Thread.quad(self, pixel: F32) -> Quad {
  side = (@to - @from).normalize_or_zero().perpendicular()
  Quad {
    center: (@from + @to + side * @bow) / 2,
    across: (@to - @from) / 2,
    down: side * (abs(@bow) / 2 + 1 + pixel),
  }
}

pub fn Thread.color_at(self, point: Vec2, pixel: F32) -> Rgba {
  (forward, length) = ((@to - @from).normalize_or_zero(), (@to - @from).length())
  along = (point - @from).dot(forward) / length
  (height, slope) = (4 * @bow * along * (1 - along), 4 * @bow * (1 - 2 * along) / length)
  distance = abs((point - @from).dot(forward.perpendicular()) - height) / sqrt(1 + slope * slope)
  strength = 0.42 * saturate(1 - @age / lasting_seconds).powi(3) + 0.55 * exp(-@age / 2)
  @color.mix(white, 0.06).with_alpha(saturate((0.35 - distance) / pixel + 0.5) * strength)
}
