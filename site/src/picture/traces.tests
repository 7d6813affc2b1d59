import shading { vec2 }
import ../rules/wall

// How many different arms have tinted the spines in a stretch of wall along the outer arch.
fn territories_near(traces: Traces, x: F32) -> Int {
  var counts = Map<u32, Int>()
  for column in -60..60 {
    for shelf in 0..12 {
      record = Record.under(vec2(x + F32(column) * 2, 20 + F32(shelf) * 9)) else continue
      tint = traces.tints[record.cell()]
      if tint != 0 { counts.get_or_insert(tint & 255, 0) += 1 }
    }
  }

  counts.count((_, count) => count > 40)
}

test "territories close in on a busy patch, and their traces outlast the work and then fade" {
  var jukebox = Jukebox(:arches), traces = Traces()
  expect territories_near(traces, 500) == 0
  width_before = jukebox.rails[0].home_of(5) - jukebox.rails[0].home_of(4)
  for k in 0..20 {
    jukebox.request(Record.under(vec2(440 + F32(k) * 8, 30)) else continue, :rose, :viewer)
  }

  while jukebox.tally.played < 20 or jukebox.errands.size > 0 {
    jukebox.step()
    traces.step(jukebox)
  }

  expect jukebox.rails[0].home_of(5) - jukebox.rails[0].home_of(4) < width_before * 4 / 5
  expect territories_near(traces, 500) >= 3 and traces.threads.size >= 40

  (newest, now) = (traces.tints.max() else 0, F32(jukebox.tick / ticks_per_second))
  expect tint_color(newest, now + 60).a > 0.8 and tint_color(newest, now + 240).a == 0
}
