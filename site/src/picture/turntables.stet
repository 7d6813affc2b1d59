// A turntable in its niche, with a rack on the left for what's waiting and one on the right for
// what has been played.
import math { tau }
import shading { Rgb, Vec2, direction, fract, mix, noise, smoothstep, vec2 }
import ../rules/collection { Part }
import ../rules/jukebox { Jukebox, ticks_per_second }
import ../rules/stops
import ../rules/wall { Deck }
import ./discs { platter_radius }
import ./palette { brass, ink, ivory, steel }
import ./shapes { Sketch }

const meter_bars = 56

pub fn draw_body(edit sketch: Sketch, jukebox: Jukebox, deck: Deck) {
  (center, color) = (deck.center(), palette.of_deck(deck))
  (half_size, seconds) = (wall.niche_size / 2 - 6, seconds_played(jukebox, deck))
  lamp = color * mix(0.45, 1.5, smoothstep(0, 0.4, seconds))
  sketch.line(:box, center - half_size, center + half_size, 8.5, ink)
  sketch.line(:box, center - half_size, center + half_size, 6.8, lamp)
  sketch.line(:box, center - half_size, center + half_size, 5, ink * 2 + color * 0.014)

  for part in [Part.waiting, :played] {
    rack = stops.turntable_point(deck, part)
    sketch.line(:flat, rack - vec2(0, 26), rack + vec2(0, 26), 13.6, brass * 0.5)
    sketch.line(:flat, rack - vec2(0, 26), rack + vec2(0, 26), 12.8, ink)
  }

  platter = stops.turntable_point(deck, :platter)
  if seconds > 0 { draw_music(edit sketch, platter, color, seconds) }
  sketch.dot(:flat, platter, platter_radius + 1.5, steel)
  sketch.dot(:flat, platter, platter_radius, steel * 0.07)
  for radius in [F32(10), 20, 30] { sketch.dot(:ring, platter, radius, steel * 0.22) }
  sketch.dot(:metal, platter, 2, ivory)
}

fn seconds_played(jukebox: Jukebox, deck: Deck) -> F32 {
  record = jukebox.first_in(:turntable(deck, :platter)) else return 0
  F32(jukebox.tick - jukebox.errands[record].since) / ticks_per_second
}

// A level meter dances round the platter, and rings of sound spread over the wall.
fn draw_music(edit sketch: Sketch, platter: Vec2, color: Rgb, seconds: F32) {
  for bar in 0..meter_bars {
    outward = direction(F32(bar) * tau / meter_bars)
    level = noise(vec2(F32(bar) * 0.7, seconds * 7)) * smoothstep(0.2, 0.6, seconds)
    foot = platter + outward * (platter_radius + 1)
    sketch.line(:flat, foot, foot + outward * (level * 8), 0.9, color * 1.1)
  }

  spread = fract(seconds / 1.5)
  sketch.dot(
    :ring,
    platter,
    platter_radius + spread * 90,
    color,
    opacity: (1 - spread).powi(3) * 0.8,
  )
}

pub fn draw_tonearm(edit sketch: Sketch, jukebox: Jukebox, deck: Deck) {
  seconds = seconds_played(jukebox, deck)
  pivot = deck.center() + vec2(35, -31)
  angle = 1.5 + smoothstep(0.1, 0.6, seconds) * 0.27 + seconds * 0.02
  bend = pivot + direction(angle) * 36
  needle = bend + direction(angle + 0.6) * 11
  sketch.line(:metal, pivot - direction(angle) * 8, bend, 1.6, ivory)
  sketch.line(:metal, bend, needle, 2.4, ivory)
  sketch.dot(:metal, pivot, 5, brass)
}
