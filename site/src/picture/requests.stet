// Requests, as spines that light up in the color of the turntable that they're for.
import shading { Rgb, Vec2, saturate, sin, vec2 }
import ../rules/jukebox { Jukebox }
import ./palette { ink }
import ./shapes { Sketch }

const half_spine = vec2(0, 2.8)
const ripple_ticks = 30
const mark_radius = 11

pub fn draw(edit sketch: Sketch, jukebox: Jukebox) {
  for record, request in jukebox.requests.waiting {
    (at, color) = (record.slot_center(), palette.of_deck(request.deck))
    age = F32(jukebox.tick - request.since)
    if request.is_in_reach {
      draw_lit_spine(edit sketch, at, color, 0.8 + sin(age * 0.07) * 0.2)
    } else {
      sketch.dot(:ring, at, 3.6, color, opacity: 0.75 + sin(age * 0.12) * 0.25)
    }

    if age < ripple_ticks {
      sketch.dot(:ring, at, 4 + age * 0.5, color, opacity: saturate(1 - age / ripple_ticks))
    }
  }

  // A record that's been sent for shines brighter, and one that's out leaves a gap.
  for record, errand in jukebox.errands {
    at = record.slot_center()
    if jukebox.records.place_of(record) == :slot {
      draw_lit_spine(edit sketch, at, palette.of_deck(errand.deck), 1.6)
    } else {
      sketch.line(:flat, at - half_spine, at + half_spine, 1.1, ink)
    }
  }
}

// Marks those of mine that are still in their slots, whether or not they've been sent for.
pub fn draw_marks(edit sketch: Sketch, jukebox: Jukebox) {
  for record, request in jukebox.requests.waiting {
    if request.asker == :viewer { sketch.mark(record.slot_center(), mark_radius) }
  }

  for record, errand in jukebox.errands {
    if errand.is_mine() and jukebox.records.place_of(record) == :slot {
      sketch.mark(record.slot_center(), mark_radius)
    }
  }
}

fn draw_lit_spine(edit sketch: Sketch, at: Vec2, color: Rgb, brightness: F32) {
  sketch.dot(:soft, at, 11, ink)
  sketch.dot(:light, at, 11, color, opacity: brightness * 0.55)
  sketch.line(:flat, at - half_spine, at + half_spine, 1.4, color * (brightness * 2.4))
}
