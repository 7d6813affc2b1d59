// Helpers for tests that look at the page's pixels. Points are in the wall's units.
import shading { Rgb, Vec2, rgb, vec2 }
import test_tabs { BrowserTab, css }
import ../../picture/arms { Pose }
import ../../picture/palette
import ../../rules/collection { Place }
import ../../rules/jukebox { Jukebox }
import ../../world { World }
import ./pages { pixel_of, ticks_per_draw }
import ./worlds { open_world }

pub data Seen { r: Int, g: Int, b: Int }

pub fn Seen.brightest(self) -> Int { max(@r, max(@g, @b)) }

// Whether this is bright, and has about the same balance of red, green and blue.
pub fn Seen.has_hue_of(self, color: Rgb, brighter_than: Int = 130) -> Bool {
  (seen, wanted) = (rgb(F32(@r), F32(@g), F32(@b)), color.to_srgb())
  error = seen / F32(@brightest()) - wanted / max(wanted.r, max(wanted.g, wanted.b))
  @brightest() > brighter_than and [error.r, error.g, error.b].all(part => part.abs() < 0.25)
}

pub fn look_at(tab: BrowserTab, point: Vec2) -> Seen {
  (left, top) = pixel_of(tab, point)
  color = tab.color_at(css("canvas"), left, top)
  Seen { r: color.r, g: color.g, b: color.b }
}

// Moving things can hide one another, so this asks for most of each kind.
pub fn shows_most_of(tab: BrowserTab, things: [(Vec2, Rgb)], brighter_than: Int = 130) -> Bool {
  sample = things[..min(things.size, 8)]
  shown = sample.count(
    ((point, color)) => look_at(tab, point).has_hue_of(color, brighter_than: brighter_than)
  )
  sample.size >= 2 and shown * 2 > sample.size
}

// ## Where to look

// The world as `open_page` leaves it. That always starts the same way, so a twin that's run beside
// it says where to look.
pub fn twin_of_page() -> World {
  var twin = open_world(:arches)
  for _ in 0..ticks_per_draw { twin.step() }
  twin
}

// The lit side of a carriage. Its middle won't do, since the rail there can be the same color.
pub fn flank_of(pose: Pose) -> (Vec2, Rgb) {
  side = pose.heading.perpendicular()
  (pose.base - pose.heading * 9 - side * (side.dot(vec2(1, 2)).sign() * 2.8), pose.color)
}

// A spot on each label that's clear of its hole.
pub fn labels(jukebox: Jukebox, is_wanted: fn(Place) -> Bool) -> List<(Vec2, Rgb)> {
  jukebox.records.away.keys()
    .filter(record => is_wanted(jukebox.records.place_of(record)))
    .map(
      record => (
        jukebox.point_of(record) - vec2(3.5, 0),
        palette.of_deck(jukebox.errands[record].deck),
      )
    )
}
