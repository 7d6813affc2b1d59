// What the viewer draws on the wall, from a press until it's let go.
import shading { Vec2 }
import ./rules/track { Track }
import ./rules/wall { Record }

// How far apart the points of a stroke's line are, in the wall's units.
const step_length = 11

// What a stroke is made with. The browser gives the mouse, and each finger, a number of its own.
pub type Source = crosshair | pointer(id: Int)

// A pixel of the canvas, with the point of the wall and the disc that are shown there.
pub data Spot { pixel: Vec2, point: Vec2, disc: Record? }

// `line` is where `source` has been since it was pressed at `first_pixel`. The other fields each
// serve one tool. Rail has a `preview` of the rails that it would lay, and Erase asks whether it
// `is_slash`. Look keeps the disc that it last `pointed_at`, since one in a hand can be far away by
// the release.
pub data Stroke {
  source: Source,
  first_pixel: Vec2,
  line: List<Vec2>,
  preview: List<Track> = [],
  is_slash: Bool = false,
  pointed_at: Record?,
} where line.size >= 1

pub fn Stroke.new(source: Source, spot: Spot) -> Stroke {
  Stroke { source, first_pixel: spot.pixel, line: [spot.point], pointed_at: spot.disc }
}

pub fn Stroke.tip(self) -> Vec2 { @line[@line.size - 1] }

// Extends the line by as many whole steps as fit, and returns the points that it gained.
pub fn Stroke.step_toward(edit self, point: Vec2) -> List<Vec2> {
  var tip = @tip(), steps = List<Vec2>()
  while (point - tip).length() >= step_length {
    tip += (point - tip).normalize_or_zero() * step_length
    steps.push(tip)
  }

  @line.extend(steps)
  steps
}
