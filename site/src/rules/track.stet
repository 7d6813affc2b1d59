// The curve that a rail follows across the wall.
import shading { Vec2, saturate }
import ./lineup { notches_per_unit }

pub const point_spacing = 8
const notches_per_point = point_spacing * notches_per_unit

// The points are `point_spacing` apart.
pub data Track { points: List<Vec2> } where points.size >= 2

pub data Nearest { notch: Int, distance: F32 }

pub fn Track.length(self) -> Size { (@points.size - 1) * notches_per_point }

// Past either end, the track is taken to go straight on.
pub fn Track.point_at(self, notch: Int) -> Vec2 {
  index = (notch / notches_per_point).clamp(0, @points.size - 2)
  @points[index].mix(@points[index + 1], F32(notch - index * notches_per_point) / notches_per_point)
}

pub fn Track.heading_at(self, notch: Int) -> Vec2 {
  (@point_at(notch + notches_per_point) - @point_at(notch - notches_per_point)).normalize_or_zero()
}

pub fn Track.nearest(self, point: Vec2) -> Nearest {
  claim 0 <= result.notch <= @length()

  var notch: F32 = 0, least_squared = F32.max_value()
  for index in 0..@points.size - 1 {
    (span, offset) = (@points[index + 1] - @points[index], point - @points[index])
    along = saturate(offset.dot(span) / (point_spacing * point_spacing))
    squared = (offset - span * along).length_squared()
    if squared < least_squared {
      (notch, least_squared) = ((F32(index) + along) * notches_per_point, squared)
    }
  }

  Nearest { notch: notch.round().to_int_clamped(0, @length()), distance: least_squared.sqrt() }
}
