// Rails and ledges. A tube of light runs along each rail, in the color of the arm whose territory
// that stretch is.
import shading { Vec2, vec2 }
import ../rules/rail { Rail }
import ./palette { brass, ink, steel }
import ./shapes { Sketch }

// How far a rail is drawn to each side of its middle.
pub const half_width: F32 = 6.2

pub fn draw_rail(edit sketch: Sketch, rail: Rail) {
  points = rail.track.points
  sketch.path(points, half_width, ink)
  sketch.path(points, 4.4, steel)
  sketch.path(points, 3.2, ink)

  homes = List.filled_by(rail.arms.size, index => rail.home_of(index))
  var owner = 0
  for k in 1..points.size {
    notch = rail.track.length() * k / points.size
    while owner + 1 < homes.size and 2 * notch > homes[owner] + homes[owner + 1] { owner += 1 }
    sketch.line(:flat, points[k - 1], points[k], 1.3, palette.of_arm(rail.arms[owner].id) * 1.6)
  }

  for end in [points[0], points[points.size - 1]] { sketch.dot(:metal, end, 6.5, brass) }
}

// A ledge is a little cradle under the place where its discs rest.
pub fn draw_ledge(edit sketch: Sketch, at: Vec2) {
  cradle = [at + vec2(-11, 7), at + vec2(-7, 12), at + vec2(7, 12), at + vec2(11, 7)]
  sketch.path(cradle, 2.3, ink)
  sketch.path(cradle, 1.1, brass)
}

// A ledge that joins two rails stands out in a porthole.
pub fn draw_junction(edit sketch: Sketch, at: Vec2) {
  sketch.dot(:flat, at, 18.5, ink, opacity: 0.88)
  sketch.dot(:ring, at, 17.5, brass)
}
