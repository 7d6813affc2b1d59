// Everything in front of the wall is built from one kind of shape, a line with round ends, so that
// a single draw can layer it all.
import shading {
  Quad, Rgb, Rgba, Vec2, abs, direction, gray, saturate, sin, smoothstep, sqrt, vec2, white,
}
import ./palette

// The ends of a `box` are two opposite corners. A `vinyl` is a record whose label has the color.
// A `diamond` is an outline with a dark edge, whose radius is to its corners.
pub type Style = flat | metal | soft | light | box | ring | vinyl | diamond

// `detail` is half the width of a ring's or a diamond's line, or how far a record has turned.
pub data Shape {
  style: Style,
  from: Vec2,
  to: Vec2,
  radius: F32,
  color: Rgb,
  opacity: F32,
  detail: F32,
}

// Later shapes cover earlier ones.
pub data Sketch { shapes: List<Shape> = [] }

pub fn Sketch.line(
  edit self,
  style: Style,
  from: Vec2,
  to: Vec2,
  radius: F32,
  color: Rgb,
  opacity: F32 = 1,
) {
  @shapes.push(Shape { style, from, to, radius, color, opacity, detail: 0 })
}

pub fn Sketch.dot(
  edit self,
  style: Style,
  at: Vec2,
  radius: F32,
  color: Rgb,
  opacity: F32 = 1,
  detail: F32 = 0.6,
) {
  @shapes.push(Shape { style, from: at, to: at, radius, color, opacity, detail })
}

// The mark of a record that's mine. Nothing else on the wall has its shape.
pub fn Sketch.mark(edit self, at: Vec2, radius: F32) {
  @dot(:diamond, at, radius, white, detail: 0.35 + radius * 0.04)
}

pub fn Sketch.path(edit self, points: [Vec2], radius: F32, color: Rgb) {
  for k in 1..points.size { @line(:flat, points[k - 1], points[k], radius, color) }
}

// ## The shaders

pub fn Shape.quad(self, pixel: F32) -> Quad {
  margin = @radius + pixel
  if @style == :box or (@to - @from).length() < 1 {
    Quad.rectangle((@from + @to) / 2, (@to - @from).abs() + 2 * margin, 0)
  } else {
    Quad.stroke(@from, @to, margin)
  }
}

// The color is premultiplied, which lets a light add to what's behind it without hiding any.
pub fn Shape.color_at(self, point: Vec2, pixel: F32) -> Rgba {
  offset = point - @nearest_to(point)
  distance = offset.length()
  cover = saturate((@radius - distance) / pixel + 0.5) * @opacity
  fade = smoothstep(@radius, 0, distance)
  match @style {
    :flat | :box => @color.opaque() * cover
    :metal => polished(@color, offset / @radius).opaque() * cover
    :soft => @color.opaque() * (fade * @opacity)
    :light => (@color * (fade * fade * @opacity)).with_alpha(0)
    :ring => @color.opaque() * (cover * saturate((distance - @radius + 2 * @detail) / pixel + 0.5))
    :vinyl => @record_color(offset / @radius, pixel / @radius).opaque() * cover
    :diamond => @diamond_color(offset, pixel)
  }
}

// Its line is never thinner than a pixel, so that it still shows on a small screen.
fn Shape.diamond_color(self, offset: Vec2, pixel: F32) -> Rgba {
  half_width = max(@detail, pixel * 0.5)
  inside = (@radius - abs(offset.x) - abs(offset.y)) * sqrt(0.5)
  distance = abs(inside - 2 * half_width)
  line = saturate((half_width - distance) / pixel + 0.5)
  palette.ink.mix(@color, line).opaque() * saturate((2 * half_width - distance) / pixel + 0.5)
}

fn Shape.nearest_to(self, point: Vec2) -> Vec2 {
  if @style == :box { return point.max(@from).min(@to) }
  span = @to - @from
  @from + span * saturate((point - @from).dot(span) / max(span.length_squared(), 0.0001))
}

// Shades a rod or a ball that's lit from the top left. `offset` is 1 long at its edge.
fn polished(color: Rgb, offset: Vec2) -> Rgb {
  bulge = sqrt(saturate(1 - offset.length_squared()))
  facing = saturate(bulge * 0.75 - offset.dot(vec2(0.35, 0.56)))
  color * (0.06 + facing * bulge) + white * (facing.powi(16) * 0.2)
}

// Lengths here are in radii of the record.
fn Shape.record_color(self, offset: Vec2, pixel: F32) -> Rgb {
  distance = offset.length()
  sheen = abs(offset.normalize_or_zero().dot(vec2(0.6, 0.8))).powi(14)
  grooves = 1 + sin(distance * 60) * 0.4 * smoothstep(0.07, 0.02, pixel)
  rim = saturate((distance - 0.93) / pixel + 0.5)
  wax = gray((0.006 + sheen * 0.11) * grooves).mix(@color * 0.3 + gray(0.05), rim)

  // A pale mark on the label shows it turning.
  mark = saturate((0.07 - (offset - direction(@detail) * 0.29).length()) / pixel + 0.5)
  hole = saturate((0.06 - distance) / pixel + 0.5)
  label = @color.mix(white, mark * 0.8).mix(palette.ink, hole)
  wax.mix(label, saturate((0.48 - distance) / pixel + 0.5))
}
