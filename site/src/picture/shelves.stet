// The shader for the wall itself. Each of its fifty thousand spines is worked out from its cell.
import shading { Rgb, Vec2, abs, floor, fract, mix, noise, random, rgb, saturate, smoothstep, vec2 }
import ../rules/wall
import ./palette
import ./traces

const walnut = rgb(0.03, 0.016, 0.01)
const bay_width = 90

// `pixel` is the size of one pixel, in the wall's units.
pub fn color_at(point: Vec2, pixel: F32, tints: [u32], seconds: F32) -> Rgb {
  beyond = (point - wall.size / 2).abs() - wall.size / 2
  if max(beyond.x, beyond.y) > 0 { return cabinet(beyond.max(Vec2.zero()).length(), pixel) }

  // A pixel can straddle two spines, and they would shimmer if it showed only one.
  cell = point / wall.slot_size
  seam = floor(cell.x + 0.5)
  right_share = saturate((cell.x - seam) * wall.slot_size.x / pixel + 0.5)
  left = spine(seam - 1, cell, pixel, tints, seconds)
  spines = left.mix(spine(seam, cell, pixel, tints, seconds), right_share)

  plank = band(abs(fract(cell.y + 0.5) - 0.5) * wall.slot_size.y, 0.55, pixel)
  upright = band(abs(fract(point.x / bay_width + 0.5) - 0.5) * bay_width, 0.45, pixel)
  spines.mix(walnut, max(plank, upright))
}

// How much of a pixel is covered by a line, at this distance from its middle.
fn band(distance: F32, half_width: F32, pixel: F32) -> F32 {
  min(saturate((half_width - distance) / pixel + 0.5), 2 * half_width / pixel)
}

fn cabinet(distance: F32, pixel: F32) -> Rgb {
  trim = band(abs(distance - 1.5), 0.5, pixel) + band(abs(distance - 9), 0.7, pixel)
  palette.ink.mix(walnut * 0.6, band(distance, 9, pixel)).mix(palette.brass * 0.45, trim)
}

fn spine(column: F32, cell: Vec2, pixel: F32, tints: [u32], seconds: F32) -> Rgb {
  shelf = floor(cell.y)
  index = (shelf * wall.columns + column).to_int_clamped(0, wall.columns * wall.shelves - 1)
  (shade, hue, cut) = (random(index), random(index + 60_000), random(index + 120_000))

  // Records of one kind are shelved together, so their sleeves make drifts of related colors.
  // They're kept dusky, so that they don't compete with what moves in front of them.
  genre = noise(vec2(column * 0.012, shelf * 0.09))
  sleeve = palette.of_hue(0.4 + genre * 0.25 + hue * 0.55).mix(rgb(0.34, 0.36, 0.6), 0.62)
  tint = traces.tint_color(tints[index], seconds)
  lit = (sleeve * (0.02 + 0.09 * shade.powi(3))).mix(
    tint.rgb() * (0.045 + 0.1 * shade * shade),
    tint.a * 0.9,
  )

  // These are measured in units, from the middle of the spine and from the top of its slot.
  (x, y) = ((cell.x - column - 0.5) * wall.slot_size.x, fract(cell.y) * wall.slot_size.y)
  below_top = saturate((y - 1.1 - cut * 1.1) / pixel + 0.5)
  closeness = smoothstep(0.8, 0.3, pixel)
  palette.ink.mix(
    lit * mix(1, printing(x, y, cut, pixel), closeness) * (0.55 + y * 0.08),
    below_top,
  )
}

// What only shows up close: the spine's rounded edges, its title and its maker's stripe.
fn printing(x: F32, y: F32, cut: F32, pixel: F32) -> F32 {
  title = band(abs(x), 0.2, pixel) * band(abs(y - 4.6), 0.6 + fract(cut * 17) * 1.3, pixel)
  stripe = band(abs(y - 7.4), fract(cut * 41) * 0.35, pixel)
  smoothstep(1, 0.65, abs(x)) * (1.05 + title * 0.9 + stripe * 0.8)
}
