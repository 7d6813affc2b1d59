// The colors that tell things apart.
import math { tau }
import shading { Rgb, cos, fract, rgb }

pub const brass = rgb(0.55, 0.33, 0.1)

// A bright color from round the wheel, which repeats at each whole number.
pub fn of_hue(hue: F32) -> Rgb {
  wave = rgb(hue, hue - 0.333, hue - 0.667).map(turn => 0.56 + 0.44 * cos(fract(turn) * tau))
  wave * wave * rgb(1, 0.8, 1.1)
}
