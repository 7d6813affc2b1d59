// The colors that tell things apart.
import math { tau }
import shading { Rgb, cos, fract, rgb }
import ../rules/wall { Deck }

pub const brass = rgb(0.55, 0.33, 0.1)
pub const ivory = rgb(0.62, 0.57, 0.48)
pub const steel = rgb(0.2, 0.21, 0.26)
pub const ink = rgb(0.004, 0.003, 0.006)

// A bright color from round the wheel, which repeats at each whole number.
pub fn of_hue(hue: F32) -> Rgb {
  wave = rgb(hue, hue - 0.333, hue - 0.667).map(turn => 0.56 + 0.44 * cos(fract(turn) * tau))
  wave * wave * rgb(1, 0.8, 1.1)
}

// Arms that are made one after another differ enough to tell apart, but not so much that their
// tints make mud where they mingle.
pub fn hue_of_arm(id: Int) -> F32 { fract(F32(id % 1000) * 0.153) }

pub fn of_arm(id: Int) -> Rgb { of_hue(hue_of_arm(id)) }

// A record's label has the color of the turntable that it's for.
pub table of_deck(deck: Deck) -> Rgb {
  :rose   => rgb(1, 0.05, 0.16)
  :amber  => rgb(1, 0.42, 0.02)
  :mint   => rgb(0.05, 1, 0.3)
  :azure  => rgb(0.03, 0.36, 1)
  :violet => rgb(0.42, 0.1, 1)
}
