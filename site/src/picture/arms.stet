// A robot arm: a carriage on its rail, two sliding links and a gripper.
import shading { Rgb, Vec2, black, direction, rgb, tanh, vec2 }
import ../rules/rail { Rail }
import ./palette { ink, ivory, steel }
import ./shapes { Sketch }

const hazard = rgb(3, 0.9, 0.05)
const shadow_offset = vec2(4, 7)

// `backing` is 1 or -1 while the arm is being made to back along or against its `heading`.
pub data Pose {
  base: Vec2,
  heading: Vec2,
  elbow: Vec2,
  hand: Vec2,
  color: Rgb,
  is_holding: Bool,
  backing: F32,
}

pub fn Pose.new(rail: Rail, index: Int) -> Pose {
  (arm, base) = (rail.arms[index], rail.carriage_point(index))
  heading = rail.track.heading_at(rail.lineup.notch_of(index))
  Pose {
    base,
    heading,
    elbow: base + elbow_offset(arm.hand, heading),
    hand: base + arm.hand,
    color: palette.of_arm(arm.id),
    is_holding: arm.job?.carry is not none,
    backing: if arm.is_backing { F32(arm.velocity.clamp(-1, 1)) } else { 0 },
  }
}

// The elbow sticks out to one side of the reach, and swings smoothly as the hand crosses the rail.
fn elbow_offset(hand: Vec2, heading: Vec2) -> Vec2 {
  (along, across) = (hand.dot(heading), hand.dot(heading.perpendicular()))
  sideways = heading * (across.abs() + 4) - heading.perpendicular() * (along * tanh(across / 8))
  stretch = min(hand.length() / 110, 1)
  hand * (0.7 - stretch * 0.2) + sideways.normalize_or_zero() * (26 - stretch * 11)
}

pub fn Pose.draw_carriage(self, edit sketch: Sketch) {
  sketch.line(:soft, @base + shadow_offset, @elbow + shadow_offset, 9, black, opacity: 0.8)
  sketch.line(:soft, @elbow + shadow_offset, @hand + shadow_offset, 8, black, opacity: 0.8)

  (along, across) = (@heading * 9, @heading.perpendicular() * 6.5)
  for corner in [along + across, along - across] {
    sketch.dot(:metal, @base + corner, 3.4, steel)
    sketch.dot(:metal, @base - corner, 3.4, steel)
  }

  draw_rod(edit sketch, @base - along, @base + along, 6.6, @color * 0.85)
  if @backing != 0 {
    lamp = @base + @heading * (@backing * 14)
    sketch.dot(:light, lamp, 14, hazard, opacity: 0.4)
    sketch.dot(:flat, lamp, 2.4, hazard)
  }
}

pub fn Pose.draw_limb(self, edit sketch: Sketch) {
  backward = (@elbow - @hand).normalize_or_zero()
  wrist = @hand + backward * 12.5
  draw_link(edit sketch, @base, @elbow, 3.9)
  draw_link(edit sketch, @elbow, wrist, 3.1)
  for side in [F32(-1), 1] {
    spread: F32 = if @is_holding { 12 } else { 7 }
    knuckle = @hand + backward.rotate(direction(side * 0.9)) * (spread / 2 + 6.5)
    tip = @hand + backward.rotate(direction(side * 1.8)) * spread
    sketch.path([wrist, knuckle, tip], 2.2, ink)
    sketch.path([wrist, knuckle, tip], 1.2, ivory)
  }

  @draw_joint(edit sketch, @base, 4.8)
  @draw_joint(edit sketch, @elbow, 4.4)
  @draw_joint(edit sketch, wrist, 2.8)
}

fn Pose.draw_joint(self, edit sketch: Sketch, at: Vec2, radius: F32) {
  draw_rod(edit sketch, at, at, radius, steel)
  sketch.dot(:flat, at, radius * 0.5, @color * 1.5)
}

// A link is a sleeve with a piston that slides out of it.
fn draw_link(edit sketch: Sketch, from: Vec2, to: Vec2, radius: F32) {
  sleeve = min(0.35 + 18 / max((to - from).length(), 1), 1)
  draw_rod(edit sketch, from, to, radius * 0.55, steel * 2.2)
  draw_rod(edit sketch, from, from.mix(to, sleeve), radius, ivory)
}

fn draw_rod(edit sketch: Sketch, from: Vec2, to: Vec2, radius: F32, color: Rgb) {
  sketch.line(:flat, from, to, radius + 0.9, ink)
  sketch.line(:metal, from, to, radius, color)
}
