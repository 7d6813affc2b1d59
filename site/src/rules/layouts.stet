// Ready-made rails to start from. They're lines, and are laid just as the viewer's are.
import math { pi, tau }
import shading { Vec2, direction, mix, sin, vec2 }
import ./wall

pub table Layout | title: Str {
  arches         | "Arches"
  serpent        | "Serpent"
  sunburst       | "Sunburst"
  bare           | "Bare wall"
}

const middle = wall.size.x / 2

pub fn Layout.lines(self) -> List<List<Vec2>> {
  match self {
    :arches => [arch(585, 535, 590), arch(400, 360, 590), arch(215, 280, 690)]
    :serpent => [serpent()]
    :sunburst => [arch(170, 215, 690)] + List.filled_by(7, ray)
    :bare => []
  }
}

fn curve(point_at: fn(F32) -> Vec2) -> List<Vec2> {
  List.filled_by(121, k => point_at(F32(k) / 120))
}

// An arch has squarer shoulders than an ellipse, like the front of an old jukebox.
fn arch(half_width: F32, height: F32, floor: F32) -> List<Vec2> {
  curve(along => {
    toward = direction(pi + along * pi)
    radius = 1 / (toward.x.abs().powi(3) + toward.y.abs().powi(3)).cbrt()
    vec2(middle, floor) + toward * vec2(half_width, height) * radius
  })
}

// One long rail that passes every turntable.
fn serpent() -> List<Vec2> {
  wave(40, 1215, 140)
    + curve(along => vec2(1215, 235) + direction((along - 0.5) * pi) * 95)
    + wave(1215, 135, 330)
    + curve(along => vec2(135, 425) + direction((-0.5 - along) * pi) * 95)
    + wave(135, 1310, 520)
}

fn wave(from: F32, to: F32, level: F32) -> List<Vec2> {
  curve(
    along => vec2(
      mix(from, to, along),
      level - sin(along * 1.5 * tau).powi(2) * 38 * sin(along * pi),
    )
  )
}

fn ray(index: Int) -> List<Vec2> {
  (hub, toward) = (vec2(middle, 640), direction(-pi / 2 + F32(index - 3) * 0.44))
  [hub + toward * 232, hub + toward * 900]
}
