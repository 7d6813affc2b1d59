// Shows what the tool in hand would do, and which record the viewer is riding with.
import shading { Vec2, rgb, white }
import ../rules/jukebox { Jukebox }
import ../rules/wall { Record }
import ../tools { Toolbox }
import ./discs { Discs }
import ./palette { ink }
import ./shapes { Sketch }
import ../rules/routes

const warning = rgb(2, 0.06, 0.04)

pub fn draw(edit sketch: Sketch, toolbox: Toolbox, jukebox: Jukebox) {
  point = toolbox.pointer else return
  match toolbox.tool {
    :brush => {
      color = toolbox.deck.map(deck => palette.of_deck(deck)) else white
      sketch.dot(:ring, point, tools.brush_radius, color, opacity: 0.8)
    }
    :rail => draw_planned_rails(edit sketch, toolbox, point)
    :arm => if tools.berth_near(jukebox, point) is some(berth) {
      laid = jukebox.rails[berth.rail].track
      sketch.line(
        :metal,
        laid.point_at(berth.notch - 90),
        laid.point_at(berth.notch + 90),
        8,
        white * 1.5,
        opacity: 0.7,
      )
    }
    :erase => draw_target(edit sketch, jukebox, toolbox, point)
    :look => {}
  }
}

// The ring shows how far an arm could reach from here.
fn draw_planned_rails(edit sketch: Sketch, toolbox: Toolbox, point: Vec2) {
  sketch.dot(:ring, point, routes.reach, white, opacity: 0.25)
  stroke = toolbox.stroke else return
  for spot in stroke.line { sketch.dot(:flat, spot, 1.2, white, opacity: 0.6) }
  for planned in stroke.preview {
    sketch.path(planned.points, 5, ink)
    sketch.path(planned.points, 2, white * 1.4)
  }
}

fn draw_target(edit sketch: Sketch, jukebox: Jukebox, toolbox: Toolbox, point: Vec2) {
  if toolbox.stroke is some(stroke) and stroke.is_slash { sketch.path(stroke.line, 1, warning) }
  target = match toolbox.stroke {
    some(stroke) => tools.target_of(jukebox, stroke)
    none => tools.arm_near(jukebox, point)
  }

  match target else return {
    :arm(rail, index) =>
      sketch.dot(:ring, jukebox.rails[rail].carriage_point(index), 24, warning, detail: 1.4)
    :rails(crossed) => {
      for rail in crossed { sketch.path(jukebox.rails[rail].track.points, 2.6, warning) }
    }
  }
}

// A dotted line leads from a disc in hand to where it will be put down.
pub fn draw_followed(edit sketch: Sketch, jukebox: Jukebox, discs: Discs, record: Record) {
  at = discs.out.get(record)?.at else record.slot_center()
  sketch.dot(:ring, at, 19, white, detail: 0.4)
  job = jukebox.job_for(record) else return
  if job.carry is none { return }

  drop = job.point()
  sketch.dot(:ring, drop, 6, white, detail: 0.4)
  for k in 2..((at - drop).length() / 5).to_int_clamped(0, 400) - 3 {
    sketch.dot(:flat, drop + (at - drop).normalize_or_zero() * (F32(k) * 5), 0.7, white)
  }
}
