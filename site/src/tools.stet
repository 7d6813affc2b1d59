// What the viewer's pointer does to the jukebox. Points are in the wall's units.
import math { tau }
import shading { Vec2, direction, random, sqrt }
import ./picture/rails
import ./rules/jukebox { Jukebox, Target }
import ./rules/laying
import ./rules/routes { Berth }
import ./rules/wall { Deck, Record }
import ./stroke { Source, Spot, Stroke }

pub table Tool | title: Str | hint: Str {
  brush        | "Request"  | "Brush across the records to request them."
  rail         | "Rail"     | "Drag to draw a rail. A ledge joins it to any rail that's near."
  arm          | "Arm"      | "Press on a rail to add an arm."
  erase        | "Erase"    | "Press on a rail to take away an arm, or slash across it to take it all."
  look         | "Look"     | "Drag to look around, scroll or pinch to zoom, and press a disc to ride with it."
}

// Why a stroke did nothing.
pub type Refusal = no_room | no_rail | rail_is_full

// With no `deck`, the brush deals its requests out among the turntables. `pointer` is where the
// tool is drawn, whether or not a stroke is under way.
pub data Toolbox {
  tool: Tool = :brush,
  deck: Deck? = none,
  pointer: Vec2? = none,
  stroke: Stroke? = none,
  sprinkled: Int = 0,
}

// A stroke is never finished by another tool than the one that began it.
pub fn Toolbox.choose(edit self, tool: Tool) {
  if tool != @tool { @stroke = none }
  @tool = tool
}

pub fn Toolbox.is_held_by_other(self, source: Source) -> Bool {
  @stroke is some(stroke) and stroke.source != source
}

pub fn Toolbox.press(edit self, source: Source, spot: Spot) {
  (@pointer, @stroke) = (spot.point, Stroke(source, spot))
}

pub fn Toolbox.move_to(edit self, spot: Spot, edit jukebox: Jukebox) {
  @pointer = spot.point
  edit stroke = @stroke else return
  steps = stroke.step_toward(spot.point)
  match @tool {
    :brush => {
      for step in steps { @sprinkle(step, edit jukebox) }
    }
    :rail => if not steps.is_empty() {
      stroke.preview = laying.tracks_along(stroke.line, jukebox.tracks())
    }
    :arm => {}
    :erase => follow_closely(edit stroke, spot)
    :look => stroke.pointed_at = spot.disc
  }
}

// What came of a stroke, where the world has more to do about it.
pub type Outcome = refused(Refusal) | erased | picked(Record)

pub fn Toolbox.release(edit self, edit jukebox: Jukebox) -> Outcome? {
  stroke = try @stroke.take()
  match @tool {
    :brush => if stroke.line.size == 1 {
      for _ in 0..requests_per_tap { @sprinkle(stroke.tip(), edit jukebox) }
    }
    :rail => if not jukebox.lay_rails(stroke.line) { return :refused(:no_room) }
    :arm => {
      berth = berth_near(jukebox, stroke.tip()) else return :refused(:no_rail)
      if not jukebox.add_arm(berth) { return :refused(:rail_is_full) }
    }
    :erase => if jukebox.erase(try target_of(jukebox, stroke)) { return :erased }
    :look => return :picked(try stroke.pointed_at)
  }

  none
}

pub fn Toolbox.cancel(edit self) { (@pointer, @stroke) = (none, none) }

// ## Request

pub const brush_radius = 34
const requests_per_tap = 8

fn Toolbox.sprinkle(edit self, center: Vec2, edit jukebox: Jukebox) {
  @sprinkled += 1
  offset = direction(random(2 * @sprinkled) * tau) * sqrt(random(2 * @sprinkled + 1))
  record = Record.under(center + offset * brush_radius) else return
  jukebox.request(record, @deck else @deal(jukebox.routes.decks_in_reach(record)), :viewer)
}

// A record that can't get to any turntable is dealt among them all, and waits for a rail.
fn Toolbox.deal(self, in_reach: [Deck]) -> Deck {
  claim in_reach.is_empty() or in_reach.has(result)

  if in_reach.is_empty() { return Deck.all[@sprinkled % Deck.all.size] }
  in_reach[@sprinkled % in_reach.size]
}

// ## Arm and Erase

pub fn berth_near(jukebox: Jukebox, point: Vec2) -> Berth? {
  berths = jukebox.routes.berths_within(30, point)
  berths.min_by(berth => jukebox.rails[berth.rail].track.nearest(point).distance.to_int_clamped())
}

// A stroke that gets this many pixels from where it began is a slash, and no longer a press.
const slash_pixels = 24

// A slash takes a rail if its line gets this near to the rail's middle.
const slash_reach: F32 = 10

// A slash's line can fall this far short of the pointer, and still take a rail whose drawn edge the
// pointer has touched.
const slash_slack = (slash_reach - rails.half_width).floor()

// Close up, a whole slash can be shorter than one step, so its line also takes the moves between
// steps. It leaves out those that it can, since every point slows the preview.
fn follow_closely(edit stroke: Stroke, spot: Spot) {
  if (spot.pixel - stroke.first_pixel).length() >= slash_pixels { stroke.is_slash = true }
  if (spot.point - stroke.tip()).length() >= slash_slack { stroke.line.push(spot.point) }
}

// Arms are too quick to hit, so a press takes the nearest, and it takes a slash to lose a rail.
pub fn target_of(jukebox: Jukebox, stroke: Stroke) -> Target? {
  if not stroke.is_slash { return arm_near(jukebox, stroke.line[0]) }
  crossed = List.filled_by(jukebox.rails.size, rail => rail).filter(rail => {
    stroke.line.any(point => jukebox.rails[rail].track.nearest(point).distance < slash_reach)
  })

  :rails(crossed)
}

pub fn arm_near(jukebox: Jukebox, point: Vec2) -> Target? {
  berth = try berth_near(jukebox, point)
  lineup = jukebox.rails[berth.rail].lineup
  indexes = List.filled_by(lineup.carriages.size, index => index)
  :arm(berth.rail, try indexes.min_by(index => (lineup.notch_of(index) - berth.notch).abs()))
}
