// What the viewer's pointer does to the jukebox. Points are in the wall's units.
import math { tau }
import shading { Vec2, direction, random, sqrt }
import ./rules/jukebox { Jukebox, Target }
import ./rules/routes { Berth }
import ./rules/laying
import ./rules/track { Track }
import ./rules/wall { Deck, Record }

pub table Tool | title: Str | hint: Str {
  brush        | "Request"  | "Brush across the records to request them."
  rail         | "Rail"     | "Drag to draw a rail. A ledge joins it to any rail that's near."
  arm          | "Arm"      | "Press on a rail to add an arm."
  erase        | "Erase"    | "Press on a rail to take away an arm, or slash across it to take it all."
  look         | "Look"     | "Drag to look around, scroll or pinch to zoom, and press a disc to ride with it."
}

pub table Refusal | text: Str {
  no_room         | "A rail needs a longer stretch of open wall."
  no_rail         | "An arm needs a rail to stand on."
  rail_is_full    | "That rail has no room for another arm."
  rail_stays_away | "A rail can't come back, as a newer one is in its way."
  arm_stays_away  | "That arm can't come back, as its rail is now full."
  disc_stays_away | "Not every disc can come back, as things have moved on since."
}

pub const brush_radius = 34
const units_per_request = 11
const requests_per_tap = 8

// A stroke that gets this many pixels from where it began is a slash, and no longer a press.
const slash_pixels = 24

// What a stroke is made with. The browser gives the mouse, and each finger, a number of its own.
pub type Source = crosshair | pointer(id: Int)

// A pixel of the canvas, and the point of the wall that's shown there.
pub data Spot { pixel: Vec2, point: Vec2 }

// With no `deck`, the brush deals its requests out among the turntables. `line` is where
// `source` has been since it was pressed at `first_pixel`, and `preview` has the rails that it
// would make.
pub data Toolbox {
  tool: Tool = :brush,
  deck: Deck? = none,
  pointer: Vec2? = none,
  line: List<Vec2> = [],
  source: Source = :crosshair,
  first_pixel: Vec2 = Vec2.zero(),
  is_slash: Bool = false,
  preview: List<Track> = [],
  sprinkled: Int = 0,
}

// A stroke is never finished by another tool than the one that began it.
pub fn Toolbox.choose(edit self, tool: Tool) {
  if tool != @tool { @drop_stroke() }
  @tool = tool
}

// What's making the stroke, if one is under way.
pub fn Toolbox.pressed(self) -> Source? {
  if @line.is_empty() { none } else { @source }
}

pub fn Toolbox.drop_stroke(edit self) { (@line, @is_slash, @preview) = ([], false, []) }

pub fn Toolbox.press(edit self, source: Source, spot: Spot) {
  @drop_stroke()
  (@pointer, @line, @source, @first_pixel) = (spot.point, [spot.point], source, spot.pixel)
}

pub fn Toolbox.move_to(edit self, spot: Spot, edit jukebox: Jukebox) {
  point = spot.point
  @pointer = point
  var tip = @line.last() else return
  if (spot.pixel - @first_pixel).length() >= slash_pixels { @is_slash = true }
  takes_a_step = (point - tip).length() >= units_per_request
  while (point - tip).length() >= units_per_request {
    tip += (point - tip).normalize_or_zero() * units_per_request
    @line.push(tip)
    if @tool == :brush { @sprinkle(tip, edit jukebox) }
  }

  // Close up, a whole slash can be shorter than one of those steps. Keeping every least move would
  // slow the preview, and a rail counts as touched from more than this far beyond its edge.
  if @tool == :erase and (point - tip).length() >= 3 { @line.push(point) }
  if @tool == :rail and takes_a_step { @preview = laying.tracks_along(@line, jukebox.tracks()) }
}

// What came of a stroke, where the world has more to do about it.
pub type Outcome = refused(Refusal) | erased

pub fn Toolbox.release(edit self, edit jukebox: Jukebox) -> Outcome? {
  (line, is_slash) = (copy @line, @is_slash)
  @drop_stroke()
  point = try line.last()
  match @tool {
    :brush if line.size == 1 => {
      for _ in 0..requests_per_tap { @sprinkle(point, edit jukebox) }
    }
    :rail => if not jukebox.lay_rails(line) { return :refused(:no_room) }
    :arm => {
      berth = berth_near(jukebox, point) else return :refused(:no_rail)
      if not jukebox.add_arm(berth) { return :refused(:rail_is_full) }
    }
    :erase => if jukebox.erase(try target_of(jukebox, line, is_slash)) { return :erased }
    :brush | :look => {}
  }

  none
}

pub fn Toolbox.cancel(edit self) {
  @pointer = none
  @drop_stroke()
}

fn Toolbox.sprinkle(edit self, center: Vec2, edit jukebox: Jukebox) {
  @sprinkled += 1
  offset = direction(random(2 * @sprinkled) * tau) * sqrt(random(2 * @sprinkled + 1))
  record = Record.under(center + offset * brush_radius) else return
  jukebox.request(record, @deck else @deal(jukebox.routes.decks_in_reach(record)), :viewer)
}

// A record that can't get to any turntable is dealt among them all, and waits for a rail.
fn Toolbox.deal(self, in_reach: [Deck]) -> Deck {
  claim in_reach.is_empty() or in_reach.has(result)

  if in_reach.is_empty() { return Deck.all[@sprinkled % Deck.all.size] }
  in_reach[@sprinkled % in_reach.size]
}

pub fn berth_near(jukebox: Jukebox, point: Vec2) -> Berth? {
  berths = jukebox.routes.berths_within(30, point)
  berths.min_by(berth => jukebox.rails[berth.rail].track.nearest(point).distance.to_int_clamped())
}

// Arms are too quick to hit, so a press takes the nearest, and it takes a slash to lose a rail.
pub fn target_of(jukebox: Jukebox, line: [Vec2], is_slash: Bool) -> Target? {
  if is_slash {
    crossed = List.filled_by(jukebox.rails.size, rail => rail).filter(rail => {
      line.any(point => jukebox.rails[rail].track.nearest(point).distance < 10)
    })

    return :rails(crossed)
  }

  berth = try berth_near(jukebox, try line.first())
  lineup = jukebox.rails[berth.rail].lineup
  indexes = List.filled_by(lineup.carriages.size, index => index)
  :arm(berth.rail, try indexes.min_by(index => (lineup.notch_of(index) - berth.notch).abs()))
}
