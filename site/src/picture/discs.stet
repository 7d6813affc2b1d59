// The records that are out of their slots. The rules move one from place to place in an instant, so
// this smooths over the jump, and fans out those that share a ledge or a rack.
import math { tau }
import shading { Rgb, Vec2, black, mix, modulo, vec2 }
import ../rules/collection { Place }
import ../rules/jukebox { Jukebox }
import ../rules/wall { Record }
import ./palette
import ./shapes { Sketch }

const carried_radius = 11.5
pub const platter_radius = 35
const trail_length = 22
const near_enough = 40

// A record that has been played has its light put out for the trip home.
const played_brightness = 0.42

// `slip` is how far the disc is drawn from where its place is.
pub data Disc {
  place: Place,
  at: Vec2,
  color: Rgb,
  is_played: Bool = false,
  is_mine: Bool = false,
  slip: Vec2 = Vec2.zero(),
  radius: F32 = 2,
  turn: F32 = 0,
  trail: List<Vec2> = [],
}

pub type Discs { pub readonly out: Map<Record, Disc> = Map() }

pub fn Discs.new() -> Discs { Discs {} }

// The order that they're drawn in. Mine lie on top of any pile.
pub fn Discs.bottom_first(self) -> List<Record> {
  @out.keys().sorted_by(record => @out[record].is_mine)
}

// The disc that's seen at this point, or else the nearest, if any is near.
pub fn Discs.record_at(self, point: Vec2) -> Record? {
  var nearest: Record? = none, least: F32 = near_enough
  for record in @bottom_first().reversed() {
    distance = (@out[record].at - point).length()
    if distance <= @out[record].radius { return record }
    if distance < least { (nearest, least) = (record, distance) }
  }

  nearest
}

pub fn Discs.forget_shelved(edit self, jukebox: Jukebox) {
  @out.retain((record, _) => jukebox.records.away.has(record))
}

// Shows what Undo has done, without waiting for a step. The discs that are back look as they did,
// and lie as deep in their piles.
pub fn Discs.put_back(edit self, former: Discs, jukebox: Jukebox) {
  for record, disc in replace(edit @out, former.out) { @out[record] = disc }
  @forget_shelved(jukebox)

  // An arm that was pushed aside has taken its disc with it, away from the end of its trail.
  for record, edit disc in @out {
    at = jukebox.point_of(record) + disc.slip
    if at != disc.at { (disc.at, disc.trail) = (at, []) }
  }
}

pub fn Discs.step(edit self, jukebox: Jukebox) {
  @forget_shelved(jukebox)
  var counts = Map<Place, Int>()
  for record, place in jukebox.records.away {
    (errand, anchor) = (jukebox.errands[record], jukebox.point_of(record))
    edit disc =
      @out.get_or_insert(record, Disc { place, at: anchor, color: palette.of_deck(errand.deck) })
    edit rank = counts.get_or_insert(place, 0)
    (disc.is_played, disc.is_mine) = (errand.is_played, errand.is_mine())
    disc.settle(place, anchor, rank)
    rank += 1
  }
}

fn Disc.settle(edit self, place: Place, anchor: Vec2, rank: Int) {
  if place != @place { (@place, @slip) = (place, @at - anchor) }
  @slip = @slip.mix(fanned_out(place, rank), 0.15)
  @at = anchor + @slip

  is_playing = place is :turntable(_, :platter)
  @radius = mix(@radius, if is_playing { platter_radius } else { carried_radius }, 0.15)
  if is_playing { @turn = modulo(@turn + 0.08, tau) }

  if place is :hand(_) { @trail.push(@at) }
  if @trail.size > (if place is :hand(_) { trail_length } else { 0 }) { @trail.remove(0) }
}

// Discs go to each side in turn, and closer together as the pile grows, so that any number fit.
fn fanned_out(place: Place, rank: Int) -> Vec2 {
  steps = F32((rank + 1) / 2)
  spread = (if rank % 2 == 0 { -steps } else { steps }) / (steps + 1.6)
  if place is :turntable(_, _) {
    vec2(0, spread * 36)
  } else {
    vec2(spread * 26, -spread.abs() * 8)
  }
}

pub fn Disc.draw_trail(self, edit sketch: Sketch) {
  for k in 1..@trail.size {
    freshness = F32(k) / trail_length
    speed = min((@trail[k] - @trail[k - 1]).length() / 4, 1)
    sketch.line(
      :light,
      @trail[k - 1],
      @trail[k],
      2 + freshness * 6,
      @label(),
      opacity: freshness * speed * 0.45,
    )
  }
}

pub fn Disc.draw(self, edit sketch: Sketch) {
  sketch.dot(:soft, @at + vec2(2, 3), @radius + 10, black)
  if not @is_played { sketch.dot(:light, @at, @radius + 20, @color, opacity: 0.7) }
  sketch.dot(:vinyl, @at, @radius, @label(), detail: @turn)
}

// The mark goes round a small disc, and round the label of one that's on a platter.
pub fn Disc.mark_radius(self) -> F32 { 17.5 + @radius * 0.48 }

// A label is dimmed as it grows on the platter, or its glow would wash out the whole record.
fn Disc.label(self) -> Rgb {
  @color * (if @is_played { played_brightness } else { 0.4 + 15 / max(@radius, carried_radius) })
}
