// Unseen listeners, who keep the jukebox busy when the viewer doesn't. They have crazes for one
// part of the collection after another, so demand keeps moving.
import random
import shading { Vec2, vec2 }
import ./jukebox { Jukebox, ticks_per_second }
import ./wall { Deck, Record }

const craze_ticks = 45 * ticks_per_second
const craze_spread = 60
const share_in_craze = 0.45
const ticks_between_requests = 10
const most_waiting_per_deck = 4

pub type Crowd { rng: random.Rng, craze: Vec2? = none }

pub fn Crowd.new(seed: Int) -> Crowd { Crowd { rng: random.new(seed) } }

pub fn Crowd.step(edit self, edit jukebox: Jukebox) {
  if jukebox.tick % craze_ticks == 0 { @craze = none }
  if jukebox.tick % ticks_between_requests != 0 or not jukebox.requests.has_crowd { return }

  deck = Deck.all[@rng.below(Deck.all.size)]
  waiting =
    jukebox.requests.waiting.count((_, request) => request.deck == deck and request.is_in_reach)
  if waiting >= most_waiting_per_deck { return }

  record = Record.under(@pick_point()) else return
  if jukebox.requests.waiting.has(record) { return }
  if not jukebox.routes.is_in_reach(record, deck) { return }
  jukebox.request(record, deck, :crowd)

  // A craze starts from a record that could be fetched, so it's never wholly out of reach.
  if @craze is none { @craze = record.slot_center() }
}

fn Crowd.pick_point(edit self) -> Vec2 {
  if @craze is some(center) and @rng.chance(share_in_craze) {
    (x, y) = @rng.normal32_pair()
    return center + vec2(x, y) * craze_spread
  }

  (x, y) = @rng.float32_pair()
  vec2(x, y) * wall.size
}
