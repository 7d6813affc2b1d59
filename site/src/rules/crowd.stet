// Unseen listeners, who keep the jukebox busy when the viewer doesn't. They have crazes for one
// part of the collection after another, so demand keeps moving.
import random
import shading { Vec2, vec2 }
import ./jukebox { Jukebox, ticks_per_second }
import ./layouts { Layout }
import ./wall { Deck, Record }

const craze_ticks = 45 * ticks_per_second
const craze_spread = 60
const share_in_craze = 0.45
const ticks_between_requests = 10
const most_waiting_per_deck = 4

pub type Crowd { rng: random.Rng, craze: Vec2? = none }

pub fn Crowd.new(seed: Int) -> Crowd { Crowd { rng: random.new(seed) } }

pub fn Crowd.step(edit self, edit jukebox: Jukebox) {
  if jukebox.tick % craze_ticks == 0 { @craze = none }
  if jukebox.tick % ticks_between_requests != 0 or not jukebox.requests.has_crowd { return }

  deck = Deck.all[@rng.below(Deck.all.size)]
  waiting =
    jukebox.requests.waiting.count((_, request) => request.deck == deck and request.is_in_reach)
  if waiting >= most_waiting_per_deck { return }

  record = Record.under(@pick_point()) else return
  if jukebox.requests.waiting.has(record) { return }
  if not jukebox.routes.is_in_reach(record, deck) { return }
  jukebox.request(record, deck, :crowd)

  // A craze starts from a record that could be fetched, so it's never wholly out of reach.
  if @craze is none { @craze = record.slot_center() }
}

fn Crowd.pick_point(edit self) -> Vec2 {
  if @craze is some(center) and @rng.chance(share_in_craze) {
    (x, y) = @rng.normal32_pair()
    return center + vec2(x, y) * craze_spread
  }

  (x, y) = @rng.float32_pair()
  vec2(x, y) * wall.size
}

test "the crowd keeps the turntables busy, both ways of moving a disc get used, and crazes move" {
  var jukebox = Jukebox(:arches), crowd = Crowd(1), crazes = List<Vec2>()
  for _ in 0..180 * ticks_per_second {
    crowd.step(edit jukebox)
    jukebox.step()
    if crowd.craze is some(center) and not crazes.has(center) { crazes.push(center) }
  }

  expect crazes.size == 4
  expect jukebox.tally.played > 100 and jukebox.tally.relayed > 200 and jukebox.tally.carried > 200
  expect jukebox.requests.waiting.size <= 20
}

test "no disc is left waiting for good, however long the crowd keeps the arms busy" (
  layout: Layout,
) {
  set_time_limit(120s)
  var jukebox = Jukebox(layout), crowd = Crowd(2), longest_wait = 0
  for _ in 0..15 * 60 * ticks_per_second {
    crowd.step(edit jukebox)
    jukebox.step()
    for _, errand in jukebox.errands {
      longest_wait = max(longest_wait, jukebox.tick - errand.since)
    }
  }

  expect longest_wait < 60 * ticks_per_second
}

test "the crowd gives up on what can't be fetched, even if an arm was already sent for it" {
  var jukebox = Jukebox(:arches), crowd = Crowd(3)
  for tick in 0..60 * ticks_per_second {
    if tick == 40 * ticks_per_second {
      jukebox.remove_rail(1)
      jukebox.remove_rail(0)
    }

    crowd.step(edit jukebox)
    jukebox.step()
    expect jukebox.requests.waiting.count((_, request) => not request.is_in_reach) == 0
  }
}

test "the crowd is served beside a full list of the viewer's requests, and pushes none out" {
  var jukebox = Jukebox(:bare), crowd = Crowd(1)
  _ = jukebox.lay_rails([vec2(300, 450), vec2(1050, 450)])
  for k in 0..2000 {
    jukebox.request(Record.in_cell(k % 500, 20 + k / 500) else continue, :rose, :viewer)
  }

  for _ in 0..60 * ticks_per_second {
    crowd.step(edit jukebox)
    jukebox.step()
  }

  expect jukebox.tally.played > 0
  expect jukebox.requests.waiting.count((_, request) => request.asker == :viewer) == 2000
}
