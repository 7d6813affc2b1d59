import random
import shading { vec2 }
import ../tests/helpers/jukeboxes { record_at, run_jukebox }

fn request_at_random(edit jukebox: Jukebox, count: Int, seed: Int) {
  var rng = random.new(seed)
  for k in 0..count {
    record = Record.in_cell(rng.below(wall.columns), rng.below(wall.shelves)) else continue
    jukebox.request(record, Deck.all[k % Deck.all.size], :viewer)
  }
}

fn is_at_rest(jukebox: Jukebox) -> Bool {
  jukebox.errands.size == 0
    and not jukebox.requests.waiting.any((_, request) => request.is_in_reach)
}

test "a requested record crosses the wall, plays on its own turntable, and comes home" {
  var jukebox = Jukebox(:arches), places: List<Place> = [:slot], handovers = 0
  record = record_at(880, 560)
  jukebox.request(record, :rose, :viewer)
  for _ in 0..60 * ticks_per_second {
    jukebox.step()
    place = jukebox.records.place_of(record)
    if places.last() != place { places.push(place) }
    handovers += jukebox.events.count(event => event.deed is :left_for_neighbor)
  }

  expect places.filter(place => place is :turntable(_, _))
    == [:turntable(:rose, :waiting), :turntable(:rose, :platter), :turntable(:rose, :played)]
  expect places.last() == :slot and is_at_rest(jukebox)
  expect jukebox.tally.played == 1 and jukebox.tally.relayed == handovers and handovers > 0
  expect jukebox.tally.relayed + jukebox.tally.carried == places.count(place => place is :hand(_))
}

test "every request in reach is played, however many come at once" (layout: Layout) {
  var jukebox = Jukebox(layout)
  request_at_random(edit jukebox, 80, 1)
  in_reach = jukebox.requests.waiting.count((_, request) => request.is_in_reach)
  while not is_at_rest(jukebox) and jukebox.tick < 600 * ticks_per_second {
    run_jukebox(edit jukebox, 1s)
  }

  expect jukebox.tally.played == in_reach and jukebox.records.away.size == 0
}

test "the viewer's request goes ahead of the crowd's" {
  var jukebox = Jukebox(:arches)
  for k in 0..30 {
    jukebox.request(record_at(600 + F32(k) * 2, 200), :mint, :crowd)
  }

  run_jukebox(edit jukebox, 2s)
  jukebox.request(record_at(300, 300), :mint, :viewer)
  run_jukebox(edit jukebox, 1s)
  expect jukebox.errands.has(record_at(300, 300)) and jukebox.errands.size == 8
}

test "no more than fourteen discs are out for one turntable, however many are requested" {
  var jukebox = Jukebox(:arches)
  for k in 0..30 {
    jukebox.request(record_at(600 + F32(k) * 2, 200), :mint, :viewer)
  }

  run_jukebox(edit jukebox, 2s)
  expect jukebox.errands.size == 14
}

test "a new rail that doesn't reach the viewer's request leaves it waiting" {
  var jukebox = Jukebox(:bare)
  jukebox.request(record_at(680, 100), :mint, :viewer)
  before = jukebox.requests
  expect jukebox.lay_rails([vec2(200, 200), vec2(200, 500)])
  expect jukebox.requests == before and before.waiting.size == 1
}

test "when a rail goes, the viewer's requests wait for another, and the crowd's are dropped" {
  var jukebox = Jukebox(:serpent)
  jukebox.request(record_at(680, 100), :rose, :viewer)
  jukebox.request(record_at(700, 100), :rose, :crowd)
  expect jukebox.requests.waiting.size == 2
  jukebox.remove_rail(0)
  expect jukebox.requests.waiting.into_list() == [
    (record_at(680, 100), Request { deck: :rose, asker: :viewer, since: 0, is_in_reach: false }),
  ]
}

test "a request that's out of reach waits, and is played once a rail is drawn to it" {
  var jukebox = Jukebox(:bare)
  jukebox.request(record_at(680, 100), :mint, :viewer)
  run_jukebox(edit jukebox, 5s)
  expect jukebox.requests.waiting.size == 1 and jukebox.errands.size == 0
  expect jukebox.lay_rails([vec2(670, 150), vec2(670, 530)])
  expect not jukebox.lay_rails([vec2(690, 150), vec2(690, 530)])
  run_jukebox(edit jukebox, 30s)
  expect jukebox.tally.played == 1 and is_at_rest(jukebox)
}

fn run_until(edit jukebox: Jukebox, record: Record, is_wanted: fn(Place) -> Bool) {
  while not is_wanted(jukebox.records.place_of(record)) {
    jukebox.step()
    expect jukebox.tick < 120 * ticks_per_second
  }
}

test "a disc whose rail is taken away goes back to its slot, and is still wanted" {
  var jukebox = Jukebox(:serpent)
  (record, deck) = (record_at(680, 100), Deck.all[each(0..5)])
  jukebox.request(record, deck, :viewer)
  run_until(edit jukebox, record, place => place is :hand(_))
  jukebox.remove_rail(0)
  expect jukebox.records.place_of(record) == :slot and jukebox.errands.size == 0
  expect jukebox.requests.waiting.get(record)
    == Request { deck, asker: :viewer, since: jukebox.tick, is_in_reach: false }
}

test "a disc that has played isn't wanted again, if it loses its hand or its way home" {
  var jukebox = Jukebox(:serpent)
  record = record_at(680, 100)
  jukebox.request(record, :rose, :viewer)
  run_until(edit jukebox, record, place => place == :turntable(:rose, :played))
  if each(true, false) { run_until(edit jukebox, record, place => place is :hand(_)) }
  jukebox.remove_rail(0)
  jukebox.step()
  expect jukebox.records.place_of(record) == :slot and jukebox.errands.size == 0
  expect jukebox.requests.waiting.size == 0 and jukebox.tally.played == 1
}

test "the crowd's disc is fetched again if it loses its arm, but not its way" {
  var jukebox = Jukebox(:serpent)
  record = record_at(680, 100)
  jukebox.request(record, :amber, :crowd)
  run_until(edit jukebox, record, place => place is :hand(_))
  holder =
    jukebox.rails[0].arms.find_where(arm => arm.held() == record) else panic("it's in a hand")
  jukebox.remove_arm(0, holder)
  expect jukebox.requests.waiting.get(record)
    == Request { deck: :amber, asker: :crowd, since: jukebox.tick, is_in_reach: true }
}

test "a new rail that's out of the way moves no disc, and changes no carried disc's stop" {
  var jukebox = Jukebox(:arches)
  request_at_random(edit jukebox, 80, 1)
  run_jukebox(edit jukebox, 20s)
  (records, carried) = (jukebox.records, jukebox.jobs().filter(job => job.carry is not none))
  expect records.away.any((_, place) => place is :ledge(_, _))
  expect carried.any(job => job.leg.to.place is :ledge(_, _))

  expect jukebox.lay_rails([vec2(620, 670), vec2(730, 670)])
  expect jukebox.records == records
  expect jukebox.jobs().map(job => job.leg) == carried.map(job => job.leg)
}

test "a short rail between two arches leaves a disc on their ledge at the far side of the wall" {
  var jukebox = Jukebox(:arches)
  record = record_at(1190, 330)
  jukebox.request(record, :mint, :viewer)
  junctions = jukebox.routes.junctions.map(junction => junction.ledge)
  run_until(edit jukebox, record, place => junctions.has(place))
  ledge = jukebox.records.place_of(record)
  expect stops.ledge_point(ledge).x > 1000

  expect jukebox.lay_rails([vec2(518, 124), vec2(400, 143)])
  expect jukebox.records.place_of(record) == ledge
}

test "records play in the order that they come, and one that has waited still gets its full time" {
  var jukebox = Jukebox(:bare), arrivals = List<Record>(), ticks_played = Map<Record, Int>()
  _ = jukebox.lay_rails([vec2(560, 520), vec2(800, 520)])
  for k in 0..5 {
    jukebox.request(record_at(600 + F32(k) * 8, 480), :mint, :viewer)
  }

  for _ in 0..40 * ticks_per_second {
    jukebox.step()
    for record, place in jukebox.records.away {
      if place is :turntable(_, _) and not arrivals.has(record) { arrivals.push(record) }
      if place is :turntable(_, :platter) { ticks_played.get_or_insert(record, 0) += 1 }
    }
  }

  expect ticks_played.keys() == arrivals
  expect ticks_played.values() == [180, 180, 180, 180, 600]
}

// How many ticks a record plays for, and how far into that another is first in line. The other is
// requested `delay` ticks after the first starts to play, and may be for another turntable.
fn time_a_play(delay: Int, deck: Deck) -> (Int, Int?) {
  var jukebox = Jukebox(:bare), ticks = 0, rival_since: Int? = none
  (record, rival) = (record_at(680, 480), record_at(620, 480))
  _ = jukebox.lay_rails([vec2(560, 520), vec2(1150, 520)])
  jukebox.request(record, :mint, :viewer)
  run_until(edit jukebox, record, place => place == :turntable(:mint, :platter))
  while jukebox.records.place_of(record) == :turntable(:mint, :platter) and ticks < 1000 {
    if ticks == delay { jukebox.request(rival, deck, :viewer) }
    jukebox.step()
    ticks += 1
    if rival_since is none and jukebox.records.place_of(rival) is :turntable(_, _) {
      rival_since = ticks
    }
  }

  (ticks, rival_since)
}

test "a record plays for ten seconds, unless another is waiting for the same turntable" {
  expect time_a_play(1000, :mint) == (600, none)
  (ticks, rival_since) = time_a_play(0, :azure)
  expect ticks == 600 and (rival_since else 600) < 500
}

test "a record that's waiting cuts a play short, but never to less than three seconds" {
  (ticks, rival_since) = time_a_play(0, :mint)
  expect ticks == 180 and (rival_since else 180) < 120

  // Each turntable is looked at on every fifth tick.
  (later_ticks, some(later_since)) = time_a_play(300, :mint) else panic("the rival never came")
  expect later_since < later_ticks <= later_since + 5
}

// Puts a record in Rose's rack, as an arm would.
pub fn deliver_to_rose(edit jukebox: Jukebox, record: Record, asker: Asker) {
  jukebox.errands[record] = Errand { deck: :rose, asker, since: jukebox.tick }
  expect jukebox.records.pick_up(record, :slot, 0)
  expect jukebox.records.put_down(record, 0, :turntable(:rose, :waiting))
}

// A record comes every half second. This gives each play's place in that order, and its ticks.
fn plays_on_rose(askers: [Asker]) -> List<(Int, Int)> {
  var jukebox = Jukebox(:bare), plays = Map<Int, Int>()
  for tick in 0..60 * ticks_per_second {
    if tick % 30 == 0 and askers.get(tick / 30) is some(asker) {
      deliver_to_rose(edit jukebox, record_at(F32(tick / 30) * 2, 300), asker)
    }

    jukebox.step()
    playing = jukebox.first_in(:turntable(:rose, :platter)) else continue
    plays.get_or_insert(playing.column, 0) += 1
  }

  plays.into_list()
}

test "a turntable takes mine first, and only cuts mine short for another of mine" {
  expect plays_on_rose([:crowd, :crowd, :viewer, :viewer])
    == [(0, 180), (2, 180), (3, 600), (1, 600)]
  expect plays_on_rose([:viewer, :crowd, :crowd]) == [(0, 600), (1, 180), (2, 600)]
  expect plays_on_rose([:crowd, :viewer]) == [(0, 180), (1, 600)]
}

test "once 250 of mine have been sent for since a record was, the rest wait until it's home" {
  var jukebox = Jukebox(:arches)
  (straggler, mine, theirs) = (record_at(680, 100), record_at(300, 300), record_at(900, 300))
  jukebox.request(straggler, :rose, :crowd)
  run_jukebox(edit jukebox, 1s)
  jukebox.mine_sent_for += 249
  for record in [record_at(310, 300), mine] { jukebox.request(record, :mint, :viewer) }
  jukebox.request(theirs, :mint, :crowd)
  while jukebox.errands.has(straggler) {
    expect jukebox.requests.waiting.has(mine) and jukebox.requests.waiting.has(theirs)
    jukebox.step()
  }

  run_jukebox(edit jukebox, 1s)
  expect jukebox.mine_sent_for == 251 and jukebox.requests.waiting.size == 0
}
