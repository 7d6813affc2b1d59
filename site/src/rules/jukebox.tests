import random
import ../tests/helpers/jukeboxes { record_at, run_jukebox }

// The tests in jukebox/ use these helpers too.

fn request_at_random(edit jukebox: Jukebox, count: Int, seed: Int) {
  var rng = random.new(seed)
  for k in 0..count {
    record = Record.in_cell(rng.below(wall.columns), rng.below(wall.shelves)) else continue
    jukebox.request(record, Deck.all[k % Deck.all.size], :viewer)
  }
}

fn is_at_rest(jukebox: Jukebox) -> Bool {
  jukebox.errands.size == 0
    and not jukebox.requests.waiting.any((_, request) => request.is_in_reach)
}

fn run_until(edit jukebox: Jukebox, record: Record, is_wanted: fn(Place) -> Bool) {
  while not is_wanted(jukebox.records.place_of(record)) {
    jukebox.step()
    expect jukebox.tick < 120 * ticks_per_second
  }
}

fn erase_the_holder_of(edit jukebox: Jukebox, record: Record) {
  rail = jukebox.rails.find_where(other => other.arms.any(arm => arm.held() == record))
    else panic("it's in a hand")
  index = jukebox.rails[rail].arms.find_where(arm => arm.held() == record) else panic("it's there")
  jukebox.erase(:arm(rail, index))
}

// Puts a record in Rose's rack, as an arm would.
pub fn deliver_to_rose(edit jukebox: Jukebox, record: Record, asker: Asker) {
  jukebox.errands[record] = Errand { deck: :rose, asker, since: jukebox.tick }
  expect jukebox.records.pick_up(record, :slot, 0)
  expect jukebox.records.put_down(record, 0, :turntable(:rose, :waiting))
}

test "a requested record crosses the wall, plays on its own turntable, and comes home" {
  var jukebox = Jukebox(:arches), places: List<Place> = [:slot], handovers = 0
  record = record_at(880, 560)
  jukebox.request(record, :rose, :viewer)
  for _ in 0..60 * ticks_per_second {
    jukebox.step()
    place = jukebox.records.place_of(record)
    if places.last() != place { places.push(place) }
    handovers += jukebox.events.count(event => event.deed is :left_for_neighbor)
  }

  expect places.filter(place => place is :turntable(_, _))
    == [:turntable(:rose, :waiting), :turntable(:rose, :platter), :turntable(:rose, :played)]
  expect places.last() == :slot and is_at_rest(jukebox)
  expect jukebox.tally.played == 1 and jukebox.tally.relayed == handovers and handovers > 0
  expect jukebox.tally.relayed + jukebox.tally.carried == places.count(place => place is :hand(_))
}

test "every request in reach is played, however many come at once" (layout: Layout) {
  var jukebox = Jukebox(layout)
  request_at_random(edit jukebox, 80, 1)
  in_reach = jukebox.requests.waiting.count((_, request) => request.is_in_reach)
  while not is_at_rest(jukebox) and jukebox.tick < 600 * ticks_per_second {
    run_jukebox(edit jukebox, 1s)
  }

  expect jukebox.tally.played == in_reach and jukebox.records.away.size == 0
}
