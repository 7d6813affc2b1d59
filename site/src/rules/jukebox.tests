import random
import shading { vec2 }

fn record_at(x: F32, y: F32) -> Record { Record.under(vec2(x, y)) else panic("that's a niche") }

fn run(edit jukebox: Jukebox, seconds: Int) {
  for _ in 0..seconds * ticks_per_second { jukebox.step() }
}

fn request_at_random(edit jukebox: Jukebox, count: Int, seed: Int) {
  var rng = random.new(seed)
  for k in 0..count {
    record = Record.in_cell(rng.below(wall.columns), rng.below(wall.shelves)) else continue
    jukebox.request(record, Deck.all[k % Deck.all.size], :viewer)
  }
}

fn is_at_rest(jukebox: Jukebox) -> Bool {
  jukebox.errands.size == 0
    and not jukebox.requests.waiting.any((_, request) => request.is_in_reach)
}

test "a requested record crosses the wall, plays on its own turntable, and comes home" {
  var jukebox = Jukebox(:arches), places: List<Place> = [:slot]
  record = record_at(880, 560)
  jukebox.request(record, :rose, :viewer)
  for _ in 0..60 * ticks_per_second {
    jukebox.step()
    place = jukebox.records.place_of(record)
    if places.last() != place { places.push(place) }
  }

  expect places.filter(place => place is :turntable(_, _))
    == [:turntable(:rose, :waiting), :turntable(:rose, :platter), :turntable(:rose, :played)]
  expect places.last() == :slot and is_at_rest(jukebox)
  expect jukebox.tally.played == 1 and jukebox.tally.relayed > 0
  expect jukebox.tally.relayed + jukebox.tally.carried == places.count(place => place is :hand(_))
}

test "every request in reach is played, however many come at once" (layout: Layout) {
  var jukebox = Jukebox(layout)
  request_at_random(edit jukebox, 80, 1)
  in_reach = jukebox.requests.waiting.count((_, request) => request.is_in_reach)
  while not is_at_rest(jukebox) and jukebox.tick < 600 * ticks_per_second { run(edit jukebox, 1) }
  expect jukebox.tally.played == in_reach and jukebox.records.away.size == 0
}

test "the viewer's request goes ahead of the crowd's" {
  var jukebox = Jukebox(:arches)
  for k in 0..30 {
    jukebox.request(record_at(600 + F32(k) * 2, 200), :mint, :crowd)
  }

  run(edit jukebox, 2)
  jukebox.request(record_at(300, 300), :mint, :viewer)
  run(edit jukebox, 1)
  expect jukebox.errands.has(record_at(300, 300)) and jukebox.errands.size == 8
}

test "when too many requests wait, the oldest lapses" {
  var jukebox = Jukebox(:bare)
  for k in 0..=requests.most_waiting {
    jukebox.request(record_at(F32(k % 500) * 2, 200 + F32(k / 500) * 9), :mint, :viewer)
  }

  expect jukebox.requests.waiting.size == requests.most_waiting
  expect not jukebox.requests.waiting.has(record_at(0, 200))
}
