import random
import shading { vec2 }
import ../crowd { Crowd }
import ../../tests/helpers/jukeboxes { record_at, run_jukebox, run_with_crowd, step_with_crowd }

test "no more than fourteen discs are out for one turntable, however many are requested" {
  var jukebox = Jukebox(:arches)
  for k in 0..30 {
    jukebox.request(record_at(600 + F32(k) * 2, 200), :mint, :viewer)
  }

  run_jukebox(edit jukebox, 2s)
  expect jukebox.errands.size == 14
}

fn any_record(edit rng: random.Rng) -> Record {
  loop {
    cell = Record.in_cell(rng.below(wall.columns), rng.below(wall.shelves))
    if cell is some(record) { return record }
  }
}

// ## Mine go first

test "the viewer's request goes ahead of the crowd's" {
  var jukebox = Jukebox(:arches)
  for k in 0..30 {
    jukebox.request(record_at(600 + F32(k) * 2, 200), :mint, :crowd)
  }

  run_jukebox(edit jukebox, 2s)
  jukebox.request(record_at(300, 300), :mint, :viewer)
  run_jukebox(edit jukebox, 1s)
  expect jukebox.errands.has(record_at(300, 300)) and jukebox.errands.size == 8
}

// Whether a request that's made after 40 s of the crowd has begun to play within `seconds`.
fn starts_within(seconds: Int, layout: Layout, trial: Int) -> Bool {
  var jukebox = Jukebox(layout), crowd = Crowd(trial), rng = random.new(1000 + trial)
  run_with_crowd(edit jukebox, edit crowd, 40s)

  deck = Deck.all[trial % Deck.all.size]
  var record = any_record(edit rng)
  while jukebox.errands.has(record) or not jukebox.routes.is_in_reach(record, deck) {
    record = any_record(edit rng)
  }

  jukebox.request(record, deck, :viewer)
  for _ in 0..seconds * ticks_per_second {
    step_with_crowd(edit jukebox, edit crowd)
    if jukebox.records.place_of(record) == :turntable(deck, :platter) { return true }
  }

  false
}

test "nine in ten of mine begin to play within 30 s on Arches, and within 60 s on Serpent" {
  set_time_limit(240s)
  (layout, seconds) = each((Layout.arches, 30), (:serpent, 60))
  expect List
      .filled_by(60, trial => starts_within(seconds, layout, trial))
      .count(is_soon => is_soon)
    >= 54
}

// ## Nobody is stranded

test "once 250 of mine have been sent for since a record was, the rest wait until it's home" {
  var jukebox = Jukebox(:arches)
  (straggler, mine, theirs) = (record_at(680, 100), record_at(300, 300), record_at(900, 300))
  jukebox.request(straggler, :rose, :crowd)
  run_jukebox(edit jukebox, 1s)
  jukebox.mine_sent_for += 249
  for record in [record_at(310, 300), mine] { jukebox.request(record, :mint, :viewer) }
  jukebox.request(theirs, :mint, :crowd)
  while jukebox.errands.has(straggler) {
    expect jukebox.requests.waiting.has(mine) and jukebox.requests.waiting.has(theirs)
    jukebox.step()
  }

  run_jukebox(edit jukebox, 1s)
  expect jukebox.mine_sent_for == 251 and jukebox.requests.waiting.size == 0
}

// Expects every record that's been sent for by now to get home in that time, and runs all of it.
fn expect_home_within(minutes: Int, edit jukebox: Jukebox, edit crowd: Crowd) {
  var out = jukebox.errands.keys()
  for _ in 0..minutes * 60 {
    run_with_crowd(edit jukebox, edit crowd, 1s)
    out.retain(record => jukebox.errands.has(record))
  }

  expect out == []
}

test "ten minutes after 2,000 requests, 400 have played, and the discs that were out are home" {
  set_time_limit(240s)
  seed = each(1, 2, 3)
  var jukebox = Jukebox(:arches), crowd = Crowd(seed), rng = random.new(1000 + seed)
  run_with_crowd(edit jukebox, edit crowd, 40s)
  for k in 0..2000 {
    jukebox.request(any_record(edit rng), Deck.all[k % Deck.all.size], :viewer)
  }

  played_before = jukebox.tally.played
  expect_home_within(10, edit jukebox, edit crowd)
  expect jukebox.tally.played - played_before >= 400
}

test "the crowd's records get their turn in a rack that mine would never leave empty" {
  set_time_limit(120s)
  var jukebox = Jukebox(:bare), crowd = Crowd(1)
  _ = jukebox.lay_rails([vec2(560, 520), vec2(800, 520)])
  while jukebox.records.away.count((_, place) => place == :turntable(:mint, :waiting)) < 2 {
    step_with_crowd(edit jukebox, edit crowd)
  }

  for k in 0..400 {
    jukebox.request(Record.in_cell(290 + k % 50, 50 + k / 50) else continue, :mint, :viewer)
  }

  expect_home_within(4, edit jukebox, edit crowd)
  expect jukebox.requests.waiting.size > 300
}
