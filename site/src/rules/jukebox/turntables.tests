import shading { vec2 }
import ../../tests/helpers/jukeboxes { record_at }

test "records play in the order that they come, and one that has waited still gets its full time" {
  var jukebox = Jukebox(:bare), arrivals = List<Record>(), ticks_played = Map<Record, Int>()
  _ = jukebox.lay_rails([vec2(560, 520), vec2(800, 520)])
  for k in 0..5 {
    jukebox.request(record_at(600 + F32(k) * 8, 480), :mint, :viewer)
  }

  for _ in 0..40 * ticks_per_second {
    jukebox.step()
    for record, place in jukebox.records.away {
      if place is :turntable(_, _) and not arrivals.has(record) { arrivals.push(record) }
      if place is :turntable(_, :platter) { ticks_played.get_or_insert(record, 0) += 1 }
    }
  }

  expect ticks_played.keys() == arrivals
  expect ticks_played.values() == [180, 180, 180, 180, 600]
}

// How many ticks a record plays for, and how far into that another is first in line. The other is
// requested `delay` ticks after the first starts to play, and may be for another turntable.
fn time_a_play(delay: Int, deck: Deck) -> (Int, Int?) {
  var jukebox = Jukebox(:bare), ticks = 0, rival_since: Int? = none
  (record, rival) = (record_at(680, 480), record_at(620, 480))
  _ = jukebox.lay_rails([vec2(560, 520), vec2(1150, 520)])
  jukebox.request(record, :mint, :viewer)
  run_until(edit jukebox, record, place => place == :turntable(:mint, :platter))
  while jukebox.records.place_of(record) == :turntable(:mint, :platter) and ticks < 1000 {
    if ticks == delay { jukebox.request(rival, deck, :viewer) }
    jukebox.step()
    ticks += 1
    if rival_since is none and jukebox.records.place_of(rival) is :turntable(_, _) {
      rival_since = ticks
    }
  }

  (ticks, rival_since)
}

test "a record plays for ten seconds, unless another is waiting for the same turntable" {
  expect time_a_play(1000, :mint) == (600, none)
  (ticks, rival_since) = time_a_play(0, :azure)
  expect ticks == 600 and (rival_since else 600) < 500
}

test "a record that's waiting cuts a play short, but never to less than three seconds" {
  (ticks, rival_since) = time_a_play(0, :mint)
  expect ticks == 180 and (rival_since else 180) < 120

  // Each turntable is looked at on every fifth tick.
  (later_ticks, some(later_since)) = time_a_play(300, :mint) else panic("the rival never came")
  expect later_since < later_ticks <= later_since + 5
}

// A record comes every half second. This gives each play's place in that order, and its ticks.
fn plays_on_rose(askers: [Asker]) -> List<(Int, Int)> {
  var jukebox = Jukebox(:bare), plays = Map<Int, Int>()
  for tick in 0..60 * ticks_per_second {
    if tick % 30 == 0 and askers.get(tick / 30) is some(asker) {
      deliver_to_rose(edit jukebox, record_at(F32(tick / 30) * 2, 300), asker)
    }

    jukebox.step()
    playing = jukebox.first_in(:turntable(:rose, :platter)) else continue
    plays.get_or_insert(playing.column, 0) += 1
  }

  plays.into_list()
}

test "a turntable takes mine first, and only cuts mine short for another of mine" {
  expect plays_on_rose([:crowd, :crowd, :viewer, :viewer])
    == [(0, 180), (2, 180), (3, 600), (1, 600)]
  expect plays_on_rose([:viewer, :crowd, :crowd]) == [(0, 600), (1, 180), (2, 600)]
  expect plays_on_rose([:crowd, :viewer]) == [(0, 180), (1, 600)]
}
