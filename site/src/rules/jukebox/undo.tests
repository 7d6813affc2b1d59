import shading { Vec2, vec2 }
import ../crowd { Crowd }
import ../lineup { Carriage, gap }
import ../routes { Berth }
import ../stops
import ../../tests/helpers/jukeboxes { crew_sizes, record_at, run_jukebox, run_with_crowd }

fn lay_level(edit jukebox: Jukebox, y: F32, from: F32 = 100) {
  expect jukebox.lay_rails([vec2(from, y), vec2(1250, y)])
}

fn with_level_rails(heights: [F32]) -> Jukebox {
  var jukebox = Jukebox(:bare)
  for y in heights { lay_level(edit jukebox, y) }
  jukebox
}

fn junction_points(jukebox: Jukebox) -> List<Vec2> {
  jukebox.routes.junctions.map(junction => stops.ledge_point(junction.ledge))
}

test "an arm comes back where it stood, though another has taken that spot" {
  var jukebox = with_level_rails([200])
  stood = jukebox.rails[0].lineup.carriages[3]
  jukebox.erase(:arm(0, 3))
  run_jukebox(edit jukebox, 10s)
  expect jukebox.add_arm(Berth { rail: 0, notch: stood.notch })

  others = jukebox.rails[0].arms.map(arm => arm.id)
  expect jukebox.undo() is none
  expect jukebox.rails[0].lineup.carriages.has(stood)
  expect jukebox.rails[0].arms.map(arm => arm.id).filter(id => id != stood.arm) == others
}

type Few = Int where 0 <= it < 8
type Additions = List<u8> where it.size <= 6

// The long rail's own arms are 1 to 8, so those that are added have higher numbers.
test "wherever the others have got to, an arm comes back in its order, and moves them least" (
  index: Few,
  busy_spot: u8,
  added: Additions,
  seconds: Few,
) {
  var jukebox = with_level_rails([200])
  stood = jukebox.rails[0].lineup.carriages[index]
  jukebox.erase(:arm(0, index))
  for spot in added {
    _ = jukebox.add_arm(Berth { rail: 0, notch: Int(spot) * 44 })
  }

  for k in 0..12 {
    jukebox.request(record_at(100 + F32(busy_spot) * 4 + F32(k) * 6, 150), :rose, :viewer)
  }

  run_jukebox(edit jukebox, 1s * seconds)
  before = jukebox.rails[0].lineup
  expect jukebox.undo() is none
  after = jukebox.rails[0].lineup.carriages
  crew = after.map(carriage => carriage.arm)
  expect crew.filter(arm => arm <= 8) == [1, 2, 3, 4, 5, 6, 7, 8]
  expect crew.filter(arm => arm != stood.arm) == before.carriages.map(carriage => carriage.arm)

  // No other place that keeps the order has room for it any nearer to where it stood.
  at = crew.find(stood.arm) else panic("it's back")
  for place in 0..crew.size {
    (behind, ahead) = (before.carriages[..place], before.carriages[place..])
    if behind.any(other => stood.arm < other.arm <= 8)
        or ahead.any(other => other.arm < stood.arm) {
      continue
    }

    nearest = stood.notch.clamp(behind.size * gap, before.length - ahead.size * gap)
    expect (after[at].notch - stood.notch).abs() <= (nearest - stood.notch).abs()
  }

  // One that has been pushed touches the one that pushed it.
  for k, carriage in after {
    if k != at and not before.carriages.has(carriage) {
      expect carriage.notch == after[at].notch + (k - at) * gap
    }
  }
}

test "an arm stands as near as it can, if those that I've added leave no room where it stood" {
  var jukebox = with_level_rails([200])
  stood = jukebox.rails[0].lineup.notch_of(1)
  jukebox.erase(:arm(0, 1))

  // Each of these goes behind all the others, once they have spread out and left it room.
  for _ in 0..5 {
    run_jukebox(edit jukebox, 3s)
    expect jukebox.add_arm(Berth { rail: 0, notch: 0 })
  }

  expect jukebox.rails[0].arms[5].id == 1 and stood < 6 * gap
  expect jukebox.undo() is none
  expect jukebox.rails[0].lineup.carriages[6] == Carriage { arm: 2, notch: 6 * gap }
}

test "an arm stays away if its rail has been filled since" {
  var jukebox = with_level_rails([200])
  jukebox.erase(:arm(0, 3))
  while jukebox.add_arm(Berth { rail: 0, notch: 0 }) {}
  lineup = jukebox.rails[0].lineup
  expect jukebox.undo() == :arm
  expect jukebox.rails[0].lineup == lineup and lineup.carriages.size == 14
}

test "a rail that comes back is joined to a newer one, as any two that near would be" {
  var jukebox = with_level_rails([200])
  jukebox.erase(:rails([0]))
  lay_level(edit jukebox, 350)
  expect jukebox.undo() is none
  expect crew_sizes(jukebox) == [8, 8] and jukebox.ledges() == with_level_rails([200, 350]).ledges()
  expect junction_points(jukebox).map(point => point.y) == [275, 275, 275, 275, 275]
}

test "a rail stays away if a newer one crosses it, lies on it or runs too close, and others return" {
  var jukebox = with_level_rails([200, 400])
  lower = jukebox.rails[1]
  jukebox.erase(:rails([0, 1]))
  (from, to) = each(
    (vec2(675, 100), vec2(675, 300)),
    (vec2(100, 200), vec2(1250, 200)),
    (vec2(100, 251), vec2(1250, 251)),
  )
  expect jukebox.lay_rails([from, to])
  newer = jukebox.rails[0]
  expect jukebox.undo() == :rail
  expect jukebox.rails == [lower, newer]
}

test "a rail comes back as near to a newer one as it could be drawn" {
  var jukebox = with_level_rails([200])
  jukebox.erase(:rails([0]))
  lay_level(edit jukebox, 252)
  expect jukebox.undo() is none and crew_sizes(jukebox) == [8, 8]
}

test "the ledges that joined a rail come back, where drawing it afresh would put them elsewhere" {
  // A short rail was in the way when the two were joined.
  var jukebox = with_level_rails([200])
  expect jukebox.lay_rails([vec2(60, 300), vec2(160, 300)])
  lay_level(edit jukebox, 400)
  jukebox.erase(:rails([1]))
  joined = junction_points(jukebox)
  expect joined != junction_points(with_level_rails([200, 400]))

  jukebox.erase(:rails([each(0, 1)]))
  if each(true, false) { expect jukebox.lay_rails([vec2(620, 670), vec2(730, 670)]) }
  expect jukebox.undo() is none and junction_points(jukebox) == joined
}

test "the ledges that were built across a rail's place go when it comes back" {
  var jukebox = with_level_rails([200, 300, 400])
  ledges = jukebox.ledges()
  jukebox.erase(:rails([1]))
  expect junction_points(jukebox).any(point => point.y == 300)
  expect jukebox.undo() is none and jukebox.ledges() == ledges
}

// ## Discs

// Runs until all is quiet, and returns the turntables that the record was played on meanwhile.
fn plays_of(record: Record, edit jukebox: Jukebox) -> List<Deck> {
  var plays = List<Deck>()
  while jukebox.errands.size + jukebox.requests.waiting.size > 0 {
    was = jukebox.records.place_of(record)
    jukebox.step()
    if was is :turntable(deck, :platter) and jukebox.records.place_of(record) != was {
      plays.push(deck)
    }

    expect jukebox.tick < 300 * ticks_per_second
  }

  expect jukebox.records.away.size == 0
  plays
}

const song = record_at(700, 150)

// The song is on its way to Rose, or home from there, when the arm that holds it is erased.
fn drop_the_song(asker: Asker, is_played: Bool = false) -> (Jukebox, Place) {
  var jukebox = with_level_rails([200])
  jukebox.request(song, :rose, asker)
  while jukebox.records.place_of(song) is not :hand(_)
      or jukebox.errands[song].is_played != is_played {
    jukebox.step()
  }

  hand = jukebox.records.place_of(song)
  erase_the_holder_of(edit jukebox, song)
  (jukebox, hand)
}

fn wait_for(edit jukebox: Jukebox, is_done: fn(Jukebox) -> Bool) {
  while not is_done(jukebox) {
    jukebox.step()
    expect jukebox.tick < 300 * ticks_per_second
  }
}

test "a disc comes back to its hand, though another arm is on its way for it" (asker: Asker) {
  var (jukebox, hand) = drop_the_song(asker)
  wait_for(edit jukebox, now => now.job_for(song) is not none)
  expect jukebox.undo() is none
  expect jukebox.records.place_of(song) == hand and jukebox.is_mine(song) == (asker == :viewer)
  expect plays_of(song, edit jukebox) == [:rose]
}

test "a disc that had been played comes back, and only goes home" (asker: Asker) {
  var (jukebox, hand) = drop_the_song(asker, is_played: true)
  run_jukebox(edit jukebox, 60s)
  expect jukebox.undo() is none
  expect jukebox.records.place_of(song) == hand and not jukebox.is_mine(song)
  expect plays_of(song, edit jukebox) == []
}

test "a disc that has been fetched since stays where it is, and isn't played twice" (asker: Asker) {
  var (jukebox, _) = drop_the_song(asker)
  place = each(Place.turntable(:rose, :platter), :turntable(:rose, :played), :slot)
  wait_for(edit jukebox, now => now.records.away.has(song))
  wait_for(edit jukebox, now => now.records.place_of(song) == place)
  expect jukebox.undo() == :disc
  expect crew_sizes(jukebox) == [8] and jukebox.records.place_of(song) == place
  _ = plays_of(song, edit jukebox)
  expect jukebox.tally.played == 1
}

test "a disc that I've taken back stays in its slot" {
  var (jukebox, _) = drop_the_song(:viewer)
  jukebox.take_back()
  expect jukebox.undo() == :disc
  expect jukebox.records.away.size == 0 and not jukebox.is_mine(song)
}

test "a disc that I've brushed since is played as I asked" (asker: Asker, is_played: Bool) {
  var (jukebox, hand) = drop_the_song(asker, is_played: is_played)
  deck = each(Deck.rose, :violet)
  jukebox.request(song, deck, :viewer)
  if each(true, false) { wait_for(edit jukebox, now => now.errands.has(song)) }

  is_same_request = asker == :viewer and not is_played and deck == :rose
  expect jukebox.undo() == if is_same_request { none } else { some(Shortfall.disc) }
  expect jukebox.records.place_of(song) == if is_same_request { hand } else { Place.slot }
  expect jukebox.is_mine(song) and plays_of(song, edit jukebox) == [deck]
}

test "a disc that was bound for a ledge that has gone since finds another way" {
  var jukebox = with_level_rails([200, 400])
  record = record_at(700, 480)
  jukebox.request(record, :rose, :viewer)
  while jukebox.records.place_of(record) is not :hand(_) { jukebox.step() }
  ledge = jukebox.job_for(record)?.leg.to.place else panic("it's being carried")
  erase_the_holder_of(edit jukebox, record)
  lay_level(edit jukebox, 300)
  expect not jukebox.ledges().has(ledge)

  expect jukebox.undo() is none and jukebox.records.place_of(record) is :hand(_)
  expect plays_of(record, edit jukebox) == [:rose]
}

test "the crowd's discs come back, but the requests that it gave up don't" {
  var jukebox = Jukebox(:serpent), crowd = Crowd(3)
  run_with_crowd(edit jukebox, edit crowd, 30s)
  records = jukebox.records
  expect jukebox.requests.waiting.size > 0
  jukebox.erase(:rails([0]))
  if each(true, false) { jukebox.switch_crowd(false) }
  expect jukebox.undo() is none
  expect jukebox.records == records and jukebox.requests.waiting.size == 0
}

// ## A full list of requests

// None of these is in reach, so they all wait.
fn far_record(k: Int) -> Record { record_at(F32(k % 500) * 2, 450 + F32(k / 500) * 9) }

fn fill_the_list(edit jukebox: Jukebox) {
  for k in 0..2000 { jukebox.request(far_record(k), :mint, :viewer) }
}

fn mine_waiting(jukebox: Jukebox) -> Map<Record, Deck> {
  Map.of(jukebox.requests.waiting.into_list(), ((record, request)) => (record, request.deck))
}

// The song is dropped while the list is full, which pushes out the first in line.
fn push_out_the_first(edit jukebox: Jukebox) {
  jukebox.request(song, :rose, :viewer)
  while jukebox.records.place_of(song) is not :hand(_) { jukebox.step() }
  fill_the_list(edit jukebox)
  jukebox.erase(:rails([0]))
  expect not jukebox.is_mine(far_record(0))
}

test "a request that the erasure pushed out of a full list is mine again" {
  var jukebox = with_level_rails([200])
  push_out_the_first(edit jukebox)
  expect jukebox.undo() is none and jukebox.is_mine(song)
  expect mine_waiting(jukebox) == Map.of(List.filled_by(2000, far_record), far => (far, Deck.mint))
}

test "giving back a request that was pushed out never costs me a newer one, or undoes Take back" {
  var jukebox = with_level_rails([200])
  push_out_the_first(edit jukebox)
  match each("refill", "brush it again", "take back") {
    "refill" => {
      for k in 2000..4000 { jukebox.request(far_record(k), :amber, :viewer) }
    }
    "brush it again" => jukebox.request(far_record(0), :amber, :viewer)
    else => jukebox.take_back()
  }

  waiting = mine_waiting(jukebox).filter((record, _) => record != song)
  _ = jukebox.undo()
  expect mine_waiting(jukebox) == waiting
}

test "a request that was pushed out isn't given back if its record has been played since" {
  var jukebox = with_level_rails([200])
  jukebox.request(song, :rose, :viewer)
  while jukebox.records.place_of(song) is not :hand(_) { jukebox.step() }
  pushed_out = record_at(400, 150)
  jukebox.request(pushed_out, :violet, :viewer)
  for k in 0..1999 { jukebox.request(far_record(k), :mint, :viewer) }
  erase_the_holder_of(edit jukebox, song)
  expect not jukebox.is_mine(pushed_out)

  jukebox.request(pushed_out, :violet, each(Asker.viewer, :crowd))
  wait_for(edit jukebox, now => now.tally.played == 2 and now.errands.size == 0)
  _ = jukebox.undo()
  expect jukebox.requests.count_mine() < 2000 and not jukebox.is_mine(pushed_out)
}

test "a disc whose ledge makes way for a rail that's back is still played, and pushes out nothing" {
  var jukebox = with_level_rails([200, 300, 400])
  jukebox.erase(:rails([1]))
  record = record_at(700, 490)
  jukebox.request(record, :rose, :viewer)
  while jukebox.records.place_of(record) is not :ledge(_, 300) { jukebox.step() }
  for k in 0..2000 { jukebox.request(far_record(k + 3500), :amber, :viewer) }

  waiting = mine_waiting(jukebox)
  expect jukebox.undo() is none and waiting.size == 2000
  expect jukebox.records.place_of(record) == :slot and mine_waiting(jukebox) == waiting
  jukebox.take_back()
  expect plays_of(record, edit jukebox) == [:rose]
}
