// A viewer draws, erases, undoes and brushes while the crowd keeps the arms busy.
import random
import shading { Vec2, direction, vec2 }
import ./collection { Place }
import ./crowd { Crowd }
import ./jukebox { Jukebox, ticks_per_second }
import ./layouts { Layout }
import ./rail { Event }
import ./routes { Berth }
import ./stops
import ./wall { Deck, Record }

type Meddling =
  | lay(u8, u8, u8, u8)
  | scribble
  | add_arm(u8, u16)
  | fill_with_arms(u8)
  | remove_arm(u8, u8)
  | remove_rail(u8)
  | slash(u8)
  | undo
  | brush(Deck)
  | brush_over_others(Deck)
  | take_back
  | switch_crowd(Bool)

// Each meddling is followed by that many ticks.
type Session = List<(Meddling, u8)> where it.size <= 12

// `owed` is the viewer's own list of what they've asked for, and haven't yet heard to the end.
// `seen_in_order` has each two arms that have ever shared a rail, the one nearer its start first.
data Visit {
  jukebox: Jukebox,
  crowd: Crowd?,
  rng: random.Rng,
  owed: Map<Record, Deck> = Map(),
  seen_in_order: Set<(Int, Int)> = Set(),
}

fn Visit.any_point(edit self) -> Vec2 {
  (x, y) = @rng.float32_pair()
  vec2(x, y) * wall.size
}

fn Visit.request(edit self, record: Record, deck: Deck) {
  if not @jukebox.errands.has(record) { @owed[record] = deck }
  @jukebox.request(record, deck, :viewer)
}

fn Visit.brush(edit self, deck: Deck) {
  for _ in 0..5 { @request(Record.under(@any_point()) else continue, deck) }
}

// It bends one way and then another, and may loop or leave the wall.
fn Visit.scribble(edit self) -> List<Vec2> {
  var line: List<Vec2> = [@any_point()], (angle, bend) = @rng.normal32_pair()
  for k in 0..10 + @rng.below(80) {
    if k % 10 == 0 { bend = @rng.normal32_pair().0 }
    angle += bend * 0.2
    line.push(line[k] + direction(angle) * 20)
  }

  line
}

fn Visit.meddle(edit self, meddling: Meddling) {
  count = @jukebox.rails.size
  match meddling {
    :lay(x, y, to_x, to_y) => {
      _ = @jukebox.lay_rails([vec2(F32(x) * 6, F32(y) * 3), vec2(F32(to_x) * 6, F32(to_y) * 3)])
    }
    :scribble => {
      line = @scribble()
      _ = @jukebox.lay_rails(line)
    }
    :brush(deck) => @brush(deck)
    :brush_over_others(deck) => {
      taken = [@jukebox.requests.waiting.keys().last(), @jukebox.errands.keys().last()]
      for record in taken { @request(record else continue, deck) }
    }
    :take_back => {
      sent_for = @jukebox.errands
      @owed.retain((record, _) => sent_for.has(record))
      @jukebox.take_back()
    }
    :undo => @undo()
    :switch_crowd(is_on) => @jukebox.switch_crowd(is_on)
    _ if count == 0 => {}
    :add_arm(rail, notch) => _ = @jukebox.add_arm(Berth { rail: Int(rail) % count, notch })
    :fill_with_arms(rail) => {
      while @jukebox.add_arm(Berth { rail: Int(rail) % count, notch: 0 }) {}
    }
    :remove_arm(rail, arm) => {
      index = Int(rail) % count
      @jukebox.erase(:arm(index, Int(arm) % @jukebox.rails[index].arms.size))
    }
    :remove_rail(rail) => @jukebox.erase(:rails([Int(rail) % count]))
    :slash(bits) => {
      rails = List.filled_by(count, rail => rail)
      @jukebox.erase(:rails(rails.filter(rail => ((bits >> (rail % 8)) & 1) == 1)))
    }
  }
}

// That it takes away none of the viewer's requests, and revives none, is checked against `owed`.
fn Visit.undo(edit self) {
  if not @jukebox.can_undo() { return }
  before = @jukebox
  _ = @jukebox.undo()
  expect @jukebox.tally == before.tally
  for was in before.rails {
    rail = @jukebox.rails.first_where(other => other.track == was.track) else panic("it's gone")
    crew = was.arms.map(arm => arm.id)
    expect rail.arms.map(arm => arm.id).filter(id => crew.has(id)) == crew
  }

  for record, request in @jukebox.requests.waiting {
    expect before.requests.waiting.get(record)?.asker == request.asker
  }

  tracks = @jukebox.tracks()
  for later, laid in tracks {
    for earlier in tracks[..later] {
      expect laid.points.all(point => earlier.nearest(point).distance > 51)
    }
  }
}

// Each erasure is also undone at once, on a copy, as if the viewer had paused.
fn Visit.expect_any_erasure_to_be_undoable(self, before: Jukebox) {
  if count_arms(@jukebox) >= count_arms(before) { return }
  var undone = copy @jukebox
  expect undone.can_undo() and undone.undo() is none and not undone.can_undo()
  expect undone.tracks() == before.tracks() and undone.ledges() == before.ledges()
  expect undone.rails.map(rail => rail.lineup) == before.rails.map(rail => rail.lineup)
  expect undone.records == before.records
  for record, _ in before.records.away {
    (now, was) = (undone.errands[record], before.errands[record])
    expect undone.point_of(record) == before.point_of(record)
    expect (now.deck, now.asker, now.is_played) == (was.deck, was.asker, was.is_played)
  }

  expect @owed.all((record, _) => undone.is_mine(record))
}

fn count_arms(jukebox: Jukebox) -> Int { jukebox.rails.sum(rail => rail.arms.size) }

fn Visit.run_ticks(edit self, ticks: Int) {
  for _ in 0..ticks {
    if edit @crowd is some(listeners) { listeners.step(edit @jukebox) }
    on_platters = @jukebox.records.away.filter((_, place) => place is :turntable(_, :platter))
    in_racks = @jukebox.records.away.filter((_, place) => place is :turntable(_, :waiting))
    @jukebox.step()
    for event in @jukebox.events { @expect_hand_at_disc(event) }
    @expect_mine_to_start_first(in_racks)
    for record, place in on_platters {
      if @jukebox.records.place_of(record) != place and @owed.swap_remove(record) is some(deck) {
        expect place == :turntable(deck, :platter)
      }
    }
  }

  @expect_every_record_accounted_for()
  @expect_every_request_accounted_for()
  @expect_no_arm_to_have_passed_another()
}

fn Visit.expect_no_arm_to_have_passed_another(edit self) {
  for rail in @jukebox.rails {
    for index, later in rail.arms {
      for earlier in rail.arms[..index] {
        expect not @seen_in_order.has((later.id, earlier.id))
        @seen_in_order.add((earlier.id, later.id))
      }
    }
  }
}

fn Visit.expect_mine_to_start_first(self, in_racks: Map<Record, Place>) {
  for record, rack in in_racks {
    if @jukebox.records.place_of(record) == rack or @owed.has(record) { continue }
    expect not in_racks.any((other, place) => place == rack and @owed.has(other))
  }
}

// A ledge takes its discs with it, so it only goes if it's in reach of a rail that came or went.
fn Visit.expect_other_ledges_to_stay(self, before: Jukebox) {
  (tracks, ledges) = (@jukebox.tracks(), @jukebox.ledges())
  changed = (tracks + before.tracks()).filter(laid => tracks.has(laid) != before.tracks().has(laid))
  for ledge in before.ledges() {
    expect ledges.has(ledge)
      or changed.any(laid => laid.nearest(stops.ledge_point(ledge)).distance < 107)
  }
}

fn Visit.expect_hand_at_disc(self, event: Event) {
  record = event.leg.record
  place = if event.deed is :picked_up(_) {
    event.leg.from.place
  } else {
    @jukebox.records.place_of(record)
  }

  point = stops.resting_point(record, place)
  for rail in @jukebox.rails {
    index = rail.arms.find_where(arm => arm.id == event.arm) else continue
    expect (rail.hand_point(index) - point).length() < 0.01 and event.at == point
    expect rail.arms[index].hand.length() < if place is :turntable(_, _) { 191 } else { 107 }
  }
}

// The collection can't know whether a hand or a ledge exists, or what an arm thinks it's holding.
fn Visit.expect_every_record_accounted_for(self) {
  hands = @jukebox.rails.flat_map(rail => rail.arms.map(arm => Place.hand(arm.id)))
  holders = @jukebox.ledges() + hands
  for record, place in @jukebox.records.away {
    expect @jukebox.errands.has(record) and (place is :turntable(_, _) or holders.has(place))
  }

  for rail in @jukebox.rails {
    expect not rail.arms.is_empty()
    expect rail.arms.map(arm => arm.id) == rail.lineup.carriages.map(carriage => carriage.arm)
    for arm in rail.arms {
      held = if arm.job?.carry is none { none } else { arm.job?.leg.record }
      expect @jukebox.first_in(:hand(arm.id)) == held
      if arm.job is some(job) { expect job.leg.is_mine == @owed.has(job.leg.record) }
      expect arm.promised.all(leg => leg.is_mine == @owed.has(leg.record))
    }
  }
}

// The jukebox is to play just what the viewer is owed, each on the right turntable.
fn Visit.expect_every_request_accounted_for(self) {
  var to_play = Map<Record, Deck>()
  for record, errand in @jukebox.errands {
    if errand.asker == :viewer and not errand.is_played { to_play[record] = errand.deck }
  }

  for record, request in @jukebox.requests.waiting {
    expect not @jukebox.errands.has(record)
    if request.asker == :viewer {
      to_play[record] = request.deck
    } else {
      expect request.is_in_reach and @jukebox.requests.has_crowd
    }
  }

  expect to_play == @owed
}

fn visit(layout: Layout, seed: Int, session: [(Meddling, u8)]) {
  var viewer = Visit { jukebox: Jukebox(layout), crowd: Crowd(seed), rng: random.new(seed) }
  for deck in Deck.all { viewer.brush(deck) }
  viewer.run_ticks((3 + seed % 16) * ticks_per_second)
  for (meddling, ticks) in session {
    before = viewer.jukebox
    viewer.meddle(meddling)
    viewer.expect_any_erasure_to_be_undoable(before)
    viewer.expect_other_ledges_to_stay(before)
    viewer.run_ticks(0)
    viewer.run_ticks(ticks)
  }

  viewer.crowd = none
  deadline = viewer.jukebox.tick + 500 * ticks_per_second
  while viewer.jukebox.errands.size > 0
      or viewer.jukebox.requests.waiting.any((_, request) => request.is_in_reach) {
    viewer.run_ticks(ticks_per_second)
    expect viewer.jukebox.tick < deadline
  }

  expect viewer.jukebox.records.away.size == 0
  for record, deck in viewer.owed { expect not viewer.jukebox.routes.is_in_reach(record, deck) }
}

test "however the viewer meddles, every request in reach is played, and every record comes home" (
  layout: Layout,
  seed: u16,
  session: Session,
) {
  set_time_limit(120s)
  visit(layout, seed, session)
}

// Generated sessions are mostly short, and seldom build a tangle of rails.
test "all is played and comes home after a long visit, with many rails drawn freehand" (
  layout: Layout,
  seed: u16,
) {
  set_time_limit(120s)
  var rng = random.new(seed)
  session = List.filled_by(40, _ => {
    (rail, deck) = (u8(rng.below(256)), Deck.all[rng.below(5)])
    meddling: Meddling = match rng.below(14) {
      0 => :add_arm(rail, u16(rng.below(9000)))
      1 => :fill_with_arms(rail)
      2 | 3 => :remove_arm(rail, u8(rng.below(256)))
      4 => :remove_rail(rail)
      5 | 6 => :brush(deck)
      7 => :brush_over_others(deck)
      8 => :take_back
      9 => :switch_crowd(rng.chance(0.7))
      else => :scribble
    }

    (meddling, u8(rng.below(4) * rng.below(80)))
  })

  visit(layout, seed, session)
}

// Here each erasure is undone, after some time and some other meddling.
test "all is played and comes home for a viewer who keeps undoing" (layout: Layout, seed: u16) {
  set_time_limit(120s)
  var rng = random.new(seed)
  session = List.filled_by(40, k => {
    (rail, deck) = (u8(rng.below(256)), Deck.all[rng.below(5)])
    meddling: Meddling = match (k % 4, rng.below(8)) {
      (0, 0..=2) => :slash(rail)
      (0, 3) => :remove_rail(rail)
      (0, _) => :remove_arm(rail, u8(rng.below(256)))
      (3, _) => :undo
      (_, 0) => :fill_with_arms(rail)
      (_, 1) => :brush(deck)
      (_, 2) => :brush_over_others(deck)
      (_, 3) => :take_back
      (_, 4) => :switch_crowd(rng.chance(0.7))
      else => :scribble
    }

    (meddling, u8(rng.below(4) * rng.below(80)))
  })

  visit(layout, seed, session)
}
