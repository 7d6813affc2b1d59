import shading { vec2 }
import ./laying
import ./wall { Record }

// A level rail, 10,000 notches long, whose arms are numbered in the order given.
fn rail_with_arms(notches: [Int]) -> Rail {
  var rail = Rail(laying.tracks_along([vec2(100, 300), vec2(1100, 300)], [])[0])
  for id, notch in notches { _ = rail.add_arm(id, notch) }
  rail
}

// A leg from a slot above one notch to a ledge below another.
fn leg_between(from: Int, to: Int, shelf: Int = 25) -> Leg {
  record = Record.in_cell(50 + from / 20, shelf) else panic("there's no niche here")
  Leg {
    record,
    from: Stop { place: :slot, notch: from },
    to: Stop { place: :ledge(100 + to / 10, 380), notch: to },
  }
}

fn mine_if(is_mine: Bool, leg: Leg) -> Leg { Leg { ..leg, is_mine } }

fn run_ticks(edit rail: Rail, edit records: Collection, ticks: Int) -> List<Event> {
  var events = List<Event>()
  for _ in 0..ticks { rail.step(edit records, edit events) }
  events
}

fn story(events: [Event]) -> List<Text> {
  events.map(event => match event.deed {
    :picked_up(_) => "{event.arm} takes"
    :left_for_neighbor => "{event.arm} leaves"
    :finished_leg => "{event.arm} delivers"
  })
}

test "a disc goes the length of a rail from hand to hand" {
  var rail = rail_with_arms([1700, 5000, 8300]), records = Collection()
  leg = leg_between(1000, 9900)
  rail.book(leg)
  events = run_ticks(edit rail, edit records, 600)
  expect story(events) == ["0 takes", "0 leaves", "1 takes", "1 leaves", "2 takes", "2 delivers"]
  expect records.place_of(leg.record) == leg.to.place
}

test "a neighbor backs away from a disc that's carried directly" {
  var rail = rail_with_arms([2500, 7500]), records = Collection()
  rail.book(leg_between(2500, 8000))
  expect story(run_ticks(edit rail, edit records, 40)) == ["0 takes"]
  expect rail.arms[1].is_backing and rail.arms[1].velocity == traffic.backing_speed
  expect story(run_ticks(edit rail, edit records, 160)) == ["0 delivers"]
}

test "an arm that's fetching mine has right of way, and among equals the first to set out has" (
  is_first_mine: Bool,
  is_second_mine: Bool,
) {
  var rail = rail_with_arms([2500, 7500]), records = Collection()
  first = mine_if(is_first_mine, leg_between(2500, 6000))
  rail.book(first)
  expect story(run_ticks(edit rail, edit records, 60)) == ["0 takes"] and rail.arms[0].velocity > 0

  second = mine_if(is_second_mine, leg_between(2000, 8000))
  rail.arms[1].promised.push(second)
  var events = List<Event>(), has_backed = false
  while events.is_empty() {
    has_backed = has_backed or (rail.arms[0].is_backing and rail.arms[0].held() == first.record)
    events = run_ticks(edit rail, edit records, 1)
  }

  gives_way = is_second_mine and not is_first_mine
  expect has_backed == gives_way
  expect story(events) == [if gives_way { "1 takes" } else { "0 delivers" }]
  _ = run_ticks(edit rail, edit records, 900)
  expect [first, second].all(leg => records.place_of(leg.record) == leg.to.place)
}

test "an arm finishes its job, and then starts on mine before any that have waited longer" (
  is_ordinary_promised: Bool,
  is_mine_promised: Bool,
) {
  var rail = rail_with_arms([5000]), records = Collection()
  legs = List.filled_by(5, k => mine_if(k >= 3, leg_between(4000 + k * 100, 5000)))
  for leg in legs {
    is_promised = if leg.is_mine { is_mine_promised } else { is_ordinary_promised }
    if is_promised { rail.arms[0].promised.push(leg) } else { rail.book(leg) }
    _ = run_ticks(edit rail, edit records, 1)
  }

  delivered = run_ticks(edit rail, edit records, 900).filter(event => event.deed is :finished_leg)
  expect delivered.map(event => event.leg) == [0, 3, 4, 1, 2].map(k => legs[k])
}

test "a rail takes no more arms than its capacity, and finds room for each" {
  rail = rail_with_arms(List.filled(30, 5000))
  expect rail.arms.size == 12
  expect rail.arms.map(arm => arm.id) == rail.lineup.carriages.map(carriage => carriage.arm)
}

test "idle arms move toward where the work has lately been" {
  var rail = rail_with_arms([1700, 5000, 8300]), records = Collection()
  for k in 0..20 { rail.book(leg_between(8000 + k * 40, 9000)) }
  _ = run_ticks(edit rail, edit records, 3600)
  expect rail.arms.all(arm => arm.is_idle()) and rail.lineup.notch_of(0) > 4000
}

test "an arm that's reaching for a disc stands still, however its neighbor jostles" (
  has_mine: Bool,
) {
  var rail = rail_with_arms([2500, 7500]), records = Collection(), reaching_ticks = 0
  for k in 0..20 {
    rail.book(mine_if(has_mine and k % 3 == 0, leg_between(4800 + k * 20, 4600 + k % 2 * 800)))
  }

  for _ in 0..1200 {
    before = rail
    _ = run_ticks(edit rail, edit records, 1)
    for index, arm in before.arms {
      if arm.job?.reach is none { continue }
      expect rail.lineup.notch_of(index) == before.lineup.notch_of(index)
      reaching_ticks += 1
    }
  }

  expect reaching_ticks > 400
}

type Crew = Int where 1 <= it <= 12
type Percent = Int where 0 <= it <= 100
type Trips = List<(Percent, Percent, Bool)> where it.size <= 10

test "arms that all work at once never deadlock" (crew: Crew, trips: Trips) {
  var rail = rail_with_arms(List.filled(crew, 5000)), records = Collection()
  legs = List.filled_by(trips.size, k => {
    (from, to, is_mine) = trips[k]
    mine_if(is_mine, leg_between(from * 100, to * 100, shelf: 23 + k))
  })

  for leg in legs { rail.book(leg) }

  var seconds = 0
  while legs.any(leg => records.place_of(leg.record) != leg.to.place) {
    _ = run_ticks(edit rail, edit records, 60)
    seconds += 1
    expect seconds <= 20 * legs.size
  }

  expect records.away.size == legs.size
}

// The scheduler's winning estimate at the first pickup, and how many ticks the trip then took.
fn estimate_and_outcome(take rail: Rail, leg: Leg) -> (Int, Int) {
  var records = Collection(), events = List<Event>(), ticks = 0
  rail.book(leg)
  while events.is_empty() {
    events = run_ticks(edit rail, edit records, 1).filter(event => event.leg.record == leg.record)
  }

  :picked_up(decision) = events[0].deed else panic("a leg starts with a pickup")
  while records.place_of(leg.record) != leg.to.place {
    _ = run_ticks(edit rail, edit records, 1)
    ticks += 1
  }

  estimate = if decision.is_relayed { decision.relay?.ticks } else { decision.direct_ticks }
  (estimate else panic("there's always a way"), ticks)
}

test "on a quiet rail, the winning estimate is right to within a third of it and half a second" {
  var rail = rail_with_arms(List.filled(each(1, 2, 3, 7, 12), 5000)), records = Collection()
  _ = run_ticks(edit rail, edit records, 600)
  for from in 0..=10_000 by 1400 {
    for to in 0..=10_000 by 900 {
      (estimate, outcome) = estimate_and_outcome(rail, leg_between(from, to))
      expect (outcome - estimate).abs() <= estimate / 3 + 30
    }
  }
}

test "the estimate for mine doesn't wait for a neighbor's ordinary work, and nor does the trip" {
  var rail = rail_with_arms([2500, 5000])
  for k in 0..8 {
    rail.arms[1].promised.push(leg_between(5000 + k * 20, 5200, shelf: 26))
  }

  leg = mine_if(true, leg_between(2500, 5400))
  (estimate, outcome) = estimate_and_outcome(rail, leg)
  expect outcome < 200 and (outcome - estimate).abs() <= estimate / 3
  expect (rail.consult_scheduler(0, 5400, false).direct_ticks else 0) > 500
}

test "the scheduler is told how busy a neighbor is, and where its territory lies" {
  var rail = rail_with_arms([400, 3000])
  rail.arms[1].promised.push(leg_between(3000, 3000))
  situation = rail.situation(0, 9000, false)
  expect situation.arms == [Forecast { notch: 400 }, Forecast { notch: 3000, free_in: 64 }]
  expect situation.homes == [2500, 7500]
  expect rail.consult_scheduler(0, 9000, false) == situation.decide()
}

test "an arm is put back just where it stood, unless the rail is full" {
  // These twelve are so evenly spread that `add_arm` would find no spot among them.
  var rail = Rail(laying.tracks_along([vec2(100, 300), vec2(1145, 300)], [])[0])
  for id in 0..12 { _ = rail.add_arm(id, 420 + id * 870) }
  expect rail.capacity() == 13 and not rail.add_arm(12, 5000)

  // Neither of these ever shared the rail with the twelve.
  var was = Rail(rail.track)
  for id in [12, 13] { _ = was.add_arm(id, (id - 11) * 5000) }
  was.arms[0].hand = vec2(3, 40)
  expect rail.put_back_arm(was, 0)
  expect rail.arms[6].id == 12 and rail.hand_point(6) == vec2(603, 340)
  expect not rail.put_back_arm(was, 1)
}
