import random
import shading { vec2 }
import ./laying
import ../tests/helpers/jukeboxes { record_at }

// The first rail runs above the mint turntable, and the others are stacked over it.
fn routes_with_rails_at(heights: [F32]) -> Routes {
  Routes(heights.flat_map(y => laying.tracks_along([vec2(500, y), vec2(860, y)], [])))
}

const mint = Place.turntable(:mint, :waiting)

// The rails that a record is sent along, until it gets to the goal or has no way on.
fn rails_taken(routes: Routes, record: Record, from: Place, goal: Place) -> List<Int> {
  var rails = List<Int>(), place = from
  while place != goal {
    (rail, leg) = routes.next_leg(record, place, goal) else break
    rails.push(rail)
    place = leg.to.place
  }

  rails
}

test "junctions stand at intervals, halfway between two rails that can both reach them" {
  expect routes_with_rails_at([520, 320]).junctions.map(junction => junction.ledge)
    == [:ledge(500, 420), :ledge(764, 420)]
  expect routes_with_rails_at([520, 300]).junctions.is_empty()
}

test "no junction reaches over a third rail" {
  expect routes_with_rails_at([520, 440, 360]).junctions.size == 4
}

test "a junction makes way for a rail that's drawn through it, and goes with either of its own" {
  [low, middle, high] = routes_with_rails_at([520, 440, 360]).tracks else panic("there are three")
  (two, three) = (Routes([low, high]), Routes([low, high, middle]))
  expect two.with_tracks([low, high, middle]).junctions == three.junctions
  expect three.with_tracks([high, middle]).junctions == Routes([high, middle]).junctions
}

test "a record crosses from rail to rail, there and back" {
  (routes, record) = (routes_with_rails_at([520, 340, 160]), record_at(700, 80))
  expect rails_taken(routes, record, :slot, mint) == [2, 1, 0]
  expect rails_taken(routes, record, :turntable(:mint, :played), :slot) == [0, 1, 2]
}

test "there's no route if the record, the turntable or a link between is out of reach" {
  routes = routes_with_rails_at([520, 160])
  expect routes.next_leg(record_at(700, 430), :slot, mint) is not none
  expect routes.next_leg(record_at(700, 400), :slot, mint) is none
  expect routes.next_leg(record_at(700, 430), :slot, :turntable(:rose, :waiting)) is none
  expect routes.next_leg(record_at(700, 80), :slot, mint) is none
}

test "a rail only serves a turntable if it can reach both of its racks" {
  routes = Routes(laying.tracks_along([vec2(500, 300), vec2(500, 520)], []))
  rack = stops.turntable_point(:mint, :waiting)
  expect routes.berths_within(turntable_reach, rack).size == 1
  expect routes.next_leg(record_at(520, 400), :slot, mint) is none
}

test "no junction stands in a turntable's niche" {
  tracks = [F32(530), 680].flat_map(y => laying.tracks_along([vec2(620, y), vec2(860, y)], []))
  expect Routes(tracks).junctions.map(junction => junction.ledge) == [:ledge(772, 605)]
}

test "where four rails point at one ledge, a record goes straight across it" {
  center = vec2(675, 300)
  spokes = [vec2(-1, 0), vec2(1, 0), vec2(0, -1), vec2(0, 1)]
  routes =
    Routes(spokes.flat_map(out => laying.tracks_along([center + out * 80, center + out * 240], [])))
  expect routes.junctions.count(junction => junction.ledge == :ledge(675, 300)) == 2
  expect rails_taken(routes, record_at(680, 70), :slot, mint) == [2, 3]
}

test "a record is in reach just when its legs lead to the turntable, and then they lead home" (
  seed: u16,
) {
  var rng = random.new(seed), routes = Routes([])
  for _ in 0..12 {
    line = List.filled_by(2, _ => vec2(F32(rng.below(1350)), F32(rng.below(720))))
    routes = routes.with_tracks(routes.tracks + laying.tracks_along(line, routes.tracks))
    record = Record.in_cell(rng.below(wall.columns), rng.below(wall.shelves)) else continue
    expect routes.decks_in_reach(record)
      == Deck.all.filter(deck => routes.is_in_reach(record, deck))
    for deck in Deck.all {
      is_in_reach = routes.is_in_reach(record, deck)
      expect is_in_reach == gets_there(routes, record, :slot, :turntable(deck, :waiting))
      expect is_in_reach == gets_there(routes, record, :turntable(deck, :played), :slot)
    }
  }
}

fn gets_there(routes: Routes, record: Record, from: Place, goal: Place) -> Bool {
  var place = from
  for _ in 0..=routes.junctions.size {
    (_, leg) = routes.next_leg(record, place, goal) else return false
    place = leg.to.place
    if place == goal { return true }
  }

  panic("the route goes round in a circle")
}
