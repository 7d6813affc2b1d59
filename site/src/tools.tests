import shading { vec2 }
import ./tests/helpers/jukeboxes { pack_with_rails }

// Here a pixel is one of the wall's units.
pub fn spot_at(point: Vec2) -> Spot { Spot { pixel: point, point } }

fn drag(edit machine: Jukebox, tool: Tool, from: Vec2, to: Vec2, deck: Deck? = none) -> Refusal? {
  var toolbox = Toolbox { tool, deck }
  toolbox.press(:crosshair, spot_at(from))
  toolbox.move_to(spot_at(to), edit machine)
  toolbox.release(edit machine)
}

fn tap(edit machine: Jukebox, tool: Tool, at: Vec2) -> Refusal? { drag(edit machine, tool, at, at) }

test "the brush requests records along its stroke, for one turntable or for all" {
  var machine = Jukebox(:bare)
  _ = drag(edit machine, :brush, vec2(300, 300), vec2(745, 300), deck: :amber)
  expect 38 <= machine.requests.waiting.size <= 40
  for record, request in machine.requests.waiting {
    expect request.deck == :amber and (record.slot_center().y - 300).abs() < brush_radius + 5
  }

  _ = tap(edit machine, :brush, vec2(900, 400))
  expect Deck.all.all(deck => machine.requests.waiting.any((_, request) => request.deck == deck))
}

// The turntable that each of a stroke's requests is for, and whether the request is in reach.
fn deals_along(y: F32, deck: Deck?) -> Set<(Deck, Bool)> {
  var machine = Jukebox(:bare)
  expect drag(edit machine, :rail, vec2(100, 200), vec2(1250, 200)) is none
  _ = drag(edit machine, :brush, vec2(100, y), vec2(1250, y), deck: deck)
  Set.of(machine.requests.waiting.map((_, request) => (request.deck, request.is_in_reach)))
}

test "the brush deals among the turntables in reach, if there are any, unless one is chosen" {
  expect deals_along(200, none) == Set.of([(Deck.rose, true), (:violet, true)])
  expect deals_along(200, :mint) == Set.of([(Deck.mint, false)])
  expect deals_along(400, none) == Set.of(Deck.all.map(deck => (deck, false)))
}

test "hovering does nothing, and nor does a stroke that's canceled" (tool: Tool) {
  var machine = Jukebox(:bare), toolbox = Toolbox { tool }
  toolbox.move_to(spot_at(vec2(300, 300)), edit machine)
  toolbox.press(:crosshair, spot_at(vec2(500, 300)))
  toolbox.cancel()
  toolbox.move_to(spot_at(vec2(900, 300)), edit machine)
  expect toolbox.release(edit machine) is none
  expect machine.requests.waiting.size == 0 and machine.rails.is_empty()
}

test "a rail is drawn, filled with arms and erased again" {
  var machine = Jukebox(:bare)
  expect tap(edit machine, :arm, vec2(310, 300)) == :no_rail
  expect tap(edit machine, :rail, vec2(310, 300)) == :no_room
  expect drag(edit machine, :rail, vec2(300, 300), vec2(570, 300)) is none
  expect machine.rails[0].arms.size == 2

  expect tap(edit machine, :arm, vec2(310, 310)) is none
  expect machine.rails[0].carriage_point(0) == vec2(310, 300)
  expect tap(edit machine, :arm, vec2(430, 300)) == :rail_is_full

  _ = tap(edit machine, :erase, vec2(310, 300))
  expect machine.rails[0].arms.map(arm => arm.id) == [1, 2]
  _ = tap(edit machine, :erase, vec2(310, 300))
  expect machine.rails[0].arms.map(arm => arm.id) == [2]
  _ = tap(edit machine, :erase, vec2(310, 300))
  expect machine.rails.is_empty()
}

test "a slash erases just the rails that it crosses" {
  var machine = Jukebox(:arches)
  inner = machine.rails[2].track
  _ = drag(edit machine, :erase, vec2(675, 20), vec2(675, 300))
  expect machine.tracks() == [inner]
}

// What this tests is that it ends within a test's usual limit on steps, so don't raise that.
test "erasing doesn't freeze a wall that's full of rails and requests" {
  var machine = Jukebox(:bare)
  pack_with_rails(edit machine)
  for y in 120..600 by 25 {
    _ = drag(edit machine, :brush, vec2(0, F32(y)), vec2(1350, F32(y)))
  }

  expect machine.requests.waiting.size == 2000

  for _ in 0..100 {
    expect tap(edit machine, :arm, vec2(550, 300)) is none
    _ = tap(edit machine, :erase, vec2(550, 300))
  }

  _ = drag(edit machine, :erase, vec2(440, 0), vec2(440, 720))
  expect machine.rails.size < 45
}
