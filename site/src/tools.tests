import shading { vec2 }

// Here a pixel is one of the wall's units.
pub fn spot_at(point: Vec2) -> Spot { Spot { pixel: point, point } }

fn drag(edit machine: Jukebox, tool: Tool, from: Vec2, to: Vec2, deck: Deck? = none) -> Refusal? {
  var toolbox = Toolbox { tool, deck }
  toolbox.press(:crosshair, spot_at(from))
  toolbox.move_to(spot_at(to), edit machine)
  toolbox.release(edit machine)
}

test "the brush requests records along its stroke, for one turntable or for all" {
  var machine = Jukebox(:bare)
  _ = drag(edit machine, :brush, vec2(300, 300), vec2(745, 300), deck: :amber)
  expect 38 <= machine.requests.waiting.size <= 40
  for record, request in machine.requests.waiting {
    expect request.deck == :amber and (record.slot_center().y - 300).abs() < brush_radius + 5
  }

  _ = drag(edit machine, :brush, vec2(900, 400), vec2(900, 400))
  expect Deck.all.all(deck => machine.requests.waiting.any((_, request) => request.deck == deck))
}

// The turntable that each of a stroke's requests is for, and whether the request is in reach.
fn deals_along(y: F32, deck: Deck?) -> Set<(Deck, Bool)> {
  var machine = Jukebox(:bare)
  expect drag(edit machine, :rail, vec2(100, 200), vec2(1250, 200)) is none
  _ = drag(edit machine, :brush, vec2(100, y), vec2(1250, y), deck: deck)
  Set.of(machine.requests.waiting.map((_, request) => (request.deck, request.is_in_reach)))
}

test "the brush deals among the turntables in reach, if there are any, unless one is chosen" {
  expect deals_along(200, none) == Set.of([(Deck.rose, true), (:violet, true)])
  expect deals_along(200, :mint) == Set.of([(Deck.mint, false)])
  expect deals_along(400, none) == Set.of(Deck.all.map(deck => (deck, false)))
}
