test "the wall holds exactly fifty thousand records, each under its own slot's center" {
  var count = 0
  for shelf in -1..=shelves {
    for column in -1..=columns {
      record = Record.in_cell(column, shelf) else continue
      expect Record.under(record.slot_center()) == record
      count += 1
    }
  }

  expect count == 50_000
}

test "a niche has no records, and no room for anything else" (deck: Deck) {
  expect Record.under(deck.center()) is none
  expect not is_open_at(deck.center() + vec2(0, -50), 10)
}

expect Record.under(vec2(-0.5, 300)) is none
expect is_open_at(vec2(11, 300), 10) and not is_open_at(vec2(9, 300), 10)
