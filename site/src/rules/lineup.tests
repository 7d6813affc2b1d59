fn three_in_a_row() -> Lineup {
  var lineup = Lineup(5000)
  for arm, notch in [3000, 1000, 2000] { _ = lineup.add(Carriage { arm, notch }) }
  lineup
}

test "carriages line up by where they're put, and not by when" {
  expect three_in_a_row().carriages.map(carriage => carriage.arm) == [1, 2, 0]
}

test "a carriage stops at its neighbor, or at the end of the rail" {
  var lineup = three_in_a_row()
  lineup.slide(1, 4000)
  lineup.slide(0, -70)
  lineup.slide(2, 9000)
  expect lineup.carriages.map(carriage => carriage.notch) == [0, 2560, 5000]
}

test "a carriage is only added where it has room" {
  var lineup = three_in_a_row()
  expect lineup.add(Carriage { arm: 3, notch: 1439 }) is none
  expect lineup.add(Carriage { arm: 3, notch: 5001 }) is none
  expect lineup.add(Carriage { arm: 3, notch: 1440 }) == 1
  lineup.remove(0)
  expect lineup.has_room_at(1000)
}
