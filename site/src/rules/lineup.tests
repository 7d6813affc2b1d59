fn three_in_a_row() -> Lineup {
  var lineup = Lineup(5000)
  for arm, notch in [3000, 1000, 2000] { _ = lineup.add(Carriage { arm, notch }) }
  lineup
}

test "carriages line up by where they're put, and not by when" {
  expect three_in_a_row().carriages.map(carriage => carriage.arm) == [1, 2, 0]
}

test "a carriage stops at its neighbor, or at the end of the rail" {
  var lineup = three_in_a_row()
  lineup.slide(1, 4000)
  lineup.slide(0, -70)
  lineup.slide(2, 9000)
  expect lineup.carriages.map(carriage => carriage.notch) == [0, 2560, 5000]
}

test "a carriage is only added where it has room" {
  var lineup = three_in_a_row()
  expect lineup.add(Carriage { arm: 3, notch: 1439 }) is none
  expect lineup.add(Carriage { arm: 3, notch: 5001 }) is none
  expect lineup.add(Carriage { arm: 3, notch: 1440 }) == 1
  lineup.remove(0)
  expect lineup.has_room_at(1000)
}

fn after_pushing_in(
  notch: Int,
  take lineup: Lineup,
  first: Size = 0,
  last: Size = 3,
) -> List<(Int, Int)> {
  _ = lineup.push_in(Carriage { arm: 9, notch }, first, last)
  lineup.carriages.map(carriage => (carriage.arm, carriage.notch))
}

test "a carriage that's pushed in moves only those in its way, and only as far as it must" {
  expect after_pushing_in(1500, three_in_a_row()) == [(1, 1000), (9, 1500), (2, 2000), (0, 3000)]
  expect after_pushing_in(1900, three_in_a_row()) == [(1, 1000), (9, 1900), (2, 2340), (0, 3000)]

  var bunched = three_in_a_row()
  bunched.slide(0, 0)
  bunched.slide(1, 0)
  expect after_pushing_in(0, bunched) == [(9, 0), (1, 440), (2, 880), (0, 3000)]
  expect after_pushing_in(500, bunched) == [(1, 0), (9, 500), (2, 940), (0, 3000)]

  bunched.slide(2, 5000)
  expect after_pushing_in(4900, bunched) == [(1, 0), (2, 440), (0, 4460), (9, 4900)]
}

test "a carriage that must keep its place in the order pushes others past its spot, or stops short" {
  expect after_pushing_in(1500, three_in_a_row(), first: 3)
    == [(1, 180), (2, 620), (0, 1060), (9, 1500)]
  expect after_pushing_in(1000, three_in_a_row(), first: 3)
    == [(1, 0), (2, 440), (0, 880), (9, 1320)]
  expect after_pushing_in(4900, three_in_a_row(), last: 1)
    == [(1, 1000), (9, 4120), (2, 4560), (0, 5000)]
}
