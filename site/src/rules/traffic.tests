import ./lineup { Carriage }

// Each wish is a notch and a ticket.
fn targets_for(wishes: [(Int, Int)]) -> List<Int> {
  var row = Lineup(9000)
  for arm in 0..wishes.size { _ = row.add(Carriage { arm, notch: 1000 + arm * 1000 }) }
  targets(row, wishes.map(((notch, ticket)) => Wish { notch, ticket }))
}

test "arms that don't get in each other's way all go where they like" {
  expect targets_for([(100, 3), (2500, 1), (8000, 2)]) == [100, 2500, 8000]
}

test "when two arms want to cross, the later ticket backs away" {
  expect targets_for([(5000, 1), (500, 2)]) == [5000, 5440]
  expect targets_for([(5000, 2), (500, 1)]) == [60, 500]
}

test "a push goes down the line, but only as far as it has to" {
  expect targets_for([(5000, 1), (2000, 2), (3000, 3), (8000, 4)]) == [5000, 5440, 5880, 8000]
}

test "rank counts for more than a ticket" {
  var row = Lineup(9000)
  for arm in 0..2 { _ = row.add(Carriage { arm, notch: 1000 + arm * 1000 }) }
  (better, worse) = each((Rank.reaching, Rank.mine), (:mine, :ordinary), (:ordinary, :waiting))
  wishes = [
    Wish { notch: 5000, rank: worse, ticket: 1 },
    Wish { notch: 500, rank: better, ticket: 2 },
  ]
  expect targets(row, wishes) == [60, 500]
}

test next_velocity {
  0, 9000, false   => 3
  44, 9000, false  => 44
  44, 9000, true   => 16
  44, -9000, false => -3
  44, 2, false     => 2
}
