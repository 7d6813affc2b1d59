// A rail with a ledge at every thousandth notch, from 1000 to 9000.
fn situation(arms: [(Int, Int)], carrier: Int, to: Int) -> Situation {
  Situation {
    length: 10_000,
    arms: arms.map(((notch, free_in)) => Forecast { notch, free_in }),
    homes: arms.map(((notch, _)) => notch),
    ledges: List.filled_by(9, k => 1000 + k * 1000),
    carrier,
    to,
  }
}

test "an arm that's alone on its rail carries the disc itself" {
  decision = situation([(1000, 0)], 0, 5400).decide()
  expect decision == Decision { direct_ticks: 100 + 12 + 14, relay: none, is_relayed: false }
}

test "a neighbor that's barely in the way backs off" {
  // The trip takes 62 ticks, and the neighbor needs only 27 to crawl clear.
  decision = situation([(1000, 0), (3200, 0)], 0, 3200).decide()
  expect decision.direct_ticks == 62 + 14
  expect decision.relay == Relay { ledge: 1, next_arm: 1, ticks: 34 + 14 + 20 + 14 + 39 + 14 }
  expect not decision.is_relayed
}

test "a neighbor that would have far to back is handed the disc" {
  decision = situation([(1000, 0), (3440, 0)], 0, 7400).decide()
  expect decision.direct_ticks == 275 + 14
  expect decision.relay == Relay { ledge: 1, next_arm: 1, ticks: 34 + 14 + 20 + 14 + 134 + 14 }
  expect decision.is_relayed
}

test "a disc is handed toward the start of a rail just as it is toward the end" {
  decision = situation([(6560, 0), (9000, 0)], 1, 2600).decide()
  expect decision.direct_ticks == 289
  expect decision.relay == Relay { ledge: 7, next_arm: 0, ticks: 230 }
}

test "both ways wait for a neighbor that's busy" {
  decision = situation([(1000, 0), (3440, 300)], 0, 7400).decide()
  expect decision.direct_ticks == 300 + 275 + 14
  expect decision.relay?.ticks == 300 + 44 + 14 + 134 + 14
}

test "only the last arm can get to the very end, so a disc for there has to be relayed" {
  decision = situation([(8000, 0), (9900, 0)], 0, 9800).decide()
  expect decision.direct_ticks is none and decision.is_relayed
}

test "a relay's estimate counts on later handovers too" {
  // The second arm would take 275 ticks to push the third aside, so it hands the disc on.
  decision = situation([(1000, 0), (3440, 0), (5440, 0)], 0, 9400).decide()
  expect decision.relay?.ticks == (34 + 14 + 20 + 14) + (57 + 14 + 20 + 14) + 134 + 14
}

test "each arm in the way adds its own retreat to a direct carry" {
  decision = situation([(1000, 0), (3440, 0), (5440, 0)], 0, 7400).decide()
  expect decision.direct_ticks == (4400 + 2840) / 16 + 14
}

test "a neighbor that yields backs away at once, from where it is, but takes no disc till it's free" {
  var for_mine = situation([(1000, 0), (3440, 300)], 0, 7400)
  for_mine.arms[1].yields = Yielding { notch: 3120, after: 9 }
  decision = for_mine.decide()
  expect decision.direct_ticks == 9 + 295 + 14 and not decision.is_relayed
  expect decision.relay?.ticks == 300 + 44 + 14 + 134 + 14
}

test "a neighbor that yields at the ledge has its own job still to do, once the disc is there" {
  var for_mine = situation([(1000, 0), (3440, 0)], 0, 7400)
  for_mine.arms[1] = Forecast {
    notch: 2000,
    free_in: 60,
    yields: Yielding { notch: 3440, after: 0 },
  }

  expect for_mine.decide().relay?.ticks == (34 + 14 + 20) + 60 + 14 + 134 + 14
}
