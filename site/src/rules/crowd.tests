import ./routes { Berth }

// Sums up five minutes: who moved which disc at which tick, each estimate, and where every carriage
// stood. Halfway through, an arm is erased and another is added.
fn fingerprint(layout: Layout) -> Int {
  var jukebox = Jukebox(layout), crowd = Crowd(3), sum = 0
  for tick in 0..300 * ticks_per_second {
    if tick == 150 * ticks_per_second {
      jukebox.remove_arm(0, 1)
      _ = jukebox.add_arm(Berth { rail: 0, notch: 3000 })
    }

    crowd.step(edit jukebox)
    jukebox.step()
    var facts: List<Int> = [jukebox.tally.played, jukebox.requests.waiting.size]
    for event in jukebox.events {
      facts.extend([event.arm, event.leg.record.cell()])
      if event.deed is :picked_up(decision) {
        facts.extend([decision.direct_ticks else 0, decision.relay?.ticks else 0])
      }
    }

    for rail in jukebox.rails {
      facts.extend(rail.lineup.carriages.map(carriage => carriage.notch))
    }

    for fact in facts { sum = (sum * 31 + fact) % 1_000_000_007 }
  }

  sum
}

// These were recorded before the viewer's records were put first.
test "with the crowd on and nothing brushed, the jukebox runs just as it always has" {
  set_time_limit(120s)
  expect [Layout.arches, :serpent, :sunburst].map(fingerprint) == [134702059, 218696918, 982121445]
}
