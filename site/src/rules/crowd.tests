import ./routes { Berth }
import ./layouts { Layout }
import ../tests/helpers/jukeboxes { run_with_crowd, step_with_crowd }

test "the crowd keeps the turntables busy, both ways of moving a disc get used, and crazes move" {
  var jukebox = Jukebox(:arches), crowd = Crowd(1), crazes = List<Vec2>()
  for _ in 0..180 * ticks_per_second {
    step_with_crowd(edit jukebox, edit crowd)
    if crowd.craze is some(center) and not crazes.has(center) { crazes.push(center) }
  }

  expect crazes.size == 4
  expect jukebox.tally.played > 100 and jukebox.tally.relayed > 200 and jukebox.tally.carried > 200
  expect jukebox.requests.waiting.size <= 20
}

test "no disc is left waiting for good, however long the crowd keeps the arms busy" (
  layout: Layout,
) {
  set_time_limit(120s)
  var jukebox = Jukebox(layout), crowd = Crowd(2), longest_wait = 0
  for _ in 0..15 * 60 * ticks_per_second {
    step_with_crowd(edit jukebox, edit crowd)
    for _, errand in jukebox.errands {
      longest_wait = max(longest_wait, jukebox.tick - errand.since)
    }
  }

  expect longest_wait < 60 * ticks_per_second
}

test "the crowd gives up on what can't be fetched, even if an arm was already sent for it" {
  var jukebox = Jukebox(:arches), crowd = Crowd(3)
  for tick in 0..60 * ticks_per_second {
    if tick == 40 * ticks_per_second { jukebox.erase(:rails([0, 1])) }
    step_with_crowd(edit jukebox, edit crowd)
    expect jukebox.requests.waiting.count((_, request) => not request.is_in_reach) == 0
  }
}

test "the crowd is served beside a full list of the viewer's requests, and pushes none out" {
  var jukebox = Jukebox(:bare), crowd = Crowd(1)
  _ = jukebox.lay_rails([vec2(300, 450), vec2(1050, 450)])
  for k in 0..2000 {
    jukebox.request(Record.in_cell(k % 500, 20 + k / 500) else continue, :rose, :viewer)
  }

  run_with_crowd(edit jukebox, edit crowd, 60s)
  expect jukebox.tally.played > 0
  expect jukebox.requests.waiting.count((_, request) => request.asker == :viewer) == 2000
}

// Sums up five minutes: who moved which disc at which tick, each estimate, and where every carriage
// stood. Halfway through, an arm is erased and another is added.
fn fingerprint(layout: Layout) -> Int {
  var jukebox = Jukebox(layout), crowd = Crowd(3), sum = 0
  for tick in 0..300 * ticks_per_second {
    if tick == 150 * ticks_per_second {
      jukebox.erase(:arm(0, 1))
      _ = jukebox.add_arm(Berth { rail: 0, notch: 3000 })
    }

    step_with_crowd(edit jukebox, edit crowd)
    var facts: List<Int> = [jukebox.tally.played, jukebox.requests.waiting.size]
    for event in jukebox.events {
      facts.extend([event.arm, event.leg.record.cell()])
      if event.deed is :picked_up(decision) {
        facts.extend([decision.direct_ticks else 0, decision.relay?.ticks else 0])
      }
    }

    for rail in jukebox.rails {
      facts.extend(rail.lineup.carriages.map(carriage => carriage.notch))
    }

    for fact in facts { sum = (sum * 31 + fact) % 1_000_000_007 }
  }

  sum
}

// These were recorded before the viewer's records were put first.
test "with the crowd on and nothing brushed, the jukebox runs just as it always has" {
  set_time_limit(120s)
  expect [Layout.arches, :serpent, :sunburst].map(fingerprint) == [134702059, 218696918, 982121445]
}
