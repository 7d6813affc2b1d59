import ./rules/scheduler { Forecast, Relay, Situation }
import ./tests/helpers/jukeboxes { record_at }
import ./tests/helpers/worlds { open_world }

fn told(direct_ticks: Int?, relay_ticks: Int?, is_relayed: Bool) -> Text {
  relay = relay_ticks.map(ticks => Relay { ledge: 0, next_arm: 1, ticks })
  reasoning(Decision { direct_ticks, relay, is_relayed })
}

test told {
  300, 90, true   => "Relaying wins: 1.5 s, against 5.0 s to carry it."
  60, 90, false   => "Carrying wins: 1.0 s, against 1.5 s to relay it."
  60, none, false => "Carried, as there's no way to relay it."
  none, 90, true  => "Relayed, as the arms ahead have no room to back away."
}

test "a carry isn't put down to there being no arm, when it's a ledge that's lacking" {
  arms = [Forecast { notch: 1000 }, Forecast { notch: 1500 }]
  situation = Situation {
    length: 5000,
    arms,
    homes: [1000, 4000],
    ledges: [2500],
    carrier: 0,
    to: 2000,
  }

  expect reasoning(situation.decide()) == "Carried, as there's no way to relay it."
}

test "a ride is with mine from when it's been sent for until its play ends, arm or no arm" {
  var riding = open_world(:arches), stages = Set<Int>()
  record = record_at(880, 400)
  riding.jukebox.request(record, :rose, :viewer)
  expect pick(riding.jukebox) != record
  while not riding.jukebox.errands.has(record) { riding.step() }
  while not riding.jukebox.errands[record].is_played {
    expect pick(riding.jukebox) == record
    stages.add(progress(riding.jukebox.records.place_of(record)))
    riding.step()
  }

  expect stages.size == 3 and pick(riding.jukebox) != record
}
