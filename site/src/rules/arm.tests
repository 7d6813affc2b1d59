import shading { vec2 }
import ./wall { Record }

fn leg_from(notch: Int) -> Leg {
  record = Record.in_cell(7, 30) else panic("shelf 30 has no niche")
  Leg { record, from: Stop { place: :ledge(100, 260), notch }, to: Stop { place: :slot, notch: 0 } }
}

test "a hand ends its reach exactly on the disc, and then tucks in on the same side" {
  carriage = vec2(100, 200)
  var arm = Arm { id: 1, job: Job { leg: leg_from(0), ticket: 1 } }, ticks = 1
  while not arm.reach_out(carriage) { ticks += 1 }
  expect ticks == 18 and arm.hand == vec2(0, 60)

  for _ in 0..60 { arm.tuck_in(carriage, vec2(1, 0)) }
  expect (arm.hand - vec2(0, 25)).length() < 0.1
}

test "a forecast counts the job in hand and each promise" {
  expect Arm { id: 1 }.forecast(500) == Forecast { notch: 500, free_in: 0 }

  busy = Arm { id: 1, job: Job { leg: leg_from(940), ticket: 1 }, promised: [leg_from(60)] }
  expect busy.forecast(500) == Forecast { notch: 60, free_in: (22 + 14 + 50) + (32 + 14 + 50) }
}

test "a forecast puts mine first, and leaves out what a disc of mine wouldn't wait for" {
  mine = Leg { ..leg_from(60), is_mine: true }
  var busy = Arm {
    id: 1,
    job: Job { leg: leg_from(940), ticket: 1 },
    promised: [leg_from(500), mine],
  }

  expect busy.forecast(500) == Forecast { notch: 500, free_in: 86 + 96 + 86 }
  expect busy.forecast(500, is_for_mine: true) == Forecast { notch: 60, free_in: 86 + 96 }

  _ = busy.promised.pop()
  expect busy.forecast(500, is_for_mine: true)
    == Forecast { notch: 940, free_in: 86, yields: Yielding { notch: 500, after: 0 } }

  _ = busy.reach_out(vec2(100, 200))
  expect busy.forecast(940, is_for_mine: true).yields == Yielding { notch: 940, after: 17 }

  busy.job = Job { leg: mine, ticket: 1 }
  expect busy.forecast(500, is_for_mine: true).yields is none
}
