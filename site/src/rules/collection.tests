fn record(column: Int) -> Record {
  Record.in_cell(column, 30) else panic("shelf 30 has no niche")
}

test "a record goes out by a ledge, is played, and comes home" {
  var records = Collection()
  tune = record(7)
  expect records.pick_up(tune, :slot, 1) and records.put_down(tune, 1, :ledge(40, 90))
  expect records.pick_up(tune, :ledge(40, 90), 2)
  expect records.put_down(tune, 2, :turntable(:mint, :waiting))
  expect records.change(tune) and records.place_of(tune) == :turntable(:mint, :platter)
  expect records.change(tune) and not records.change(tune)
  expect records.pick_up(tune, :turntable(:mint, :played), 2) and records.put_down(tune, 2, :slot)
  expect records.away.size == 0
}

test "a hand can't take a second record, or one that another hand has" {
  var records = Collection()
  expect records.pick_up(record(7), :slot, 1)
  expect not records.pick_up(record(8), :slot, 1)
  expect not records.pick_up(record(7), :slot, 2)
  expect not records.pick_up(record(7), :hand(1), 2)
  expect not records.put_down(record(7), 2, :ledge(40, 90))
  records.reshelve(record(7))
  expect records.pick_up(record(8), :slot, 1)
}

test "a platter takes one record at a time" {
  var records = Collection()
  for tune in [record(7), record(8)] {
    expect records.pick_up(tune, :slot, 1)
    expect records.put_down(tune, 1, :turntable(:rose, :waiting))
  }

  expect records.change(record(7)) and not records.change(record(8))
}
