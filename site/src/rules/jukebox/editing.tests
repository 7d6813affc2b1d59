import shading { vec2 }
import ../../tests/helpers/jukeboxes { record_at, run_jukebox }

// ## Requests

test "a new rail that doesn't reach the viewer's request leaves it waiting" {
  var jukebox = Jukebox(:bare)
  jukebox.request(record_at(680, 100), :mint, :viewer)
  before = jukebox.requests
  expect jukebox.lay_rails([vec2(200, 200), vec2(200, 500)])
  expect jukebox.requests == before and before.waiting.size == 1
}

test "when a rail goes, the viewer's requests wait for another, and the crowd's are dropped" {
  var jukebox = Jukebox(:serpent)
  jukebox.request(record_at(680, 100), :rose, :viewer)
  jukebox.request(record_at(700, 100), :rose, :crowd)
  expect jukebox.requests.waiting.size == 2
  jukebox.erase(:rails([0]))
  expect jukebox.requests.waiting.into_list() == [
    (record_at(680, 100), Request { deck: :rose, asker: :viewer, since: 0, is_in_reach: false }),
  ]
}

test "a request that's out of reach waits, and is played once a rail is drawn to it" {
  var jukebox = Jukebox(:bare)
  jukebox.request(record_at(680, 100), :mint, :viewer)
  run_jukebox(edit jukebox, 5s)
  expect jukebox.requests.waiting.size == 1 and jukebox.errands.size == 0
  expect jukebox.lay_rails([vec2(670, 150), vec2(670, 530)])
  expect not jukebox.lay_rails([vec2(690, 150), vec2(690, 530)])
  run_jukebox(edit jukebox, 30s)
  expect jukebox.tally.played == 1 and is_at_rest(jukebox)
}

// ## Discs

test "a disc whose rail is taken away goes back to its slot, and is still wanted" {
  var jukebox = Jukebox(:serpent)
  (record, deck) = (record_at(680, 100), Deck.all[each(0..5)])
  jukebox.request(record, deck, :viewer)
  run_until(edit jukebox, record, place => place is :hand(_))
  jukebox.erase(:rails([0]))
  expect jukebox.records.place_of(record) == :slot and jukebox.errands.size == 0
  expect jukebox.requests.waiting.get(record)
    == Request { deck, asker: :viewer, since: jukebox.tick, is_in_reach: false }
}

test "a disc that has played isn't wanted again, if it loses its hand or its way home" {
  var jukebox = Jukebox(:serpent)
  record = record_at(680, 100)
  jukebox.request(record, :rose, :viewer)
  run_until(edit jukebox, record, place => place == :turntable(:rose, :played))
  if each(true, false) { run_until(edit jukebox, record, place => place is :hand(_)) }
  jukebox.erase(:rails([0]))
  jukebox.step()
  expect jukebox.records.place_of(record) == :slot and jukebox.errands.size == 0
  expect jukebox.requests.waiting.size == 0 and jukebox.tally.played == 1
}

test "the crowd's disc is fetched again if it loses its arm, but not its way" {
  var jukebox = Jukebox(:serpent)
  record = record_at(680, 100)
  jukebox.request(record, :amber, :crowd)
  run_until(edit jukebox, record, place => place is :hand(_))
  erase_the_holder_of(edit jukebox, record)
  expect jukebox.requests.waiting.get(record)
    == Request { deck: :amber, asker: :crowd, since: jukebox.tick, is_in_reach: true }
}

test "a new rail that's out of the way moves no disc, and changes no carried disc's stop" {
  var jukebox = Jukebox(:arches)
  request_at_random(edit jukebox, 80, 1)
  run_jukebox(edit jukebox, 20s)
  (records, carried) = (jukebox.records, jukebox.jobs().filter(job => job.carry is not none))
  expect records.away.any((_, place) => place is :ledge(_, _))
  expect carried.any(job => job.leg.to.place is :ledge(_, _))

  expect jukebox.lay_rails([vec2(620, 670), vec2(730, 670)])
  expect jukebox.records == records
  expect jukebox.jobs().map(job => job.leg) == carried.map(job => job.leg)
}

test "a short rail between two arches leaves a disc on their ledge at the far side of the wall" {
  var jukebox = Jukebox(:arches)
  record = record_at(1190, 330)
  jukebox.request(record, :mint, :viewer)
  junctions = jukebox.routes.junctions.map(junction => junction.ledge)
  run_until(edit jukebox, record, place => junctions.has(place))
  ledge = jukebox.records.place_of(record)
  expect stops.ledge_point(ledge).x > 1000

  expect jukebox.lay_rails([vec2(518, 124), vec2(400, 143)])
  expect jukebox.records.place_of(record) == ledge
}
