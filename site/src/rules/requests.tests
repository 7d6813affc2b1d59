import ../tests/helpers/jukeboxes { record_at }
import ./jukebox { Jukebox }

// A different record for each number.
fn nth_record(k: Int) -> Record { record_at(F32(k % 500) * 2, 200 + F32(k / 500) * 9) }

test "when too many requests wait, the first in line lapses" {
  var jukebox = Jukebox(:bare)
  for k in 0..=most_waiting { jukebox.request(nth_record(k), :mint, :viewer) }

  expect jukebox.requests.waiting.size == most_waiting
  expect not jukebox.requests.waiting.has(nth_record(0))

  // Nothing lapses for a request that's there already, or for one that the crowd gives up on.
  full = jukebox.requests
  jukebox.request(record_at(900, 200), :mint, :viewer)
  jukebox.request(record_at(900, 400), :mint, :crowd)
  expect jukebox.requests == full
}

test "a record that's brushed while it waits keeps its place in line, and so can lapse first" {
  var jukebox = Jukebox(:arches)
  (theirs, first) = (record_at(680, 100), record_at(700, 100))
  others = List.filled_by(1998, nth_record)
  jukebox.request(theirs, :rose, :crowd)
  expect jukebox.requests.waiting.keys() == [theirs]
  for record in [first] + others + [theirs] { jukebox.request(record, :rose, :viewer) }
  jukebox.request(first, :amber, :viewer)
  expect jukebox.requests.count_mine() == 2000 and jukebox.requests.waiting[first].deck == :amber

  newer = [nth_record(1998), nth_record(1999)]
  jukebox.request(newer[0], :rose, :viewer)
  expect jukebox.requests.waiting.keys() == [first] + others + [newer[0]]
  jukebox.request(newer[1], :rose, :viewer)
  expect jukebox.requests.waiting.keys() == others + newer
}
