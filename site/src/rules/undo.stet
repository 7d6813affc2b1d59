// Undoing an erasure. The jukebox has run on since, so this puts back what's missing from it, and
// doesn't go back to how it was.
part of jukebox

// `before` is the jukebox as the erasure found it. Only an erasure takes an arm or a rail away, so
// until the next one, those that are missing are just those that this one took.
// `dropped` has the discs that it sent back to their slots, and `fetched` those of them that an arm
// has picked up since. `lapsed` has the requests of mine that they pushed out of a full list.
pub type Erasure {
  before: Jukebox,
  dropped: List<Record>,
  fetched: Set<Record> = Set(),
  lapsed: Map<Record, Request>,
}

// It's none if nothing was taken.
pub fn Erasure.between(take before: Jukebox, after: Jukebox) -> Erasure? {
  if after.count_arms() == before.count_arms() { return none }
  dropped = before.records.away.keys().filter(record => not after.records.away.has(record))
  lapsed = before.requests.waiting.filter(
    (record, request) => request.asker == :viewer and not after.is_mine(record)
  )
  Erasure { before, dropped, lapsed }
}

// Call this after each of the jukebox's steps. Once a disc has been played and is home again,
// nothing else would tell it from one that never left its slot.
pub fn Erasure.step(edit self, jukebox: Jukebox) {
  for event in jukebox.events {
    if @dropped.has(event.leg.record) { @fetched.add(event.leg.record) }
    _ = @lapsed.swap_remove(event.leg.record)
  }
}

// Had they still been waiting, they'd have been withdrawn with the rest.
pub fn Erasure.take_back(edit self) { @lapsed.clear() }

fn Jukebox.count_arms(self) -> Int { @rails.sum(rail => rail.arms.size) }

// Something that couldn't be put back. A rail or an arm that stays away has its discs stay too.
pub type Shortfall = rail | arm | disc

// Puts back all that it can of the latest erasure.
pub fn Jukebox.undo(edit self, erasure: Erasure) -> Shortfall? {
  require erasure.before.arms_made <= @arms_made

  var rails = @rails
  var shortfall = put_back_rails(edit rails, erasure.before.rails)
  routes = @routes.with_tracks_back(tracks_of(rails), erasure.before.routes)
  displaced = @replace_rails(rails, routes)

  // One that has yet to play keeps its errand. Requesting it again could push out another of mine.
  @call_off_each(displaced.filter(record => @errands[record].is_played))

  for record in erasure.dropped {
    is_back = not erasure.fetched.has(record) and @put_back_disc(record, erasure.before)
    if not is_back and shortfall is none { shortfall = :disc }
  }

  for record, request in erasure.lapsed {
    if @requests.count_mine() < requests.most_waiting and not @is_mine(record) {
      @request(record, request.deck, :viewer)
    }
  }

  shortfall
}

// Each rail goes back to its old place in the list, and newer ones stay at the end.
fn put_back_rails(edit rails: List<Rail>, former: [Rail]) -> Shortfall? {
  var shortfall: Shortfall? = none, next = 0
  for was in former {
    if rails.find_where(rail => was.arms.any(arm => rail.has_arm(arm.id))) is some(standing) {
      for index, arm in was.arms {
        if rails.any(rail => rail.has_arm(arm.id)) { continue }
        if not rails[standing].put_back_arm(arm, was.lineup.notch_of(index)) { shortfall = :arm }
      }
    } else if stroke.has_room_for(was.track, tracks_of(rails)) {
      rails.insert(next, was.without_work())
    } else {
      shortfall = :rail
      continue
    }

    next += 1
  }

  shortfall
}

// Returns false if what held it is still gone, or if the record is no longer wanted as it was.
fn Jukebox.put_back_disc(edit self, record: Record, before: Jukebox) -> Bool {
  (place, was) = (before.records.place_of(record), before.errands[record])
  if @records.away.has(record) or not @can_resume(record, was) { return false }

  ledges = @ledges()
  var errand = Errand { ..was, since: @tick, mine_before: @mine_sent_for, rail: none }
  if place is :hand(id) {
    rail = @rails.find_where(other => other.has_arm(id)) else return false
    job = before.job_for(record) else panic("an arm only holds a disc to carry it")
    @rails[rail].hand_back(id, job.leg, ledges)
    errand.rail = rail
  } else if not ledges.has(place) {
    return false
  }

  @requests.remove(record)
  @errands[record] = errand
  @records.unshelve(record, place)
  true
}

// The errand mustn't take the place of some other request, or revive one that I've taken back.
fn Jukebox.can_resume(self, record: Record, was: Errand) -> Bool {
  wanted = @errands.get(record).map(errand => (errand.deck, errand.asker))
    else @requests.waiting.get(record).map(request => (request.deck, request.asker))
  if wanted is none { return not was.is_mine() }
  not was.is_played and wanted == (was.deck, was.asker)
}
