// Undoing an erasure. The jukebox has run on since, so this puts back what's missing from it, and
// doesn't go back to how it was.
part of jukebox

// `before` is the jukebox as the erasure found it. Only an erasure takes an arm or a rail away, so
// until the next one, those that are missing are just those that this one took.
// `dropped` has the discs that it sent back to their slots, and `fetched` those of them that an arm
// has picked up since. `lapsed` has the requests of mine that they pushed out of a full list, until
// I take those back. The jukebox keeps all of this up to date as it runs.
type Erasure {
  before: Frozen<Jukebox>,
  dropped: List<Record>,
  fetched: Set<Record> = Set(),
  lapsed: Map<Record, Request>,
}

fn Erasure.between(take before: Jukebox, after: Jukebox) -> Erasure {
  dropped = before.records.away.keys().filter(record => not after.records.away.has(record))
  lapsed = before.requests.waiting.filter(
    (record, request) => request.asker == :viewer and not after.is_mine(record)
  )
  Erasure { before: Frozen.of(before), dropped, lapsed }
}

// Once a record has been played and is home again, nothing else would tell it from one that never
// left its slot.
fn Erasure.take_note_of(edit self, events: [Event]) {
  for event in events {
    if @dropped.has(event.leg.record) { @fetched.add(event.leg.record) }

    // If an arm has a lapsed record, someone has asked for it since. Requesting it again at Undo
    // would have it played twice.
    _ = @lapsed.swap_remove(event.leg.record)
  }
}

pub fn Jukebox.can_undo(self) -> Bool { @erasure is not none }

// Something that couldn't be put back. A rail or an arm that stays away has its discs stay too.
pub type Shortfall = rail | arm | disc

// Puts back all that it can of the latest erasure, if there's one to undo.
pub fn Jukebox.undo(edit self) -> Shortfall? {
  // It takes away no rail, no arm and nothing of mine, and it doesn't turn back time.
  claim rails_still_stand(old @rails, @rails)
  claim @carries_on_from(old self)

  // No arm gets past another, even by having been away while that one moved.
  claim no_rail_is_reordered(old @rails, @rails)
  claim if old @erasure is some(erasure)
      and no_rail_is_reordered(erasure.before.rails, old @rails) {
    no_rail_is_reordered(erasure.before.rails, @rails)
  }

  // Unless it says otherwise, every arm is back, and every disc is where the erasure found it.
  claim if old @erasure is some(erasure) and result is none {
    no_arm_is_missing(erasure.before.rails, @rails) and @has_back(erasure.dropped, erasure.before)
  }

  erasure = try @erasure.take()
  var rails = @rails
  shortfall = @put_back_rails(edit rails, erasure.before)
  spec laid = rails
  @set_rails_and_refetch(rails, erasure.before.routes)
  has_every_disc = @put_back_discs(erasure)
  @request_again(erasure.lapsed)
  proof same_rails_keep_as_much(@rails, laid, old @rails, erasure.before.rails)
  if shortfall is none and not has_every_disc { :disc } else { shortfall }
}

// Each rail goes back to its old place in the list, and newer ones stay at the end.
fn Jukebox.put_back_rails(self, edit rails: List<Rail>, before: Jukebox) -> Shortfall? {
  proved require identical(rails, @rails) and before.arms_made <= @arms_made
  claim @can_change_to(rails)
  claim if result is none { no_arm_is_missing(before.rails, rails) }
  claim if no_rail_is_reordered(before.rails, @rails) { no_rail_is_reordered(before.rails, rails) }

  var shortfall: Shortfall? = none, next = 0
  for done, was in before.rails {
    invariant if shortfall is none { no_arm_is_missing(before.rails[..done], rails) }

    if rails.find_where(rail => was.arms.any(arm => rail.has_arm(arm.id))) is some(standing) {
      spec earlier = rails
      if not @put_back_arms(edit rails, standing, was) { shortfall = :arm }
      proof returning_arms_have_their_old_order(before, done, earlier, standing, rails[standing])
    } else if laying.has_room_for(was.track, tracks_of(rails)) {
      rail = was.without_work()
      proof returning_rail_disturbs_nothing(self, rails, next, rail)
      proof returning_rail_has_its_old_order(before, done, rails, next, rail)
      rails.insert(next, rail)
    } else {
      shortfall = :rail
      continue
    }

    next += 1
  }

  shortfall
}

// Gives a rail that's still standing the arms that it has lost. Returns false if it's full.
fn Jukebox.put_back_arms(self, edit rails: List<Rail>, standing: Int, was: Rail) -> Bool {
  proved require @can_change_to(rails) and 0 <= standing < rails.size
  proved require every arm in was.arms { arm.id <= @arms_made }
  claim @can_change_to(rails)
  claim every id: Int {
    if has_arm(old rails, id) { has_arm(rails, id) }
  }

  claim if result {
    every arm in was.arms { has_arm(rails, arm.id) }
  }

  claim identical(rails, (old rails).with_item_at(standing, rails[standing]))
  claim rails[standing].has_regained((old rails)[standing], was)

  for index, arm in was.arms {
    invariant rails[standing].has_regained((old rails)[standing], was)

    if rails.any(rail => rail.has_arm(arm.id)) { continue }
    spec earlier = rails
    if not rails[standing].put_back_arm(was, index) { return false }
    proof returning_arm_disturbs_nothing(
      self,
      earlier,
      standing,
      rails[standing],
      arm.without_work(),
    )
  }

  true
}

// Returns false if any of them stays where it is.
fn Jukebox.put_back_discs(edit self, erasure: Erasure) -> Bool {
  claim are_still(@rails, old @rails) and @carries_on_from(old self)
  claim if result { @has_back(erasure.dropped, erasure.before) }

  var has_all = true
  for record in erasure.dropped {
    if erasure.fetched.has(record) or not @put_back_disc(record, erasure.before) { has_all = false }
  }

  has_all
}

// Returns false if what held it is still gone, or if the record is no longer wanted as it was.
fn Jukebox.put_back_disc(edit self, record: Record, before: Jukebox) -> Bool {
  claim are_still(@rails, old @rails) and @carries_on_from(old self)
  claim every other: Record {
    @records.place_of(other)
      == if result and other == record {
        before.records.place_of(other)
      } else {
        old @records.place_of(other)
      }
  }

  (place, was) = (before.records.place_of(record), before.errands[record])
  if @records.away.has(record) or not @can_resume(record, was) { return false }
  if @errands.get(record)?.rail is not none { panic("every rail has just abandoned its plans") }
  proof no_arm_has_set_out_for(self, record)

  ledges = @ledges()
  var errand = Errand { ..was, since: @tick, mine_before: @mine_sent_for, rail: none }
  if place is :hand(id) {
    rail = @rails.find_where(other => other.has_arm(id)) else return false
    index = @rails[rail].arms.find_where(arm => arm.id == id) else impossible("it has that arm")
    job = before.job_for(record) else panic("an arm only holds a disc to carry it")
    @rails[rail].hand_back(index, job.leg, ledges)
    errand.rail = rail

    // The rail still has all of its arms.
    prove every other: Int {
      @rails[rail].has_arm(other) == (old @rails)[rail].has_arm(other)
    }

    prove hands_exist(@rails, @records)
  } else if not ledges.has(place) {
    return false
  }

  @requests.remove(record)
  @errands[record] = errand
  @records.unshelve(record, place)
  true
}

// The errand mustn't take the place of some other request, or revive one that I've taken back.
fn Jukebox.can_resume(self, record: Record, was: Errand) -> Bool {
  wanted = @errands.get(record).map(errand => (errand.deck, errand.asker))
    else @requests.waiting.get(record).map(request => (request.deck, request.asker))
  if wanted is none { return not was.is_mine() }
  not was.is_played and wanted == (was.deck, was.asker)
}

fn Jukebox.request_again(edit self, lapsed: Map<Record, Request>) {
  claim identical(self, Jukebox { ..old self, requests: @requests }) and @carries_on_from(old self)

  for record, request in lapsed {
    if @requests.count_mine() < requests.most_waiting and not @is_mine(record) {
      @request(record, request.deck, :viewer)
    }
  }
}

// ## Words for claims

// Each of the former rails is still there, with all of its arms.
spec fn rails_still_stand(former: [Rail], rails: [Rail]) -> Bool {
  every was in former {
    any rail in rails {
      identical(rail.track, was.track) and every arm in was.arms { rail.has_arm(arm.id) }
    }
  }
}

// Any two arms that shared one of the former rails, and share one now, are in the same order.
spec fn no_rail_is_reordered(former: [Rail], rails: [Rail]) -> Bool {
  every was in former {
    every rail in rails { rail.has_same_order_as(was) }
  }
}

spec fn has_arm(rails: [Rail], id: Int) -> Bool {
  any rail in rails { rail.has_arm(id) }
}

// Each arm of the former rails is on some rail, though it needn't be the same one.
spec fn no_arm_is_missing(former: [Rail], rails: [Rail]) -> Bool {
  every was in former {
    every arm in was.arms { has_arm(rails, arm.id) }
  }
}

// These rails agree with the collection, and lose or reorder nothing that the jukebox has now.
spec fn Jukebox.can_change_to(self, rails: [Rail]) -> Bool {
  are_sound(rails, @records, @arms_made)
    and rails_still_stand(@rails, rails)
    and no_rail_is_reordered(@rails, rails)
}

spec fn Jukebox.has_back(self, discs: [Record], before: Jukebox) -> Bool {
  every record in discs { @records.place_of(record) == before.records.place_of(record) }
}
