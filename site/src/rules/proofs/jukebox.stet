// Why the rails, the errands and the collection stay in step with one another.
part of jukebox

// One rail's work leaves the discs of all the others where they were.
proof fn others_are_undisturbed(before: Jukebox, index: Int, rail: Rail, records: Collection) {
  require 0 <= index < before.rails.size
  require rail.has_kept_to_its_own(records, before.rails[index], before.records)
    and rail.agrees_with(records)

  spec rails = before.rails.with_item_at(index, rail)
  claim are_sound(rails, records, before.arms_made)
  claim hands_exist(rails, records)

  prove every id: Int { rail.has_arm(id) == before.rails[index].has_arm(id) }
  prove every k, other in before.rails { k == index or other.agrees_with(records) } by {
    other.moves_its_jobs()
    prove every arm in other.arms {
      if arm.job is some(job) {
        k == index or records.place_of(job.leg.record) == before.records.place_of(job.leg.record)
      }
    }
  }

  prove every record, place in records.away {
    if place is :hand(id) {
      any other in rails { other.has_arm(id) }
    }
  } by {
    prove records.place_of(record) == place
    if place is :hand(id) and before.rails.find_where(other => other.has_arm(id)) is some(k) {
      prove rails[k].has_arm(id)
    }
  }
}

// A record that an arm holds is in that arm's hand, so no other rail holds it.
proof fn one_rail_holds_it(rails: [Rail], records: Collection, arms_made: Int) {
  require are_sound(rails, records, arms_made)
  claim every index, rail in rails {
    every record: Record {
      if rail.holds(record) {
        records.place_of(record) is :hand(id)
          and rail.has_arm(id)
          and holder_of(rails, record) == index
      }
    }
  }
}

proof fn have_same_ledges(rails: [Rail], before: [Rail], routes: Routes) {
  require rails.size == before.size
    and every k, rail in rails { identical(rail.ledges, before[k].ledges) }
  claim every place: Place {
    has_ledge(rails, routes, place) == has_ledge(before, routes, place)
  }
}

proof fn same_hands_are_sound(rails: [Rail], before: [Rail], records: Collection, arms_made: Int) {
  require are_sound(before, records, arms_made) and rails.size == before.size
  require every k, rail in rails { rail.has_hands_of(before[k]) and rail.only_carries() }
  claim are_sound(rails, records, arms_made)
}

proof fn holders_get_the_errands(
  rails: [Rail],
  records: Collection,
  arms_made: Int,
  errands: Map<Record, Errand>,
) {
  require are_sound(rails, records, arms_made) and every rail in rails { rail.only_carries() }
  require every record, _ in records.away { errands.has(record) }
  require every record, errand in errands { errand.rail == holder_of(rails, record) }
  claim are_assigned(rails, errands)

  one_rail_holds_it(rails, records, arms_made)
}

// No arm misses a disc that's sent home because its hand or its ledge is gone.
proof fn dropped_discs_are_nobodys(
  rails: [Rail],
  routes: Routes,
  before: Collection,
  records: Collection,
  arms_made: Int,
) {
  require are_sound(rails, before, arms_made) and every rail in rails { rail.only_carries() }
  require every record: Record {
    records.place_of(record)
      == if is_gone(before.place_of(record), rails, routes) {
        Place.slot
      } else {
        before.place_of(record)
      }
  }

  claim are_sound(rails, records, arms_made) and hands_exist(rails, records)
  claim every record: Record {
    if is_gone(before.place_of(record), rails, routes) { holder_of(rails, record) is none }
  }

  one_rail_holds_it(rails, before, arms_made)
  prove every record, place in records.away { records.place_of(record) == place }
}

// The rails are as they were, but for new legs, which don't end at ledges that aren't there.
spec fn have_only_booked(rails: [Rail], before: [Rail], routes: Routes) -> Bool {
  rails.size == before.size and every k, rail in rails {
    rail.is_still(before[k]) and identical(rail.arms, before[k].arms) and every place: Place {
      if place is :ledge(_, _) and rail.is_bound_for(place) { has_ledge(before, routes, place) }
    }
  }
}

// No record is in the hand of an arm that's on none of these rails.
proof fn missing_hands_are_empty(jukebox: Jukebox, rails: [Rail]) {
  require are_kept(jukebox.rails, rails)
  claim every record: Record {
    if jukebox.records.place_of(record) is :hand(id) {
      any rail in rails { rail.has_arm(id) }
    }
  }
}

proof fn rail_can_come_back(jukebox: Jukebox, rails: [Rail], at: Int, rail: Rail) {
  require jukebox.can_change_to(rails)
  require every arm in rail.arms {
    arm.job is none
      and arm.id <= jukebox.arms_made
      and every other in rails { not other.has_arm(arm.id) }
  }

  claim if 0 <= at <= rails.size { jukebox.can_change_to(rails[..at] + [rail] + rails[at..]) }

  missing_hands_are_empty(jukebox, rails)
}

proof fn arm_can_come_back(jukebox: Jukebox, rails: [Rail], at: Int, rail: Rail, arm: Arm) {
  require jukebox.can_change_to(rails) and 0 <= at < rails.size
  require arm.job is none and arm.id <= jukebox.arms_made
  require every other in rails { not other.has_arm(arm.id) }
  require identical(rail.track, rails[at].track)
  require every other in rail.arms {
    identical(other, arm) or any was in rails[at].arms { identical(other, was) }
  }

  require every other in rails[at].arms { rail.has_arm(other.id) }
  require rail.keeps_order_of(rails[at])
  claim jukebox.can_change_to(rails.with_item_at(at, rail))

  missing_hands_are_empty(jukebox, rails)
}

// An arm was only on one of the rails that the erasure found, so that's the only order it can
// break.
proof fn rail_comes_back_in_order(before: Jukebox, from: Int, rails: [Rail], at: Int, rail: Rail) {
  require 0 <= from < before.rails.size and rail.is_still(before.rails[from])
  claim if 0 <= at <= rails.size and keep_order_of(before.rails, rails) {
    keep_order_of(before.rails, rails[..at] + [rail] + rails[at..])
  }
}

proof fn arms_come_back_in_order(before: Jukebox, from: Int, rails: [Rail], at: Int, rail: Rail) {
  require 0 <= from < before.rails.size and 0 <= at < rails.size
  require rail.has_regained(rails[at], before.rails[from])
  claim if keep_order_of(before.rails, rails) {
    keep_order_of(before.rails, rails.with_item_at(at, rail))
  }
}

proof fn no_arm_has_set_out_for(jukebox: Jukebox, record: Record) {
  require jukebox.errands.get(record)?.rail is none
  claim every rail in jukebox.rails {
    every arm in rail.arms { arm.job?.leg.record != record }
  }

  prove every rail in jukebox.rails {
    every arm in rail.arms { arm.job?.leg.record != record }
  } by {
    rail.moves_its_jobs()
  }
}

proof fn same_rails_keep_as_much(rails: [Rail], laid: [Rail], kept: [Rail], erased: [Rail]) {
  require are_still(rails, laid) and are_kept(kept, laid)
  claim are_kept(kept, rails)
  claim if have_arms_of(erased, laid) { have_arms_of(erased, rails) }
  claim if keep_order_of(kept, laid) { keep_order_of(kept, rails) }
  claim if keep_order_of(erased, laid) { keep_order_of(erased, rails) }
}
