// Why Undo takes nothing away, and lets no arm get past another.
part of jukebox

// ## What's there now is left as it is

// No record is in the hand of an arm that's on none of these rails.
proof fn missing_hands_are_empty(jukebox: Jukebox, rails: [Rail]) {
  require rails_still_stand(jukebox.rails, rails)
  claim every record: Record {
    if jukebox.records.place_of(record) is :hand(id) {
      any rail in rails { rail.has_arm(id) }
    }
  }
}

proof fn returning_rail_disturbs_nothing(jukebox: Jukebox, rails: [Rail], at: Int, rail: Rail) {
  require jukebox.can_change_to(rails)
  require every arm in rail.arms {
    arm.job is none
      and arm.id <= jukebox.arms_made
      and every other in rails { not other.has_arm(arm.id) }
  }

  claim if 0 <= at <= rails.size { jukebox.can_change_to(rails[..at] + [rail] + rails[at..]) }

  missing_hands_are_empty(jukebox, rails)
}

proof fn returning_arm_disturbs_nothing(
  jukebox: Jukebox,
  rails: [Rail],
  at: Int,
  rail: Rail,
  arm: Arm,
) {
  require jukebox.can_change_to(rails) and 0 <= at < rails.size
  require arm.job is none and arm.id <= jukebox.arms_made
  require every other in rails { not other.has_arm(arm.id) }
  require identical(rail.track, rails[at].track)
  require every other in rail.arms {
    identical(other, arm) or any was in rails[at].arms { identical(other, was) }
  }

  require every other in rails[at].arms { rail.has_arm(other.id) }
  require rail.has_same_order_as(rails[at])
  claim jukebox.can_change_to(rails.with_item_at(at, rail))

  missing_hands_are_empty(jukebox, rails)
}

// ## What comes back has the order that the erasure found

// An arm was only on one of the rails that the erasure found, so that's the only order it can
// break.
proof fn returning_rail_has_its_old_order(
  before: Jukebox,
  from: Int,
  rails: [Rail],
  at: Int,
  rail: Rail,
) {
  require 0 <= from < before.rails.size and rail.is_still(before.rails[from])
  claim if 0 <= at <= rails.size and no_rail_is_reordered(before.rails, rails) {
    no_rail_is_reordered(before.rails, rails[..at] + [rail] + rails[at..])
  }
}

proof fn returning_arms_have_their_old_order(
  before: Jukebox,
  from: Int,
  rails: [Rail],
  at: Int,
  rail: Rail,
) {
  require 0 <= from < before.rails.size and 0 <= at < rails.size
  require rail.has_regained(rails[at], before.rails[from])
  claim if no_rail_is_reordered(before.rails, rails) {
    no_rail_is_reordered(before.rails, rails.with_item_at(at, rail))
  }
}

// ## Putting the discs back

proof fn no_arm_has_set_out_for(jukebox: Jukebox, record: Record) {
  require jukebox.errands.get(record)?.rail is none
  claim every rail in jukebox.rails {
    every arm in rail.arms { arm.job?.leg.record != record }
  }

  prove every rail in jukebox.rails {
    every arm in rail.arms { arm.job?.leg.record != record }
  } by {
    rail.moves_its_jobs()
  }
}

// What was shown of the rails as they were `laid` still holds once they have their discs.
proof fn same_rails_keep_as_much(rails: [Rail], laid: [Rail], kept: [Rail], erased: [Rail]) {
  require are_still(rails, laid) and rails_still_stand(kept, laid)
  claim rails_still_stand(kept, rails)
  claim if no_arm_is_missing(erased, laid) { no_arm_is_missing(erased, rails) }
  claim if no_rail_is_reordered(kept, laid) { no_rail_is_reordered(kept, rails) }
  claim if no_rail_is_reordered(erased, laid) { no_rail_is_reordered(erased, rails) }
}
