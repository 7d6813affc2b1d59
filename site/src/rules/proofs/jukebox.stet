// Why the rails, the errands and the collection stay in step as the jukebox runs.
part of jukebox

// One rail's work leaves the discs of all the others where they were.
proof fn others_are_undisturbed(before: Jukebox, index: Int, rail: Rail, records: Collection) {
  require 0 <= index < before.rails.size
  require rail.has_kept_to_its_own(records, before.rails[index], before.records)
    and rail.agrees_with(records)

  spec rails = before.rails.with_item_at(index, rail)
  claim are_sound(rails, records, before.arms_made)
  claim hands_exist(rails, records)

  prove every id: Int { rail.has_arm(id) == before.rails[index].has_arm(id) }
  prove every k, other in before.rails { k == index or other.agrees_with(records) } by {
    other.moves_its_jobs()
    prove every arm in other.arms {
      if arm.job is some(job) {
        k == index or records.place_of(job.leg.record) == before.records.place_of(job.leg.record)
      }
    }
  }

  prove every record, place in records.away {
    if place is :hand(id) {
      any other in rails { other.has_arm(id) }
    }
  } by {
    prove records.place_of(record) == place
    if place is :hand(id) and before.rails.find_where(other => other.has_arm(id)) is some(k) {
      prove rails[k].has_arm(id)
    }
  }
}

proof fn have_same_ledges(rails: [Rail], before: [Rail], routes: Routes) {
  require rails.size == before.size
    and every k, rail in rails { identical(rail.ledges, before[k].ledges) }
  claim every place: Place {
    has_ledge(rails, routes, place) == has_ledge(before, routes, place)
  }
}

// The rails are as they were, but for new legs, which don't end at ledges that aren't there.
spec fn have_only_booked(rails: [Rail], before: [Rail], routes: Routes) -> Bool {
  rails.size == before.size and every k, rail in rails {
    rail.is_still(before[k]) and identical(rail.arms, before[k].arms) and every place: Place {
      if place is :ledge(_, _) and rail.is_bound_for(place) { has_ledge(before, routes, place) }
    }
  }
}
