// Why a change of rails or arms leaves every disc in a hand or on a ledge that exists.
part of jukebox

// A record that an arm holds is in that arm's hand, so no other rail holds it.
proof fn one_rail_holds_it(rails: [Rail], records: Collection, arms_made: Int) {
  require are_sound(rails, records, arms_made)
  claim every index, rail in rails {
    every record: Record {
      if rail.holds(record) {
        records.place_of(record) is :hand(id)
          and rail.has_arm(id)
          and holder_of(rails, record) == index
      }
    }
  }
}

proof fn same_hands_are_sound(rails: [Rail], before: [Rail], records: Collection, arms_made: Int) {
  require are_sound(before, records, arms_made) and rails.size == before.size
  require every k, rail in rails { rail.has_hands_of(before[k]) and rail.only_carries() }
  claim are_sound(rails, records, arms_made)
}

proof fn holders_get_the_errands(
  rails: [Rail],
  records: Collection,
  arms_made: Int,
  errands: Map<Record, Errand>,
) {
  require are_sound(rails, records, arms_made) and every rail in rails { rail.only_carries() }
  require every record, _ in records.away { errands.has(record) }
  require every record, errand in errands { errand.rail == holder_of(rails, record) }
  claim are_assigned(rails, errands)

  one_rail_holds_it(rails, records, arms_made)
}

// No arm misses a disc that's sent home because its hand or its ledge is gone.
proof fn dropped_discs_are_nobodys(
  rails: [Rail],
  routes: Routes,
  before: Collection,
  records: Collection,
  arms_made: Int,
) {
  require are_sound(rails, before, arms_made) and every rail in rails { rail.only_carries() }
  require every record: Record {
    records.place_of(record)
      == if is_gone(before.place_of(record), rails, routes) {
        Place.slot
      } else {
        before.place_of(record)
      }
  }

  claim are_sound(rails, records, arms_made) and hands_exist(rails, records)
  claim every record: Record {
    if is_gone(before.place_of(record), rails, routes) { holder_of(rails, record) is none }
  }

  one_rail_holds_it(rails, before, arms_made)
  prove every record, place in records.away { records.place_of(record) == place }
}

// The rail at `index` was `joined` once it had the new arm, and has since abandoned its plans.
proof fn new_arm_disturbs_no_disc(
  before: Jukebox,
  id: Int,
  index: Int,
  joined: Rail,
  rails: [Rail],
) {
  require id == before.arms_made + 1
  require 0 <= index < before.rails.size and rails.size == before.rails.size
  require every k, rail in rails { k == index or identical(rail, before.rails[k]) }
  require identical(joined.ledges, before.rails[index].ledges)
  require every arm in before.rails[index].arms { joined.has_arm(arm.id) }
  require every arm in joined.arms {
    identical(arm, Arm { id: id })
      or any other in before.rails[index].arms { identical(arm, other) }
  }

  require rails[index].has_hands_of(joined) and rails[index].only_carries()
  claim are_sound(rails, before.records, id)
  claim hands_exist(rails, before.records)
  claim every place: Place {
    has_ledge(rails, before.routes, place) == has_ledge(before.rails, before.routes, place)
  }

  // The new arm's number is new, so no record is in its hand.
  prove every record: Record { before.records.place_of(record) != :hand(id) }
  prove joined.agrees_with(before.records)
  prove rails[index].agrees_with(before.records)

  have_same_ledges(rails, before.rails, before.routes)
  prove every k, rail in before.rails {
    every other: Int {
      if rail.has_arm(other) { rails[k].has_arm(other) }
    }
  }

  prove every k, rail in rails {
    every arm in rail.arms {
      before.rails[k].has_arm(arm.id) or (k == index and arm.id == id)
    }
  }
}
