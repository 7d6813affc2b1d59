// Words for the jukebox's claims. Those that only Undo's claims use are at the end of undo.stet.
part of jukebox

// ## Rails, ledges and hands

spec fn has_ledge(rails: [Rail], routes: Routes, place: Place) -> Bool {
  routes.has_junction_at(place) or any rail in rails { rail.has_ledge(place) }
}

spec fn are_bound_for_real_ledges(rails: [Rail], routes: Routes) -> Bool {
  every rail in rails {
    every place: Place {
      if place is :ledge(_, _) and rail.is_bound_for(place) { has_ledge(rails, routes, place) }
    }
  }
}

spec fn hands_exist(rails: [Rail], records: Collection) -> Bool {
  every _, place in records.away {
    if place is :hand(id) {
      any rail in rails { rail.has_arm(id) }
    }
  }
}

// Each arm has a number of its own, and agrees with the collection about its disc.
spec fn are_sound(rails: [Rail], records: Collection, arms_made: Int) -> Bool {
  (every rail in rails {
    rail.agrees_with(records) and every arm in rail.arms { arm.id <= arms_made }
  })
    and every index, rail in rails {
      every k, other in rails {
        k == index or every arm in rail.arms { not other.has_arm(arm.id) }
      }
    }
}

// The hand or the ledge that this place names is gone.
spec fn is_gone(place: Place, rails: [Rail], routes: Routes) -> Bool {
  (place is :hand(id) and every rail in rails { not rail.has_arm(id) })
    or (place is :ledge(_, _) and not has_ledge(rails, routes, place))
}

// They're the same rails with the same arms, wherever those now stand.
spec fn are_still(rails: [Rail], before: [Rail]) -> Bool {
  rails.size == before.size and every k, rail in rails { rail.is_still(before[k]) }
}

// ## Errands and requests

// No rail moves a record unless its errand has been given to that rail.
spec fn are_assigned(rails: [Rail], errands: Map<Record, Errand>) -> Bool {
  every index, rail in rails {
    every record: Record {
      if rail.is_moving(record) { errands.get(record)?.rail == index }
    }
  }
}

spec fn has_no_repeats(records: [Record]) -> Bool {
  every later, record in records {
    every earlier in 0..later { records[earlier] != record }
  }
}

// Nothing more has been sent for, and no errand has forgotten how many of mine went before it.
spec fn Jukebox.keeps_count_of(self, before: Jukebox) -> Bool {
  @mine_sent_for == before.mine_sent_for and every record, errand in @errands {
    before.errands.get(record)?.mine_before == errand.mine_before
  }
}

spec fn Jukebox.has_unassigned_errand(self, record: Record) -> Bool {
  @errands.get(record) is some(errand) and errand.rail is none
}

// If the event says that a leg is finished, the disc is at its end, and no rail is moving it.
spec fn Jukebox.bears_out(self, event: Event) -> Bool {
  if event.deed is :finished_leg {
    @records.place_of(event.leg.record) == event.leg.to.place
      and every rail in @rails { not rail.is_moving(event.leg.record) }
  }
}

// The turntable that I'm waiting to hear this record on.
spec fn Jukebox.my_deck_for(self, record: Record) -> Deck? {
  if @errands.get(record) is some(errand) {
    if errand.asker == :viewer and not errand.is_played { some(errand.deck) } else { none }
  } else if @requests.waiting.get(record) is some(request) and request.asker == :viewer {
    some(request.deck)
  } else {
    none
  }
}

// What was mine still is, for the same turntable. The counts and the clock are as they were, and
// the crowd has no request that it didn't have.
spec fn Jukebox.carries_on_from(self, earlier: Jukebox) -> Bool {
  @tally == earlier.tally
    and @tick == earlier.tick
    and (every record: Record {
      earlier.my_deck_for(record) is none or @my_deck_for(record) == earlier.my_deck_for(record)
    })
    and every record: Record {
      if @requests.waiting.get(record)?.asker == :crowd {
        earlier.requests.waiting.get(record)?.asker == :crowd
      }
    }
}
