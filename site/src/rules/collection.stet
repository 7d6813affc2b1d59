// Where every record is. This is the only account of that, and the discs are drawn from it. It has
// one answer for each record, so none can be lost or be in two places.
import ./wall { Deck, Record }

// A turntable is a record changer, with a rack on each side of its platter.
pub type Part = waiting | platter | played

// A ledge is known by where it is on the wall.
pub type Place = slot | hand(arm: Int) | ledge(x: Int, y: Int) | turntable(Deck, Part)

spec fn holds_only_one(place: Place) -> Bool { place is :hand(_) | :turntable(_, :platter) }

// The moves that a hand can make, so a record never goes straight from one hand to another. The
// only other moves are a turntable's, by `change`, and those of `reshelve` and `unshelve`.
table is_hand_move(from: Place, to: Place) -> Bool {
  :slot or :ledge(_, _) or :turntable(_, :played) | :hand(_) => true
  :hand(_) | :slot or :ledge(_, _) or :turntable(_, :waiting) => true
  _        | _ => false
}

// `away` has the records that aren't in their slots.
pub type Collection { pub readonly away: Map<Record, Place> = Map() }
  claim every _, place in @away { place != :slot }
  claim every record, place in @away {
    every other, other_place in @away {
      if place == other_place and holds_only_one(place) { record == other }
    }
  }

pub fn Collection.new() -> Collection { Collection {} }

pub fn Collection.place_of(self, record: Record) -> Place { @away.get(record) else :slot }

fn Collection.is_free(self, place: Place) -> Bool { @away.all((_, other) => other != place) }

spec fn Collection.is_same_but_for(self, record: Record, before: Collection) -> Bool {
  every other: Record {
    other == record or @place_of(other) == before.place_of(other)
  }
}

// An empty hand takes a record, if that's really lying where the hand has reached to.
pub fn Collection.pick_up(edit self, record: Record, from: Place, arm: Int) -> Bool {
  spec is_there = old @place_of(record) == from
  spec is_empty = every _, place in old @away { place != :hand(arm) }
  claim result == (is_there and is_empty and from is :slot | :ledge(_, _) | :turntable(_, :played))
  claim @place_of(record) == if result { Place.hand(arm) } else { old @place_of(record) }
  claim @is_same_but_for(record, old self)

  if @place_of(record) != from or not is_hand_move(from, :hand(arm)) { return false }
  if not @is_free(:hand(arm)) { return false }
  @away[record] = :hand(arm)
  true
}

pub fn Collection.put_down(edit self, record: Record, arm: Int, to: Place) -> Bool {
  spec is_held = old @place_of(record) == :hand(arm)
  claim result == (is_held and to is :slot | :ledge(_, _) | :turntable(_, :waiting))
  claim @place_of(record) == if result { to } else { old @place_of(record) }
  claim @is_same_but_for(record, old self)

  if @place_of(record) != :hand(arm) or not is_hand_move(:hand(arm), to) { return false }
  if to == :slot { _ = @away.swap_remove(record) } else { @away[record] = to }
  true
}

// The changer moves a waiting record to the platter if that's free, and a playing one off it.
pub fn Collection.change(edit self, record: Record) -> Bool {
  claim @is_same_but_for(record, old self)
  claim result == (@place_of(record) != old @place_of(record))
  claim @place_of(record) == match old @place_of(record) {
    :turntable(deck, :waiting) if old @is_free(:turntable(deck, :platter)) =>
      Place.turntable(deck, :platter)
    :turntable(deck, :platter) => Place.turntable(deck, :played)
    else => old @place_of(record)
  }

  next: Place = match @place_of(record) {
    :turntable(deck, :waiting) if @is_free(:turntable(deck, :platter)) => :turntable(deck, :platter)
    :turntable(deck, :platter) => :turntable(deck, :played)
    else => return false
  }

  @away[record] = next
  true
}

// Sends a record straight home, for when the viewer takes away what held it.
pub fn Collection.reshelve(edit self, record: Record) {
  claim @place_of(record) == :slot
  claim @is_same_but_for(record, old self)

  _ = @away.swap_remove(record)
}

// Takes a record straight from its slot, for when the viewer puts back what held it.
pub fn Collection.unshelve(edit self, record: Record, to: Place) {
  require @place_of(record) == :slot
  require to is :ledge(_, _) or (to is :hand(_) and @is_free(to))
  claim @place_of(record) == to
  claim @is_same_but_for(record, old self)

  @away[record] = to
}
