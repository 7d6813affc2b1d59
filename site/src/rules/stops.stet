// The places that arms reach into, and where they stand to do it.
import shading { Vec2, vec2 }
import ./collection { Collection, Part, Place }
import ./wall { Deck, Record }

// A place, and the notch of a rail that it's reached from.
pub data Stop { place: Place, notch: Int }

// The part of a record's journey that runs along one rail. It's mine if the viewer is waiting to
// hear the record, and otherwise it's ordinary.
pub data Leg { record: Record, from: Stop, to: Stop, is_mine: Bool = false }

// Its disc is there to be picked up.
pub fn Leg.is_ready(self, records: Collection) -> Bool { records.place_of(@record) == @from.place }

// It can be run on a rail of this length, from a place that gives records to one that takes them.
pub fn Leg.fits(self, length: Int) -> Bool {
  0 <= @from.notch <= length
    and 0 <= @to.notch <= length
    and @from.place is :slot | :ledge(_, _) | :turntable(_, :played)
    and @to.place is :slot | :ledge(_, _) | :turntable(_, :waiting)
}

pub fn ledge_at(point: Vec2) -> Place {
  :ledge(point.x.round().to_int_clamped(), point.y.round().to_int_clamped())
}

pub fn ledge_point(place: Place) -> Vec2 {
  :ledge(x, y) = place else panic("only a ledge has a point of its own")
  vec2(F32(x), F32(y))
}

table offset_in_niche(part: Part) -> Vec2 {
  :waiting => vec2(-61, 0)
  :platter => vec2(-3, 0)
  :played  => vec2(61, 0)
}

pub fn turntable_point(deck: Deck, part: Part) -> Vec2 { deck.center() + offset_in_niche(part) }

// Where a record lies when it's in this place.
pub fn resting_point(record: Record, place: Place) -> Vec2 {
  match place {
    :slot => record.slot_center()
    :ledge(_, _) => ledge_point(place)
    :turntable(deck, part) => turntable_point(deck, part)
    :hand(_) => panic("a record in a hand isn't resting")
  }
}
