// The whole jukebox. A request becomes an errand, on which a record is taken to a turntable,
// played, and brought back to its slot. This file has the state, what always holds of it, and one
// tick. Each of the parts in jukebox/ has one job.
import shading { Vec2 }
import ./arm { Arm, Job }
import ./collection { Collection, Place }
import ./impossible { impossible }
import ./laying
import ./layouts { Layout }
import ./rail { Event, Rail }
import ./requests { Asker, Request, Requests }
import ./routes { Berth, Routes }
import ./stops { Leg }
import ./track { Track }
import ./wall { Deck, Record }

part jukebox/errands, jukebox/turntables, jukebox/editing, jukebox/undo, jukebox/words
part proofs/jukebox, proofs/editing, proofs/undo

pub const ticks_per_second = 60

pub data Tally { played: Int = 0, relayed: Int = 0, carried: Int = 0 }

// `events` has what the arms did in the latest tick, and `erasure` is what Undo would put back.
pub type Jukebox {
  pub readonly rails: List<Rail> = [],
  pub readonly routes: Routes = Routes([]),
  pub readonly records: Collection = Collection(),
  pub readonly requests: Requests = Requests(),
  pub readonly errands: Map<Record, Errand> = Map(),
  pub readonly events: List<Event> = [],
  pub readonly tally: Tally = Tally {},
  pub readonly tick: Int = 0,
  arms_made: Int = 0,
  mine_sent_for: Int = 0,
  erasure: Erasure? = none,
}
  // The routes are for these very rails.
  claim @routes.tracks.size == @rails.size
  claim every index, rail in @rails { identical(rail.track, @routes.tracks[index]) }

  // A record is only out on an errand, and has no request waiting while it has one.
  claim every record, _ in @records.away { @errands.has(record) }
  claim every record, _ in @errands { not @requests.waiting.has(record) }

  // A record that's in a hand is in the hand of just one arm, which knows it.
  claim are_sound(@rails, @records, @arms_made)
  claim hands_exist(@rails, @records)

  // However much the viewer brushes, only so many of mine are sent for while any one record is out.
  claim every _, errand in @errands { @mine_sent_for - errand.mine_before <= 250 }

  // No two rails move the same record.
  claim are_assigned(@rails, @errands)

  // A record only lies on a ledge that exists, and is only sent to one.
  claim every _, place in @records.away {
    if place is :ledge(_, _) { has_ledge(@rails, @routes, place) }
  }
  claim are_bound_for_real_ledges(@rails, @routes)

  // No new arm is given the number of one that may come back.
  claim if @erasure is some(latest) { latest.before.arms_made <= @arms_made }

pub fn Jukebox.new(layout: Layout) -> Jukebox {
  var jukebox = Jukebox {}, rails = List<Rail>()
  for line in layout.lines() { jukebox.add_rails(edit rails, line) }
  jukebox.set_rails_and_call_off(rails)
  jukebox
}

pub fn Jukebox.tracks(self) -> List<Track> { tracks_of(@rails) }

fn tracks_of(rails: [Rail]) -> List<Track> { rails.map(rail => rail.track) }

pub fn Jukebox.ledges(self) -> List<Place> { ledges_of(@rails, @routes) }

fn ledges_of(rails: [Rail], routes: Routes) -> List<Place> {
  claim every place: Place { result.has(place) == has_ledge(rails, routes, place) }

  rails.flat_map(rail => rail.ledges.map(ledge => ledge.place))
    + routes.junctions.map(junction => junction.ledge)
}

pub fn Jukebox.point_of(self, record: Record) -> Vec2 {
  place = @records.place_of(record)
  :hand(id) = place else return stops.resting_point(record, place)
  for rail in @rails {
    if rail.arms.find_where(arm => arm.id == id) is some(index) { return rail.hand_point(index) }
  }

  prove @records.away.get(record) == place
  prove every rail in @rails { not rail.has_arm(id) }
  impossible("a record is only in a hand that exists")
}

pub fn Jukebox.job_for(self, record: Record) -> Job? {
  @jobs().first_where(job => job.leg.record == record)
}

pub fn Jukebox.jobs(self) -> List<Job> {
  @rails.flat_map(rail => rail.arms.filter_map(arm => arm.job))
}

pub fn Jukebox.is_mine(self, record: Record) -> Bool {
  if @errands.get(record) is some(errand) { return errand.is_mine() }
  @requests.waiting.get(record)?.asker == :viewer
}

pub fn Jukebox.step(edit self) {
  // Every rail still has the same arms, in the same order.
  claim @rails.size == (old @rails).size
    and every index, rail in @rails { rail.is_still((old @rails)[index]) }

  // The count of those that have overtaken a record never starts again while it's out.
  claim @mine_sent_for >= old @mine_sent_for and every record, errand in @errands {
    if (old @errands).get(record) is some(was) { errand.mine_before == was.mine_before }
  }

  @tick += 1

  // The turntables take turns, which shares the arms fairly and spreads the work over the ticks.
  deck = Deck.all[@tick % Deck.all.size]
  @start_errand(deck)
  spec sent = self
  @change_records(deck)
  @book_legs()

  @events.clear()
  for index in 0..@rails.size { @run_rail(index) }

  for event in copy @events {
    invariant @keeps_count_of(sent)

    @take_note_of(event)
  }

  if edit @erasure is some(latest) { latest.take_note_of(@events) }
}

fn Jukebox.run_rail(edit self, index: Int) {
  proved require 0 <= index < @rails.size and every event in @events { @bears_out(event) }
  claim every event in @events { @bears_out(event) }
  claim @rails.size == (old @rails).size
    and every k, rail in @rails { rail.is_still((old @rails)[k]) }

  @rails[index].step(edit @records, edit @events)
  proof have_same_ledges(@rails, old @rails, @routes)
  proof others_are_undisturbed(old self, index, @rails[index], @records)

  // These are the very rails that the lemma speaks of.
  prove identical(@rails, (old @rails).with_item_at(index, @rails[index]))
}
