// The whole jukebox. A request becomes an errand, on which a record is taken to a turntable,
// played, and brought back to its slot.
import shading { Vec2 }
import ./arm { Arm, Job }
import ./collection { Collection, Place }
import ./impossible { impossible }
import ./layouts { Layout }
import ./rail { Event, Rail }
import ./requests { Asker, Request, Requests }
import ./routes { Berth, Routes }
import ./stops { Leg }
import ./laying
import ./track { Track }
import ./wall { Deck, Record }

part undo
part proofs/jukebox

pub const ticks_per_second = 60

// A record is cut short if another is waiting for its turntable, but never mine for the crowd's.
const shortest_play = 3 * ticks_per_second
const longest_play = 10 * ticks_per_second

// Mine go first on the rails and in the racks, so an endless stream of them could keep a disc out
// for good. Once this many have been sent for since it was, the rest wait until it's home.
const most_overtakers = 250

// One turntable would take over twelve minutes to play that many, so it also stops sending for mine
// while one of the crowd's has been in its rack for this long.
const patience_in_rack = 60 * ticks_per_second

// A new rail comes with an arm for about this many notches.
const notches_per_arm = 1500

// `since` is the tick when the record last changed places, and `rail` is the one that's moving it.
// `mine_before` is how many of mine had been sent for when this one was.
pub data Errand {
  deck: Deck,
  asker: Asker,
  since: Int,
  mine_before: Int = 0,
  is_played: Bool = false,
  rail: Int? = none,
}

// A record is mine, which is to say the viewer's, until its play ends. Its trip home is ordinary.
pub fn Errand.is_mine(self) -> Bool { @asker == :viewer and not @is_played }

pub fn Errand.goal(self) -> Place {
  if @is_played { :slot } else { :turntable(@deck, :waiting) }
}

fn Errand.goes_before(self, other: Errand) -> Bool {
  if @is_mine() == other.is_mine() { @since < other.since } else { @is_mine() }
}

pub data Tally { played: Int = 0, relayed: Int = 0, carried: Int = 0 }

// `events` has what the arms did in the latest tick.
pub type Jukebox {
  pub readonly rails: List<Rail> = [],
  pub readonly routes: Routes = Routes([]),
  pub readonly records: Collection = Collection(),
  pub readonly requests: Requests = Requests(),
  pub readonly errands: Map<Record, Errand> = Map(),
  pub readonly events: List<Event> = [],
  pub readonly tally: Tally = Tally {},
  pub readonly tick: Int = 0,
  arms_made: Int = 0,
  mine_sent_for: Int = 0,
}
  // The routes are for these very rails.
  claim @routes.tracks.size == @rails.size
  claim every index, rail in @rails { identical(rail.track, @routes.tracks[index]) }

  // A record is only out on an errand, and has no request waiting while it has one.
  claim every record, _ in @records.away { @errands.has(record) }
  claim every record, _ in @errands { not @requests.waiting.has(record) }

  // A record that's in a hand is in the hand of just one arm, which knows it.
  claim are_sound(@rails, @records, @arms_made)
  claim hands_exist(@rails, @records)

  // However much the viewer brushes, only so many of mine are sent for while any one record is out.
  claim every _, errand in @errands { @mine_sent_for - errand.mine_before <= 250 }

  // No two rails move the same record.
  claim are_assigned(@rails, @errands)

  // A record only lies on a ledge that exists, and is only sent to one.
  claim every _, place in @records.away {
    if place is :ledge(_, _) { has_ledge(@rails, @routes, place) }
  }
  claim are_bound_for_real_ledges(@rails, @routes)

pub fn Jukebox.new(layout: Layout) -> Jukebox {
  var jukebox = Jukebox {}, rails = List<Rail>()
  for line in layout.lines() { jukebox.add_rails(edit rails, line) }
  jukebox.change_rails(rails)
  jukebox
}

pub fn Jukebox.tracks(self) -> List<Track> { tracks_of(@rails) }

fn tracks_of(rails: [Rail]) -> List<Track> { rails.map(rail => rail.track) }

pub fn Jukebox.ledges(self) -> List<Place> { ledges_of(@rails, @routes) }

fn ledges_of(rails: [Rail], routes: Routes) -> List<Place> {
  claim every place: Place { result.has(place) == has_ledge(rails, routes, place) }

  rails.flat_map(rail => rail.ledges.map(ledge => ledge.place))
    + routes.junctions.map(junction => junction.ledge)
}

pub fn Jukebox.point_of(self, record: Record) -> Vec2 {
  place = @records.place_of(record)
  :hand(id) = place else return stops.resting_point(record, place)
  for rail in @rails {
    if rail.arms.find_where(arm => arm.id == id) is some(index) { return rail.hand_point(index) }
  }

  prove @records.away.get(record) == place
  prove every rail in @rails { not rail.has_arm(id) }
  impossible("a record is only in a hand that exists")
}

pub fn Jukebox.job_for(self, record: Record) -> Job? {
  @jobs().first_where(job => job.leg.record == record)
}

pub fn Jukebox.jobs(self) -> List<Job> {
  @rails.flat_map(rail => rail.arms.filter_map(arm => arm.job))
}

pub fn Jukebox.is_mine(self, record: Record) -> Bool {
  if @errands.get(record) is some(errand) { return errand.is_mine() }
  @requests.waiting.get(record)?.asker == :viewer
}

// Mine come first, and otherwise it's the record that has been longest in this place.
pub fn Jukebox.first_in(self, place: Place) -> Record? {
  claim (result is none) == every _, other in @records.away { other != place }
  claim if result is some(first) {
    @records.away.get(first) == place and every record, other in @records.away {
      other != place
        or if @errands[first].is_mine() == @errands[record].is_mine() {
          @errands[first].since <= @errands[record].since
        } else {
          @errands[first].is_mine()
        }
    }
  }

  var first: Record? = none
  for record, other in @records.away {
    if other != place { continue }
    if first is some(rival) and not @errands[record].goes_before(@errands[rival]) { continue }
    first = record
  }

  first
}

// ## What the viewer can do

pub fn Jukebox.request(edit self, record: Record, deck: Deck, asker: Asker) {
  if @errands.has(record) { return }
  is_in_reach = @routes.is_in_reach(record, deck)
  @requests.add(record, Request { deck, asker, since: @tick, is_in_reach })
}

// Those that have been sent for aren't requests any more, so they stay mine.
pub fn Jukebox.take_back(edit self) {
  claim identical(self, Jukebox { ..old self, requests: @requests })
  claim every _, request in @requests.waiting { request.asker == :crowd }
  claim every record, request in old @requests.waiting {
    if request.asker == :crowd { @requests.waiting.get(record) == request }
  }

  @requests.withdraw(:viewer)
}

// The crowd's records that have been sent for go on as they were.
pub fn Jukebox.switch_crowd(edit self, is_on: Bool) {
  claim identical(self, Jukebox { ..old self, requests: @requests })
  claim @requests.has_crowd == is_on

  @requests.switch_crowd(is_on)
}

fn Jukebox.add_rails(edit self, edit rails: List<Rail>, line: [Vec2]) {
  proved require are_sound(rails, @records, @arms_made)
  claim are_sound(rails, @records, @arms_made)

  for laid in laying.tracks_along(line, tracks_of(rails)) {
    invariant are_sound(rails, @records, @arms_made) and @arms_made >= old @arms_made

    spec first_id = @arms_made + 1
    var rail = Rail(laid)
    crew = laid.length().ceil_div(notches_per_arm)
    for k in 0..crew {
      invariant every arm in rail.arms { arm.job is none and first_id <= arm.id <= @arms_made }

      @arms_made += 1
      _ = rail.add_arm(@arms_made, laid.length() * (2 * k + 1) / (2 * crew))
    }

    rails.push(rail)
  }
}

// Returns false if no part of the line had room for a rail.
pub fn Jukebox.lay_rails(edit self, line: [Vec2]) -> Bool {
  var rails = @rails
  @add_rails(edit rails, line)
  if rails.size == @rails.size { return false }
  @change_rails(rails)
  true
}

// Returns false if the rail is full.
pub fn Jukebox.add_arm(edit self, berth: Berth) -> Bool {
  ledges = @ledges()
  if not @rails[berth.rail].add_arm(@arms_made + 1, berth.notch) { return false }
  @arms_made += 1
  prove every record: Record { @records.place_of(record) != :hand(@arms_made) }
  prove @rails[berth.rail].agrees_with(@records)
  @rails[berth.rail].abandon_plans(ledges)
  prove @rails[berth.rail].agrees_with(@records)

  // Every ledge and every hand that had a disc is still there.
  proof have_same_ledges(@rails, old @rails, @routes)
  prove every k, rail in old @rails {
    every id: Int {
      if rail.has_arm(id) { @rails[k].has_arm(id) }
    }
  }

  prove hands_exist(@rails, @records)
  prove every rail in @rails { rail.agrees_with(@records) }
  prove every k, rail in @rails {
    every arm in rail.arms {
      (old @rails)[k].has_arm(arm.id) or (k == berth.rail and arm.id == @arms_made)
    }
  }

  for record, edit errand in @errands {
    if errand.rail == berth.rail and @records.place_of(record) is not :hand(_) {
      errand.rail = none
    }
  }

  true
}

// A rail goes with its last arm.
pub fn Jukebox.remove_arm(edit self, rail: Int, index: Int) {
  if @rails[rail].arms.size == 1 { return @remove_rail(rail) }
  var rails = @rails
  rails[rail].remove_arm(index)
  @change_rails(rails)
}

pub fn Jukebox.remove_rail(edit self, rail: Int) {
  var rails = @rails
  rails.remove(rail)
  @change_rails(rails)
}

// Puts these rails in place of the old ones, and has every errand find its way afresh.
fn Jukebox.change_rails(edit self, take rails: List<Rail>) {
  proved require are_sound(rails, @records, @arms_made)

  // No disc is moved unless what held it has gone.
  claim every record: Record {
    @records.place_of(record)
      == if is_gone(old @records.place_of(record), @rails, @routes) {
        Place.slot
      } else {
        old @records.place_of(record)
      }
  }

  routes = @routes.with_tracks(tracks_of(rails))
  dropped = @replace_rails(rails, routes)
  @call_off_each(dropped)
}

// Returns the records that went back to their slots, whose errands are the caller's to deal with.
fn Jukebox.replace_rails(edit self, take rails: List<Rail>, take routes: Routes) -> List<Record> {
  proved require are_sound(rails, @records, @arms_made)
  proved require identical(routes.tracks, tracks_of(rails))
  claim are_still(@rails, rails) and @carries_on_from(old self)
  claim has_no_repeats(result) and every record in result { @has_unassigned_errand(record) }
  claim every record: Record {
    result.has(record) == is_gone(old @records.place_of(record), @rails, @routes)
      and @records.place_of(record)
        == if result.has(record) { Place.slot } else { old @records.place_of(record) }
  }

  spec laid = rails
  @routes = routes
  @requests.review_reach(@routes)
  ledges = ledges_of(rails, @routes)
  for edit rail in rails { rail.abandon_plans(ledges) }
  proof have_same_ledges(rails, laid, @routes)
  proof same_hands_are_sound(rails, laid, @records, @arms_made)
  prove are_bound_for_real_ledges(rails, @routes)

  for record, edit errand in @errands { errand.rail = holder_of(rails, record) }
  proof holders_get_the_errands(rails, @records, @arms_made, @errands)

  // These go home before the rails are put in place, so that none is ever in a hand that has gone.
  dropped = reshelve_dropped(edit @records, rails, @routes)
  proof dropped_discs_are_nobodys(rails, @routes, old @records, @records, @arms_made)
  @rails = rails
  dropped
}

fn holder_of(rails: [Rail], record: Record) -> Int? {
  rails.find_where(rail => rail.arms.any(arm => arm.held() == record))
}

// Returns the records whose hands or ledges are gone.
fn reshelve_dropped(edit records: Collection, rails: [Rail], routes: Routes) -> List<Record> {
  spec before = old records
  claim has_no_repeats(result)
  claim every record: Record {
    result.has(record) == is_gone(before.place_of(record), rails, routes)
  }

  claim every record: Record {
    records.place_of(record)
      == if result.has(record) { Place.slot } else { before.place_of(record) }
  }

  ledges = ledges_of(rails, routes)
  dropped = records.away.keys().filter(record => match records.place_of(record) {
    :hand(id) => not rails.any(rail => rail.has_arm(id))
    :ledge(x, y) => not ledges.has(:ledge(x, y))
    :slot | :turntable(_, _) => false
  })

  for done, record in dropped {
    invariant every other: Record {
      records.place_of(other)
        == if dropped[..done].has(other) { Place.slot } else { before.place_of(other) }
    }

    records.reshelve(record)
  }

  dropped
}

fn Jukebox.call_off_each(edit self, records: [Record]) {
  proved require has_no_repeats(records)
    and every record in records { @has_unassigned_errand(record) }
  claim identical(@rails, old @rails) and identical(@routes, old @routes)
  claim @keeps_count_of(old self)
  claim every record: Record {
    @records.place_of(record)
      == if records.has(record) { Place.slot } else { old @records.place_of(record) }
  }

  for done, record in records {
    invariant every k in done..records.size { @has_unassigned_errand(records[k]) }

    @call_off(record)
  }
}

// A record that has lost its holder or its way goes straight back to its slot. If it hasn't been
// played, it's requested again, which comes to nothing if it's the crowd's and the crowd is off.
fn Jukebox.call_off(edit self, record: Record) {
  proved require @has_unassigned_errand(record)

  spec was = (old @errands)[record]
  claim @records.place_of(record) == :slot and not @errands.has(record)
  claim if was.is_played { identical(@requests, old @requests) }
  claim if was.asker == :viewer and not was.is_played {
    @requests.waiting.get(record) is some(again)
      and again.deck == was.deck
      and again.asker == :viewer
  }

  claim every other: Record {
    other == record or @errands.get(other) == (old @errands).get(other)
  }

  errand = @errands.swap_remove(record) else impossible("a record is only out on an errand")
  @records.reshelve(record)
  if not errand.is_played { @request(record, errand.deck, errand.asker) }
}

// ## Running

pub fn Jukebox.step(edit self) {
  // Every rail still has the same arms, in the same order.
  claim @rails.size == (old @rails).size
    and every index, rail in @rails { rail.is_still((old @rails)[index]) }

  // The count of those that have overtaken a record never starts again while it's out.
  claim @mine_sent_for >= old @mine_sent_for and every record, errand in @errands {
    if (old @errands).get(record) is some(was) { errand.mine_before == was.mine_before }
  }

  @tick += 1

  // The turntables take turns, which shares the arms fairly and spreads the work over the ticks.
  deck = Deck.all[@tick % Deck.all.size]
  @start_errand(deck)
  spec sent = self
  @change_records(deck)
  @book_legs()

  @events.clear()
  for index in 0..@rails.size { @run_rail(index) }

  for event in copy @events {
    invariant @keeps_count_of(sent)

    @take_note_of(event)
  }
}

fn Jukebox.run_rail(edit self, index: Int) {
  proved require 0 <= index < @rails.size and every event in @events { @bears_out(event) }
  claim every event in @events { @bears_out(event) }
  claim @rails.size == (old @rails).size
    and every k, rail in @rails { rail.is_still((old @rails)[k]) }

  @rails[index].step(edit @records, edit @events)
  proof have_same_ledges(@rails, old @rails, @routes)
  proof others_are_undisturbed(old self, index, @rails[index], @records)

  // These are the very rails that the lemma speaks of.
  prove identical(@rails, (old @rails).with_item_at(index, @rails[index]))
}

// Too many discs at once would jam the rails. Some room is kept for the viewer's requests, so that
// the arms answer a brush at once.
table most_errands_per_deck(asker: Asker) -> Int {
  :viewer => 14
  :crowd  => 7
}

fn Jukebox.start_errand(edit self, deck: Deck) {
  claim @mine_sent_for >= old @mine_sent_for
  claim every record, errand in old @errands { @errands.get(record) == errand }

  // Each of mine that's sent for is counted, and none of the crowd's goes while one of mine could.
  claim every record, errand in @errands {
    (old @errands).get(record) == errand
      or (errand.mine_before == @mine_sent_for
        and if errand.is_mine() {
          @mine_sent_for == old @mine_sent_for + 1
        } else {
          every _, request in old @requests.waiting { not request.is_due(deck, :viewer) }
        })
  }

  count = @errands.count((_, errand) => errand.deck == deck)
  for asker in Asker.all {
    if count >= most_errands_per_deck(asker) { return }
    if asker == :viewer and @must_hold_back(deck) {
      // The crowd doesn't get to go ahead of those that are held back.
      if @requests.waiting.any((_, request) => request.is_due(deck, asker)) { return }
      continue
    }

    (record, _) = @requests.take_first(request => request.is_due(deck, asker)) else continue
    if asker == :viewer { @mine_sent_for += 1 }
    @errands[record] = Errand { deck, asker, since: @tick, mine_before: @mine_sent_for }
    return
  }
}

// Mine always go first once they're out, so the only way to let a straggler through is to leave a
// gap in sending for them.
fn Jukebox.must_hold_back(self, deck: Deck) -> Bool {
  @errands.any((record, errand) => {
    is_stuck_in_rack = not errand.is_mine()
      and @tick - errand.since >= patience_in_rack
      and @records.place_of(record) == :turntable(deck, :waiting)
    is_stuck_in_rack or @mine_sent_for - errand.mine_before >= most_overtakers
  })
}

fn Jukebox.change_records(edit self, deck: Deck) {
  spec rack = Place.turntable(deck, :waiting)
  spec is_any_waiting = any _, place in old @records.away { place == rack }
  spec is_mine_waiting = any record, place in old @records.away {
    place == rack and (old @errands)[record].is_mine()
  }

  // A record plays for ten seconds, or for as few as three if another is waiting, though mine is
  // only cut short by mine. That's counted from when it gets to the platter.
  claim every record, errand in old @errands {
    seconds = if is_mine_waiting or (is_any_waiting and not errand.is_mine()) { 3 } else { 10 }
    if old @records.place_of(record) == :turntable(deck, :platter) {
      @records.place_of(record)
        == if @tick - errand.since >= seconds * ticks_per_second {
          Place.turntable(deck, :played)
        } else {
          Place.turntable(deck, :platter)
        }
    }
  }

  claim every record, errand in @errands {
    if @records.place_of(record) != old @records.place_of(record) { errand.since == @tick }
  }

  // The viewer never hears one of the crowd's start while one of their own waits in the rack.
  claim every record, errand in old @errands {
    if errand.asker == :crowd and old @records.place_of(record) == rack {
      @records.place_of(record) == rack or every other, rival in old @errands {
        rival.asker == :crowd or rival.is_played or old @records.place_of(other) != rack
      }
    }
  }

  // What's started is mine if any in the rack is, and is the first of its kind to have come.
  claim every record, errand in old @errands {
    if old @records.place_of(record) == rack and @records.place_of(record) != rack {
      errand.is_mine() == is_mine_waiting and every other, rival in old @errands {
        if old @records.place_of(other) == rack and rival.is_mine() == errand.is_mine() {
          errand.since <= rival.since
        }
      }
    }
  }

  claim @keeps_count_of(old self)

  next = @first_in(:turntable(deck, :waiting))
  if @first_in(:turntable(deck, :platter)) is some(playing) {
    is_cut_short =
      next is some(rival) and (@errands[rival].is_mine() or not @errands[playing].is_mine())
    length = if is_cut_short { shortest_play } else { longest_play }
    if @tick - @errands[playing].since >= length and @records.change(playing) {
      @errands[playing] = Errand { ..@errands[playing], since: @tick, is_played: true }
      @tally.played += 1
    }
  }

  if next is some(record) and @records.change(record) { @errands[record].since = @tick }
}

// Finds the next leg for each record that's lying somewhere with further to go.
fn Jukebox.book_legs(edit self) {
  claim @keeps_count_of(old self)

  var stranded = List<Record>()
  for record, edit errand in @errands {
    invariant have_only_booked(@rails, old @rails, @routes) and are_assigned(@rails, @errands)
    invariant @keeps_count_of(old self)
    invariant has_no_repeats(stranded) and every lost in stranded {
      not _rest.has(lost) and @errands.get(lost) is some(idle) and idle.rail is none
    }

    if errand.rail is not none { continue }
    place = @records.place_of(record)
    if place is :turntable(_, :waiting | :platter) { continue }
    if @routes.next_leg(record, place, errand.goal()) is some((rail, leg)) {
      @rails[rail].book(Leg { ..leg, is_mine: errand.is_mine() })
      errand.rail = rail
    } else {
      stranded.push(record)
    }
  }

  proof have_same_ledges(@rails, old @rails, @routes)
  @call_off_each(stranded)
}

fn Jukebox.take_note_of(edit self, event: Event) {
  proved require @bears_out(event)
  claim identical(@rails, old @rails) and identical(@records, old @records)
  claim @keeps_count_of(old self)

  record = event.leg.record
  @errands[record].since = @tick
  match event.deed {
    :picked_up(decision) if decision.is_relayed => @tally.relayed += 1
    :picked_up(_) => @tally.carried += 1
    :left_for_neighbor => {}
    :finished_leg if event.leg.to.place == :slot => _ = @errands.swap_remove(record)
    :finished_leg => @errands[record].rail = none
  }
}

// ## Words for claims

spec fn has_ledge(rails: [Rail], routes: Routes, place: Place) -> Bool {
  routes.has_junction_at(place) or any rail in rails { rail.has_ledge(place) }
}

spec fn are_bound_for_real_ledges(rails: [Rail], routes: Routes) -> Bool {
  every rail in rails {
    every place: Place {
      if place is :ledge(_, _) and rail.is_bound_for(place) { has_ledge(rails, routes, place) }
    }
  }
}

// No rail moves a record unless its errand has been given to that rail.
spec fn are_assigned(rails: [Rail], errands: Map<Record, Errand>) -> Bool {
  every index, rail in rails {
    every record: Record {
      if rail.is_moving(record) { errands.get(record)?.rail == index }
    }
  }
}

spec fn hands_exist(rails: [Rail], records: Collection) -> Bool {
  every _, place in records.away {
    if place is :hand(id) {
      any rail in rails { rail.has_arm(id) }
    }
  }
}

// Each arm has a number of its own, and agrees with the collection about its disc.
spec fn are_sound(rails: [Rail], records: Collection, arms_made: Int) -> Bool {
  (every rail in rails {
    rail.agrees_with(records) and every arm in rail.arms { arm.id <= arms_made }
  })
    and every index, rail in rails {
      every k, other in rails {
        k == index or every arm in rail.arms { not other.has_arm(arm.id) }
      }
    }
}

// The hand or the ledge that this place names is gone.
spec fn is_gone(place: Place, rails: [Rail], routes: Routes) -> Bool {
  (place is :hand(id) and every rail in rails { not rail.has_arm(id) })
    or (place is :ledge(_, _) and not has_ledge(rails, routes, place))
}

spec fn has_no_repeats(records: [Record]) -> Bool {
  every later, record in records {
    every earlier in 0..later { records[earlier] != record }
  }
}

// Nothing more has been sent for, and no errand has forgotten how many of mine went before it.
spec fn Jukebox.keeps_count_of(self, before: Jukebox) -> Bool {
  @mine_sent_for == before.mine_sent_for and every record, errand in @errands {
    before.errands.get(record)?.mine_before == errand.mine_before
  }
}

spec fn Jukebox.has_unassigned_errand(self, record: Record) -> Bool {
  @errands.get(record) is some(errand) and errand.rail is none
}

// If the event says that a leg is finished, the disc is at its end, and no rail is moving it.
spec fn Jukebox.bears_out(self, event: Event) -> Bool {
  if event.deed is :finished_leg {
    @records.place_of(event.leg.record) == event.leg.to.place
      and every rail in @rails { not rail.is_moving(event.leg.record) }
  }
}
