// The whole machine. A request becomes an errand, on which a record is taken to a turntable,
// played, and brought back to its slot.
import shading { Vec2 }
import ./arm { Job }
import ./collection { Collection, Place }
import ./layouts { Layout }
import ./rail { Event, Rail }
import ./requests { Asker, Request, Requests }
import ./routes { Berth, Routes }
import ./stops
import ./stroke
import ./track { Track }
import ./wall { Deck, Record }

pub const ticks_per_second = 60

// A record is cut short if another is waiting for its turntable.
const shortest_play = 3 * ticks_per_second
const longest_play = 10 * ticks_per_second

// A new rail comes with an arm for about this many notches.
const notches_per_arm = 1500

// `since` is the tick when the record last changed places, and `rail` is the one that's moving it.
pub data Errand { deck: Deck, asker: Asker, since: Int, is_played: Bool = false, rail: Int? = none }

pub fn Errand.goal(self) -> Place {
  if @is_played { :slot } else { :turntable(@deck, :waiting) }
}

pub data Tally { played: Int = 0, relayed: Int = 0, carried: Int = 0 }

// `events` has what the arms did in the latest tick.
pub type Jukebox {
  pub readonly rails: List<Rail> = [],
  pub readonly routes: Routes = Routes([]),
  pub readonly records: Collection = Collection(),
  pub readonly requests: Requests = Requests(),
  pub readonly errands: Map<Record, Errand> = Map(),
  pub readonly events: List<Event> = [],
  pub readonly tally: Tally = Tally {},
  pub readonly tick: Int = 0,
  arms_made: Int = 0,
}
  // The routes are for these very rails.
  claim @routes.tracks.size == @rails.size
  claim every index, rail in @rails { identical(rail.track, @routes.tracks[index]) }

pub fn Jukebox.new(layout: Layout) -> Jukebox {
  var jukebox = Jukebox {}, rails = List<Rail>()
  for line in layout.strokes() { jukebox.add_rails(edit rails, line) }
  jukebox.change_rails(rails)
  jukebox
}

pub fn Jukebox.tracks(self) -> List<Track> { tracks_of(@rails) }

fn tracks_of(rails: [Rail]) -> List<Track> { rails.map(rail => rail.track) }

pub fn Jukebox.ledges(self) -> List<Place> { ledges_of(@rails, @routes) }

fn ledges_of(rails: [Rail], routes: Routes) -> List<Place> {
  rails.flat_map(rail => rail.ledges.map(ledge => ledge.place))
    + routes.junctions.map(junction => junction.ledge)
}

pub fn Jukebox.point_of(self, record: Record) -> Vec2 {
  place = @records.place_of(record)
  :hand(id) = place else return stops.resting_point(record, place)
  for rail in @rails {
    if rail.arms.find_where(arm => arm.id == id) is some(index) { return rail.hand_point(index) }
  }

  panic("a record is only in a hand that exists")
}

pub fn Jukebox.job_for(self, record: Record) -> Job? {
  @jobs().first_where(job => job.leg.record == record)
}

pub fn Jukebox.jobs(self) -> List<Job> {
  @rails.flat_map(rail => rail.arms.filter_map(arm => arm.job))
}

// The record that has been longest in this place.
pub fn Jukebox.first_in(self, place: Place) -> Record? {
  claim (result is none) == every _, other in @records.away { other != place }
  claim if result is some(record) { @records.away.get(record) == place }

  var first: Record? = none
  for record, other in @records.away {
    if other != place { continue }
    if first is some(rival) and @errands[rival].since <= @errands[record].since { continue }
    first = record
  }

  first
}

// ## What the viewer can do

pub fn Jukebox.request(edit self, record: Record, deck: Deck, asker: Asker) {
  if @errands.has(record) { return }
  is_in_reach = requests.is_in_reach(@routes, record, deck)
  @requests.add(record, Request { deck, asker, since: @tick, is_in_reach })
}

fn Jukebox.add_rails(edit self, edit rails: List<Rail>, line: [Vec2]) {
  for laid in stroke.tracks_along(line, tracks_of(rails)) {
    var rail = Rail(laid)
    crew = laid.length().ceil_div(notches_per_arm)
    for k in 0..crew {
      @arms_made += 1
      _ = rail.add_arm(@arms_made, laid.length() * (2 * k + 1) / (2 * crew))
    }

    rails.push(rail)
  }
}

// Returns false if no part of the line had room for a rail.
pub fn Jukebox.lay_rails(edit self, line: [Vec2]) -> Bool {
  var rails = @rails
  @add_rails(edit rails, line)
  if rails.size == @rails.size { return false }
  @change_rails(rails)
  true
}

// Returns false if the rail is full.
pub fn Jukebox.add_arm(edit self, berth: Berth) -> Bool {
  ledges = @ledges()
  if not @rails[berth.rail].add_arm(@arms_made + 1, berth.notch) { return false }
  @arms_made += 1
  @rails[berth.rail].abandon_plans(ledges)
  for record, edit errand in @errands {
    if errand.rail == berth.rail and @records.place_of(record) is not :hand(_) {
      errand.rail = none
    }
  }

  true
}

// A rail goes with its last arm.
pub fn Jukebox.remove_arm(edit self, rail: Int, index: Int) {
  if @rails[rail].arms.size == 1 { return @remove_rail(rail) }
  var rails = @rails
  rails[rail].remove_arm(index)
  @change_rails(rails)
}

pub fn Jukebox.remove_rail(edit self, rail: Int) {
  var rails = @rails
  rails.remove(rail)
  @change_rails(rails)
}

// Puts these rails in place of the old ones, and has every errand find its way afresh.
fn Jukebox.change_rails(edit self, take rails: List<Rail>) {
  @routes = Routes(tracks_of(rails))
  @requests.review_reach(@routes)
  ledges = ledges_of(rails, @routes)
  for edit rail in rails { rail.abandon_plans(ledges) }

  for record, edit errand in @errands {
    errand.rail = rails.find_where(rail => rail.arms.any(arm => arm.is_holding(record)))
  }

  var dropped = List<Record>()
  for record, place in copy @records.away {
    is_gone = match place {
      :hand(id) => not rails.any(rail => rail.has_arm(id))
      :ledge(_, _) => not ledges.has(place)
      else => false
    }

    if is_gone {
      @records.reshelve(record)
      dropped.push(record)
    }
  }

  @rails = rails
  for record in dropped { @call_off(record) }
}

// A record that has lost its holder or its way goes straight back to its slot. If it hasn't been
// played, its request stands.
fn Jukebox.call_off(edit self, record: Record) {
  spec errand_was = (old @errands).get(record)
  claim @records.place_of(record) == :slot and not @errands.has(record)
  claim if errand_was is some(was) {
    if was.is_played {
      identical(@requests, old @requests)
    } else if was.asker == :viewer {
      @requests.waiting.get(record) is some(again)
        and again.deck == was.deck
        and again.asker == :viewer
    } else {
      true
    }
  }

  errand = @errands.swap_remove(record) else panic("a record is only out on an errand")
  @records.reshelve(record)
  if not errand.is_played { @request(record, errand.deck, errand.asker) }
}

// ## Running

pub fn Jukebox.step(edit self) {
  @tick += 1

  // The turntables take turns, which shares the arms fairly and spreads the work over the ticks.
  deck = Deck.all[@tick % Deck.all.size]
  @start_errand(deck)
  @change_records(deck)
  @book_legs()

  @events.clear()
  for edit rail in @rails { rail.step(edit @records, edit @events) }
  for event in copy @events { @take_note_of(event) }
}

// Too many discs at once would jam the rails. Some room is kept for the viewer's requests, so that
// the arms answer a brush at once.
table most_errands_per_deck(asker: Asker) -> Int {
  :viewer => 14
  :crowd  => 7
}

fn Jukebox.start_errand(edit self, deck: Deck) {
  count = @errands.count((_, errand) => errand.deck == deck)
  for asker in Asker.all {
    if count >= most_errands_per_deck(asker) { return }
    oldest = @requests.take_oldest(
      request => request.deck == deck and request.asker == asker and request.is_in_reach
    )
    (record, _) = oldest else continue
    @errands[record] = Errand { deck, asker, since: @tick }
    return
  }
}

fn Jukebox.change_records(edit self, deck: Deck) {
  // A record plays for ten seconds, or for as few as three if another is waiting.
  spec is_wanted = any _, place in old @records.away { place == :turntable(deck, :waiting) }
  claim every record, errand in old @errands {
    if old @records.place_of(record) == :turntable(deck, :platter) {
      @records.place_of(record)
        == if @tick - errand.since >= (if is_wanted { 3 } else { 10 }) * ticks_per_second {
          Place.turntable(deck, :played)
        } else {
          Place.turntable(deck, :platter)
        }
    }
  }

  next = @first_in(:turntable(deck, :waiting))
  if @first_in(:turntable(deck, :platter)) is some(playing) {
    length = if next is none { longest_play } else { shortest_play }
    if @tick - @errands[playing].since >= length and @records.change(playing) {
      @errands[playing] = Errand { ..@errands[playing], since: @tick, is_played: true }
      @tally.played += 1
    }
  }

  if next is some(record) and @records.change(record) { @errands[record].since = @tick }
}

// Finds the next leg for each record that's lying somewhere with further to go.
fn Jukebox.book_legs(edit self) {
  var stranded = List<Record>()
  for record, edit errand in @errands {
    if errand.rail is not none { continue }
    place = @records.place_of(record)
    if place is :turntable(_, :waiting | :platter) { continue }
    if @routes.next_leg(record, place, errand.goal()) is some((rail, leg)) {
      @rails[rail].book(leg)
      errand.rail = rail
    } else {
      stranded.push(record)
    }
  }

  for record in stranded { @call_off(record) }
}

fn Jukebox.take_note_of(edit self, event: Event) {
  record = event.leg.record
  @errands[record].since = @tick
  match event.deed {
    :picked_up(decision) if decision.is_relayed => @tally.relayed += 1
    :picked_up(_) => @tally.carried += 1
    :left_for_neighbor => {}
    :finished_leg if event.leg.to.place == :slot => _ = @errands.swap_remove(record)
    :finished_leg => @errands[record].rail = none
  }
}
