// The whole machine. A request becomes an errand, on which a record is taken to a turntable,
// played, and brought back to its slot.
import shading { Vec2 }
import ./arm { Job }
import ./collection { Collection, Place }
import ./layouts { Layout }
import ./rail { Event, Rail }
import ./requests { Asker, Request, Requests }
import ./routes { Berth, Routes }
import ./stops
import ./stroke
import ./track { Track }
import ./wall { Deck, Record }

pub const ticks_per_second = 60

// A record is cut short if another is waiting for its turntable.
const shortest_play = 3 * ticks_per_second
const longest_play = 10 * ticks_per_second

// A new rail comes with an arm for about this many notches.
const notches_per_arm = 1500

// `since` is the tick when the record last changed places, and `rail` is the one that's moving it.
pub data Errand { deck: Deck, asker: Asker, since: Int, is_played: Bool = false, rail: Int? = none }

pub fn Errand.goal(self) -> Place {
  if @is_played { :slot } else { :turntable(@deck, :waiting) }
}

pub data Tally { played: Int = 0, relayed: Int = 0, carried: Int = 0 }

// `events` has what the arms did in the latest tick.
pub type Jukebox {
  pub readonly rails: List<Rail> = [],
  pub readonly routes: Routes = Routes([]),
  pub readonly records: Collection = Collection(),
  pub readonly requests: Requests = Requests(),
  pub readonly errands: Map<Record, Errand> = Map(),
  pub readonly events: List<Event> = [],
  pub readonly tally: Tally = Tally {},
  pub readonly tick: Int = 0,
  arms_made: Int = 0,
}

pub fn Jukebox.new(layout: Layout) -> Jukebox {
  var jukebox = Jukebox {}
  for line in layout.strokes() { jukebox.add_rails(line) }
  jukebox.routes = Routes(jukebox.tracks())
  jukebox
}

pub fn Jukebox.tracks(self) -> List<Track> { @rails.map(rail => rail.track) }

pub fn Jukebox.ledges(self) -> List<Place> {
  @rails.flat_map(rail => rail.ledges.map(ledge => ledge.place))
    + @routes.junctions.map(junction => junction.ledge)
}

pub fn Jukebox.point_of(self, record: Record) -> Vec2 {
  place = @records.place_of(record)
  :hand(id) = place else return stops.resting_point(record, place)
  for rail in @rails {
    if rail.arms.find_where(arm => arm.id == id) is some(index) { return rail.hand_point(index) }
  }

  panic("a record is only in a hand that exists")
}

pub fn Jukebox.job_for(self, record: Record) -> Job? {
  @jobs().first_where(job => job.leg.record == record)
}

pub fn Jukebox.jobs(self) -> List<Job> {
  @rails.flat_map(rail => rail.arms.filter_map(arm => arm.job))
}

// The record that has been longest in this place.
pub fn Jukebox.first_in(self, place: Place) -> Record? {
  claim (result is none) == every _, other in @records.away { other != place }
  claim if result is some(record) { @records.away.get(record) == place }

  var first: Record? = none
  for record, other in @records.away {
    if other != place { continue }
    if first is some(rival) and @errands[rival].since <= @errands[record].since { continue }
    first = record
  }

  first
}

// ## What the viewer can do

pub fn Jukebox.request(edit self, record: Record, deck: Deck, asker: Asker) {
  if @errands.has(record) { return }
  is_in_reach = requests.is_in_reach(@routes, record, deck)
  @requests.add(record, Request { deck, asker, since: @tick, is_in_reach })
}

fn Jukebox.add_rails(edit self, line: [Vec2]) {
  for laid in stroke.tracks_along(line, @tracks()) {
    var rail = Rail(laid)
    crew = laid.length().ceil_div(notches_per_arm)
    for k in 0..crew {
      @arms_made += 1
      _ = rail.add_arm(@arms_made, laid.length() * (2 * k + 1) / (2 * crew))
    }

    @rails.push(rail)
  }
}

// Returns false if no part of the line had room for a rail.
pub fn Jukebox.lay_rails(edit self, line: [Vec2]) -> Bool {
  (count, holders) = (@rails.size, @holders())
  @add_rails(line)
  if @rails.size == count { return false }
  @replan(holders)
  true
}

// Returns false if the rail is full.
pub fn Jukebox.add_arm(edit self, berth: Berth) -> Bool {
  if not @rails[berth.rail].add_arm(@arms_made + 1, berth.notch) { return false }
  @arms_made += 1
  @rails[berth.rail].abandon_plans([])
  for record, edit errand in @errands {
    if errand.rail == berth.rail and @records.place_of(record) is not :hand(_) {
      errand.rail = none
    }
  }

  true
}

// A rail goes with its last arm.
pub fn Jukebox.remove_arm(edit self, rail: Int, index: Int) {
  if @rails[rail].arms.size == 1 { return @remove_rail(rail) }
  holders = @holders()
  @rails[rail].remove_arm(index)
  @replan(holders)
}

pub fn Jukebox.remove_rail(edit self, rail: Int) {
  holders = @holders()
  @rails.remove(rail)
  @replan(holders)
}

// All the hands and ledges.
fn Jukebox.holders(self) -> List<Place> {
  @ledges() + @rails.flat_map(rail => rail.arms.map(arm => Place.hand(arm.id)))
}

// Has every errand find its way afresh, now that the rails have changed.
fn Jukebox.replan(edit self, holders_before: [Place]) {
  @routes = Routes(@tracks())
  @requests.review_reach(@routes)
  holders = @holders()
  gone = holders_before.filter(place => not holders.has(place))
  for record, place in copy @records.away {
    if gone.has(place) { @call_off(record) }
  }

  for _, edit errand in @errands { errand.rail = none }
  for index, edit rail in @rails {
    rail.abandon_plans(gone)
    for job in rail.arms.filter_map(arm => arm.job) { @errands[job.leg.record].rail = index }
  }
}

// A record that has lost its holder or its way goes straight back to its slot. If it hasn't been
// played, its request stands.
fn Jukebox.call_off(edit self, record: Record) {
  spec errand_was = (old @errands).get(record)
  claim @records.place_of(record) == :slot and not @errands.has(record)
  claim if errand_was is some(was) {
    if was.is_played {
      identical(@requests, old @requests)
    } else if was.asker == :viewer {
      @requests.waiting.get(record) is some(again)
        and again.deck == was.deck
        and again.asker == :viewer
    } else {
      true
    }
  }

  errand = @errands.swap_remove(record) else panic("a record is only out on an errand")
  @records.reshelve(record)
  if not errand.is_played { @request(record, errand.deck, errand.asker) }
}

// ## Running

pub fn Jukebox.step(edit self) {
  @tick += 1

  // The turntables take turns, which shares the arms fairly and spreads the work over the ticks.
  deck = Deck.all[@tick % Deck.all.size]
  @start_errand(deck)
  @change_records(deck)
  @book_legs()

  @events.clear()
  for edit rail in @rails { rail.step(edit @records, edit @events) }
  for event in copy @events { @take_note_of(event) }
}

// Too many discs at once would jam the rails. Some room is kept for the viewer's requests, so that
// the arms answer a brush at once.
table most_errands_per_deck(asker: Asker) -> Int {
  :viewer => 14
  :crowd  => 7
}

fn Jukebox.start_errand(edit self, deck: Deck) {
  count = @errands.count((_, errand) => errand.deck == deck)
  for asker in Asker.all {
    if count >= most_errands_per_deck(asker) { return }
    oldest = @requests.take_oldest(
      request => request.deck == deck and request.asker == asker and request.is_in_reach
    )
    (record, _) = oldest else continue
    @errands[record] = Errand { deck, asker, since: @tick }
    return
  }
}

fn Jukebox.change_records(edit self, deck: Deck) {
  // A record plays for ten seconds, or for as few as three if another is waiting.
  spec is_wanted = any _, place in old @records.away { place == :turntable(deck, :waiting) }
  claim every record, errand in old @errands {
    if old @records.place_of(record) == :turntable(deck, :platter) {
      @records.place_of(record)
        == if @tick - errand.since >= (if is_wanted { 3 } else { 10 }) * ticks_per_second {
          Place.turntable(deck, :played)
        } else {
          Place.turntable(deck, :platter)
        }
    }
  }

  next = @first_in(:turntable(deck, :waiting))
  if @first_in(:turntable(deck, :platter)) is some(playing) {
    length = if next is none { longest_play } else { shortest_play }
    if @tick - @errands[playing].since >= length and @records.change(playing) {
      @errands[playing] = Errand { ..@errands[playing], since: @tick, is_played: true }
      @tally.played += 1
    }
  }

  if next is some(record) and @records.change(record) { @errands[record].since = @tick }
}

// Finds the next leg for each record that's lying somewhere with further to go.
fn Jukebox.book_legs(edit self) {
  var stranded = List<Record>()
  for record, edit errand in @errands {
    if errand.rail is not none { continue }
    place = @records.place_of(record)
    if place is :turntable(_, :waiting | :platter) { continue }
    if @routes.next_leg(record, place, errand.goal()) is some((rail, leg)) {
      @rails[rail].book(leg)
      errand.rail = rail
    } else {
      stranded.push(record)
    }
  }

  for record in stranded { @call_off(record) }
}

fn Jukebox.take_note_of(edit self, event: Event) {
  record = event.leg.record
  @errands[record].since = @tick
  match event.deed {
    :picked_up(decision) if decision.is_relayed => @tally.relayed += 1
    :picked_up(_) => @tally.carried += 1
    :left_for_neighbor => {}
    :finished_leg if event.leg.to.place == :slot => _ = @errands.swap_remove(record)
    :finished_leg => @errands[record].rail = none
  }
}
