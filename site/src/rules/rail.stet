// A rail and its arms, which move discs along it one leg at a time.
import shading { Vec2 }
import ./arm { Arm, Carry, Job }
import ./collection { Collection, Place }
import ./demand { Demand }
import ./impossible { impossible }
import ./lineup { Carriage, Lineup, gap }
import ./scheduler { Decision, Forecast, Situation }
import ./stops { Leg, Stop }
import ./track { Track }
import ./traffic { Wish }
import ./wall { Record }

const ledge_spacing = 600
const ledge_offset = 27
const patience_ticks = 480

pub type Deed = picked_up(Decision) | left_for_neighbor | finished_leg

// Something that an arm did, with its hand `at` this point.
pub data Event { deed: Deed, arm: Int, leg: Leg, at: Vec2 }

data Booking { leg: Leg, waited: Int = 0 }

// `pending` has the legs that no arm has yet.
pub type Rail {
  pub readonly track: Track,
  pub readonly ledges: List<Stop>,
  pub readonly lineup: Lineup,
  pub readonly arms: List<Arm> = [],
  pending: List<Booking> = [],
  demand: Demand,
  tickets: Int = 0,
}
  // Each arm rides on its own carriage, so the arms keep the lineup's order and distance.
  claim @lineup.length == @track.length() and @arms.size == @lineup.carriages.size
  claim every index, arm in @arms { arm.id == @lineup.carriages[index].arm }

  // There's room, and there are ledges enough, for a disc to get from any notch to any other.
  claim @arms.size * demand.elbow_room <= @lineup.length
  claim scheduler.has_ledge_every(
    ledge_spacing + 1,
    @ledges.map(ledge => ledge.notch),
    @lineup.length,
  )
  claim every ledge in @ledges {
    ledge.place is :ledge(_, _) and 0 <= ledge.notch <= @lineup.length
  }
  claim every booking in @pending { booking.leg.fits(@lineup.length) }
  claim every arm in @arms { arm.has_legs_within(@lineup.length) }

  // No two arms are ever sent for one record, or think that they hold it.
  claim every record: Record { @legs_for(record) <= 1 }
  claim every later, arm in @arms {
    every earlier in 0..later {
      arm.id != @arms[earlier].id and (arm.held() is none or arm.held() != @arms[earlier].held())
    }
  }

  // An arm that has a disc is bound for where the scheduler decided.
  claim every arm in @arms {
    if arm.job is some(job) and job.carry is some(carry) {
      if carry.decision.is_relayed {
        carry.decision.relay is some(relay)
          and @ledges.get(relay.ledge) == carry.drop
          and carry.drop != job.leg.to
      } else {
        carry.drop == job.leg.to
      }
    }
  }

pub fn Rail.new(track: Track) -> Rail {
  claim result.arms.is_empty() and identical(result.track, track)

  length = track.length()
  Rail { track, ledges: ledges_beside(track), lineup: Lineup(length), demand: Demand(length) }
}

// Ledges take turns on the two sides of a track, wherever there's room on both.
fn ledges_beside(track: Track) -> List<Stop> {
  claim scheduler.has_ledge_every(
    ledge_spacing + 1,
    result.map(ledge => ledge.notch),
    track.length(),
  )
  claim every ledge in result {
    ledge.place is :ledge(_, _) and 0 <= ledge.notch <= track.length()
  }

  count = track.length().ceil_div(ledge_spacing)
  List.filled_by(count, k => {
    notch = track.length() * (2 * k + 1) / (2 * count)
    side: F32 = if k % 2 == 0 { ledge_offset } else { -ledge_offset }
    (base, offset) = (track.point_at(notch), track.heading_at(notch).perpendicular() * side)
    point = if wall.is_open_at(base + offset, 12) { base + offset } else { base - offset }
    Stop { place: stops.ledge_at(point), notch }
  })
}

pub fn Rail.has_arm(self, id: Int) -> Bool { @arms.any(arm => arm.id == id) }

pub fn Rail.carriage_point(self, index: Int) -> Vec2 { @track.point_at(@lineup.notch_of(index)) }

pub fn Rail.hand_point(self, index: Int) -> Vec2 { @carriage_point(index) + @arms[index].hand }

// The middle of an arm's territory, where it waits when it's idle.
pub fn Rail.home_of(self, index: Int) -> Int { @demand.home(index, @arms.size) }

// ## Changing the crew

// This leaves enough slack for every two neighbors to have a ledge that both can get to.
pub fn Rail.capacity(self) -> Int { @lineup.length / demand.elbow_room }

// Adds an arm in the free spot that's nearest to `notch`, unless the rail is full. Like removing
// one, that changes where the others can stand, so call `abandon_plans` afterward.
pub fn Rail.add_arm(edit self, id: Int, notch: Int) -> Bool {
  proved require not @has_arm(id)

  spec crew = old @crew()
  claim identical(@track, old @track) and identical(@ledges, old @ledges)
  claim every arm in @arms {
    identical(arm, Arm { id }) or any other in old @arms { identical(arm, other) }
  }

  claim every arm in old @arms { @has_arm(arm.id) }
  claim if result {
    any at in 0..=crew.size { @crew() == crew[..at] + [id] + crew[at..] }
  } else {
    identical(self, old self)
  }

  if @arms.size >= @capacity() { return false }
  beside_others = @lineup.carriages.flat_map(other => [other.notch - gap, other.notch + gap])
  spots = (beside_others + [notch]).filter(spot => @lineup.has_room_at(spot))
  nearest = spots.min_by(spot => (spot - notch).abs()) else return false
  index = @lineup.add(Carriage { arm: id, notch: nearest }) else impossible("that spot has room")
  @arms.insert(index, Arm { id })
  prove @crew() == crew[..index] + [id] + crew[index..]
  true
}

// Puts back the arm that was at `index` when this rail `was` so, but with no work, unless the rail
// is full. The others make way for it, so call `abandon_plans` afterward.
pub fn Rail.put_back_arm(edit self, was: Rail, index: Int) -> Bool {
  require 0 <= index < was.arms.size
  proved require not @has_arm(was.arms[index].id)

  claim result == (old @arms.size < old @capacity())
  claim identical(@track, old @track)
  claim every other in @arms {
    identical(other, was.arms[index].without_work())
      or any kept in old @arms { identical(other, kept) }
  }

  claim if result { @has_arm(was.arms[index].id) } else { identical(self, old self) }
  claim @has_regained(old self, was)

  // It stands where it stood, unless the arms on one side of it wouldn't fit.
  spec stood = was.lineup.carriages[index]
  claim every at, carriage in @lineup.carriages {
    if carriage.arm == stood.arm and @can_stand(at, stood.notch) { carriage == stood }
  }

  if @arms.size >= @capacity() { return false }

  // Only arms that have been added since can stand between its old neighbors.
  (behind, ahead) = (was.arms[..index], was.arms[index + 1..])
  first = (@arms.find_last_where(arm => behind.any(other => other.id == arm.id)) else -1) + 1
  last = @arms.find_where(arm => ahead.any(other => other.id == arm.id)) else @arms.size
  at = @lineup.push_in(was.lineup.carriages[index], first, last)
  @arms.insert(at, was.arms[index].without_work())
  true
}

pub fn Rail.remove_arm(edit self, index: Int) {
  claim @crew() == (old @crew()).without(index)
  claim identical(@arms, (old @arms).without(index))

  @lineup.remove(index)
  @arms.remove(index)
}

// The same rail, with its arms standing as they are, but with empty hands and nothing to do.
pub fn Rail.without_work(self) -> Rail {
  claim result.is_still(self) and identical(result.lineup, @lineup)
  claim every arm in result.arms { arm.job is none }

  Rail { ..self, arms: @arms.map(arm => arm.without_work()), pending: [] }
}

// Forgets every leg but those whose discs are in hand. For those the scheduler decides afresh, and
// one that was bound for a ledge that's no longer among `all_ledges` is taken to the nearest.
pub fn Rail.abandon_plans(edit self, all_ledges: [Place]) {
  spec before = old self
  claim @has_hands_of(before)
  claim @only_carries()
  claim every place: Place {
    if @is_bound_for(place) and place is :ledge(_, _) { all_ledges.has(place) or @has_ledge(place) }
  }

  @pending.clear()
  in_hand = @arms.map(arm => if arm.held() is none { none } else { arm.job?.leg })
  for edit arm in @arms { (arm.job, arm.promised) = (none, []) }

  for index, held in in_hand {
    invariant every k, arm in @arms {
      arm.id == before.arms[k].id
        and if k < index and before.arms[k].held() is not none {
          arm.held() == before.arms[k].held()
        } else {
          arm.job is none
        }
    }

    invariant every record: Record {
      if @legs_for(record) > 0 { @holds(record) }
    }

    leg = held else continue
    _ = @carry(index, @leg_among(all_ledges, index, leg))
  }
}

// Has an arm that has just been put back go on with the disc that it was carrying.
pub fn Rail.hand_back(edit self, index: Int, leg: Leg, all_ledges: [Place]) {
  require 0 <= index < @arms.size and @arms[index].job is none and leg.fits(@lineup.length)
  proved require not @is_moving(leg.record)

  spec before = old self
  claim @is_still(before) and @arms[index].held() == leg.record
  claim every k, arm in @arms { k == index or identical(arm.job, before.arms[k].job) }
  claim every record: Record {
    if @is_moving(record) { record == leg.record or before.is_moving(record) }
  }

  claim every place: Place {
    if @is_bound_for(place) and place is :ledge(_, _) {
      before.is_bound_for(place) or all_ledges.has(place) or @has_ledge(place)
    }
  }

  _ = @carry(index, @leg_among(all_ledges, index, leg))
}

fn Rail.leg_among(self, all_ledges: [Place], index: Int, leg: Leg) -> Leg {
  is_gone = leg.to.place is :ledge(_, _) and not all_ledges.has(leg.to.place)
  Leg { ..leg, to: if is_gone { @ledge_nearest(@lineup.notch_of(index)) } else { leg.to } }
}

fn Rail.ledge_nearest(self, notch: Int) -> Stop {
  @ledges.min_by(ledge => (ledge.notch - notch).abs()) else impossible("every rail has a ledge")
}

// ## Working

// Handovers don't count as demand. Arms that were bunched would make more of them, and bunch more.
pub fn Rail.book(edit self, leg: Leg) {
  proved require leg.fits(@lineup.length) and not @is_moving(leg.record)
  claim @is_still(old self) and identical(@arms, old @arms)
  claim every place: Place {
    @is_bound_for(place) == (old @is_bound_for(place) or place == leg.to.place)
  }

  claim every record: Record {
    @is_moving(record) == (old @is_moving(record) or record == leg.record)
  }

  @pending.push(Booking { leg })
  for third in 0..=3 {
    @demand.note(leg.from.notch + (leg.to.notch - leg.from.notch) * third / 3)
  }
}

pub fn Rail.step(edit self, edit records: Collection, edit events: List<Event>) {
  proved require @agrees_with(records)
  claim @agrees_with(records) and @has_kept_to_its_own(records, old self, old records)
  claim events.size >= (old events).size and identical(events[..(old events).size], old events)
  claim every k in (old events).size..events.size { @bears_out(events[k], records, old self) }

  // No arm passes another.
  claim @crew() == old @crew()

  @hand_out_legs(records)
  @keep_promises(records)
  @move_carriages()
  for index in 0..@arms.size {
    invariant @agrees_with(records) and @has_kept_to_its_own(records, old self, old records)
    invariant events.size >= (old events).size
      and identical(events[..(old events).size], old events)
    invariant every k in (old events).size..events.size { @bears_out(events[k], records, old self) }

    if @move_hand(index) { events.push(@grip_or_let_go(index, edit records)) }
  }
}

// A free arm starts on a promised leg whose disc is there to be picked up.
fn Rail.keep_promises(edit self, records: Collection) {
  proved require @agrees_with(records)
  claim @agrees_with(records)
  claim @has_work_of(old self)

  // An arm keeps the job that it has begun. A free one starts on mine, if one is ready for it.
  claim every k, arm in old @arms {
    if arm.job is not none {
      identical(@arms[k].job, arm.job)
    } else if any leg in arm.promised { leg.is_mine and leg.is_ready(records) } {
      @arms[k].job is some(job) and job.leg.is_mine
    }
  }

  for index in 0..@arms.size {
    if @arms[index].job is not none { continue }
    leg = @arms[index].promised.remove(@arms[index].ready_promise(records) else continue)
    @tickets += 1
    @arms[index].job = Job { leg, ticket: @tickets }
  }
}

// A leg waits for the arm that could fetch its disc soonest, even if others are idle. But relays
// can keep that arm busy for good, so a leg that has waited long enough gets in line with them.
fn Rail.hand_out_legs(edit self, records: Collection) {
  claim @has_work_of(old self)
  claim every k, arm in @arms { arm.job?.leg == (old @arms)[k].job?.leg }

  for done, booking in replace(edit @pending, []) {
    invariant every record: Record {
      @legs_for(record) + (old @pending)[done..].count(other => other.leg.record == record)
        == old @legs_for(record)
    }

    is_overdue = booking.waited >= patience_ticks
    if (is_overdue or @arms.any(arm => arm.is_free_for(booking.leg, records)))
        and @situation(0, booking.leg.from.notch, booking.leg.is_mine).soonest_to_fetch()
          is some(index)
        and (is_overdue or @arms[index].is_free_for(booking.leg, records)) {
      @arms[index].promised.push(booking.leg)
    } else {
      @pending.push(Booking { ..booking, waited: booking.waited + 1 })
    }
  }
}

fn Rail.situation(self, carrier: Int, to: Int, is_mine: Bool) -> Situation {
  Situation {
    length: @lineup.length,
    arms: List.filled_by(
      @arms.size,
      index => @arms[index].forecast(@lineup.notch_of(index), is_for_mine: is_mine),
    ),
    homes: List.filled_by(@arms.size, index => @home_of(index)),
    ledges: @ledges.map(ledge => ledge.notch),
    carrier,
    to,
  }
}

fn Rail.wish_of(self, index: Int) -> Wish {
  if @arms[index].job is some(job) {
    notch = job.stop().notch
    if job.reach is not none { return Wish { notch, rank: :reaching } }
    return Wish { notch, rank: if job.leg.is_mine { :mine } else { :ordinary }, ticket: job.ticket }
  }

  if @arms[index].next_promise() is some(leg) {
    return Wish { notch: leg.from.notch, rank: :waiting }
  }

  Wish { notch: @home_of(index), rank: :idle }
}

fn Rail.move_carriages(edit self) {
  claim @has_work_of(old self)
  claim every k, arm in @arms { arm.job?.leg == (old @arms)[k].job?.leg }

  wishes = List.filled_by(@arms.size, index => @wish_of(index))
  for index, target in traffic.targets(@lineup, wishes) {
    edit arm = @arms[index]
    notch = @lineup.notch_of(index)
    arm.is_backing = (target - notch) * (target - wishes[index].notch) > 0
    @lineup.slide(
      index,
      notch + traffic.next_velocity(arm.velocity, target - notch, arm.is_backing),
    )
    arm.velocity = @lineup.notch_of(index) - notch
  }
}

// Returns true when the hand has just got to its stop.
fn Rail.move_hand(edit self, index: Int) -> Bool {
  claim @has_work_of(old self)
  claim every k, arm in @arms { arm.job?.leg == (old @arms)[k].job?.leg }
  claim if result {
    @arms[index].job is some(job) and job.stop().notch == @lineup.notch_of(index)
  }

  (notch, carriage) = (@lineup.notch_of(index), @carriage_point(index))
  edit arm = @arms[index]
  if arm.job is some(job) and job.stop().notch == notch and not arm.is_backing {
    return arm.reach_out(carriage)
  }

  arm.tuck_in(carriage, @track.heading_at(notch))
  false
}

fn Rail.grip_or_let_go(edit self, index: Int, edit records: Collection) -> Event {
  proved require 0 <= index < @arms.size and @arms[index].job is not none and @agrees_with(records)
  claim @agrees_with(records) and @has_kept_to_its_own(records, old self, old records)
  claim @bears_out(result, records, old self)

  // A disc is put down just where the scheduler had it sent.
  claim if (old @arms)[index].job is some(job) and job.carry is some(carry) {
    records.place_of(job.leg.record) == carry.drop.place
  }

  job = @arms[index].job.take() else impossible("an arm only reaches for a job")
  (arm, leg, stop) = (@arms[index].id, job.leg, job.stop())
  if job.carry is none {
    if not records.pick_up(leg.record, stop.place, arm) { impossible("the disc isn't there") }
    return Event { deed: :picked_up(@carry(index, leg)), arm, leg, at: job.point() }
  }

  if not records.put_down(leg.record, arm, stop.place) { impossible("the disc isn't in this hand") }
  Event {
    deed: if stop == leg.to { :finished_leg } else { :left_for_neighbor },
    arm,
    leg,
    at: job.point(),
  }
}

// What the scheduler makes of it, if this arm has just picked up a disc that's wanted at `to`.
fn Rail.consult_scheduler(self, index: Int, to: Int, is_mine: Bool) -> Decision {
  proved require 0 <= index < @arms.size and 0 <= to <= @lineup.length

  var situation = @situation(index, to, is_mine)
  situation.arms[index] = Forecast { notch: @lineup.notch_of(index) }
  proof lineup.leaves_room_for_others(@lineup, index)
  prove situation.has_slack()
  situation.decide()
}

// Sets off with a disc in the way that the scheduler chooses. The arm has no job till then.
fn Rail.carry(edit self, index: Int, leg: Leg) -> Decision {
  proved require 0 <= index < @arms.size and @arms[index].job is none
  proved require leg.fits(@lineup.length) and not @is_moving(leg.record)

  spec before = old self
  spec next = index + (if leg.to.notch < before.lineup.notch_of(index) { -1 } else { 1 })
  claim result == before.consult_scheduler(index, leg.to.notch, leg.is_mine)
  claim @arms[index].job is some(job) and job.leg == leg and job.carry?.decision == result

  // The arm is never sent where the others leave it no room to stand.
  claim @arms[index].job is some(job) and @can_stand(index, job.stop().notch)

  // A disc is never left on a ledge for nobody. The next arm is told to take it on from there.
  claim if result.is_relayed {
    @arms[index].job is some(job)
      and 0 <= next < @arms.size
      and @can_stand(next, job.stop().notch)
      and @arms[next].promised == before.arms[next].promised + [Leg { ..leg, from: job.stop() }]
  }

  claim every k, arm in @arms {
    (result.is_relayed and k == next) or arm.promised == before.arms[k].promised
  }

  claim @is_still(before)
  claim every k, arm in @arms { k == index or identical(arm.job, before.arms[k].job) }
  claim every place: Place {
    if @is_bound_for(place) { before.is_bound_for(place) or place == leg.to.place }
  }

  claim every record: Record {
    @legs_for(record) == before.legs_for(record) + Int(record == leg.record)
  }

  decision = @consult_scheduler(index, leg.to.notch, leg.is_mine)
  var drop = leg.to
  if decision.is_relayed and decision.relay is some(relay) {
    drop = @ledges[relay.ledge]
    @arms[relay.next_arm].promised.push(Leg { ..leg, from: drop })
  } else if decision.direct_ticks is none {
    impossible("a rail's capacity leaves a way for every disc")
  }

  @tickets += 1
  @arms[index].job = Job { leg, ticket: @tickets, carry: Carry { decision, drop } }
  decision
}

// ## Words for claims

pub spec fn Rail.crew(self) -> [Int] { @arms.map(arm => arm.id) }

// Any two arms that are on both rails are in the same order on each.
pub spec fn Rail.has_same_order_as(self, was: Rail) -> Bool {
  every later, arm in @arms {
    every earlier in 0..later {
      every k, same in was.arms {
        every j in 0..k {
          not (was.arms[j].id == arm.id and same.id == @arms[earlier].id)
        }
      }
    }
  }
}

// It has lost no arm since `earlier`, any that it has gained are from the rail that it `was`, and
// none has got past another.
pub spec fn Rail.has_regained(self, earlier: Rail, was: Rail) -> Bool {
  (every arm in @arms { earlier.has_arm(arm.id) or was.has_arm(arm.id) })
    and (every arm in earlier.arms { @has_arm(arm.id) })
    and @has_same_order_as(earlier)
    and if earlier.has_same_order_as(was) { @has_same_order_as(was) }
}

// The arms on each side of this one would still fit on the rail, if it stood at `notch`.
spec fn Rail.can_stand(self, index: Int, notch: Int) -> Bool {
  index * gap <= notch and notch + (@arms.size - 1 - index) * gap <= @lineup.length
}

pub spec fn Rail.legs_for(self, record: Record) -> Int {
  @pending.count(booking => booking.leg.record == record) + @arms.sum(arm => arm.legs_for(record))
}

pub spec fn Rail.has_ledge(self, place: Place) -> Bool {
  any ledge in @ledges { ledge.place == place }
}

// One of its legs ends there.
pub spec fn Rail.is_bound_for(self, place: Place) -> Bool {
  (any booking in @pending { booking.leg.to.place == place })
    or any arm in @arms { arm.is_bound_for(place) }
}

pub spec fn Rail.holds(self, record: Record) -> Bool {
  any arm in @arms { arm.held() == record }
}

pub spec fn Rail.is_moving(self, record: Record) -> Bool { @legs_for(record) > 0 or @holds(record) }

pub proof fn Rail.moves_its_jobs(self) {
  claim every arm in @arms {
    if arm.job is some(job) { @is_moving(job.leg.record) }
  }
}

pub spec fn Rail.agrees_with(self, records: Collection) -> Bool {
  every arm in @arms { arm.agrees_with(records) }
}

// It has no work but the discs that are in its hands.
pub spec fn Rail.only_carries(self) -> Bool {
  (every arm in @arms {
    if arm.job is some(job) { job.carry is not none }
  })
    and every record: Record {
      if @is_moving(record) { @holds(record) }
    }
}

// It's the same rail with the same arms, wherever they now stand.
pub spec fn Rail.is_still(self, before: Rail) -> Bool {
  identical(@track, before.track)
    and identical(@ledges, before.ledges)
    and @arms.size == before.arms.size
    and every index, arm in @arms { arm.id == before.arms[index].id }
}

// And they hold the same discs.
pub spec fn Rail.has_hands_of(self, before: Rail) -> Bool {
  @is_still(before) and every index, arm in @arms { arm.held() == before.arms[index].held() }
}

// And it has the same legs to run, though they may have been handed out or begun.
spec fn Rail.has_work_of(self, before: Rail) -> Bool {
  @has_hands_of(before)
    and (every record: Record { @legs_for(record) == before.legs_for(record) })
    and every place: Place {
      if @is_bound_for(place) { before.is_bound_for(place) }
    }
}

// What a stretch of work may do. The rail takes on nothing new, and moves no record but its own,
// and those only to one of its hands, one of its ledges or the end of a leg.
pub spec fn Rail.has_kept_to_its_own(
  self,
  records: Collection,
  before: Rail,
  records_before: Collection,
) -> Bool {
  @is_still(before)
    and (every record: Record {
      if @is_moving(record) { before.is_moving(record) }
    })
    and (every place: Place {
      if @is_bound_for(place) { before.is_bound_for(place) }
    })
    and every record: Record {
      if records.place_of(record) != records_before.place_of(record) {
        before.is_moving(record) and match records.place_of(record) {
          :hand(id) => @has_arm(id)
          else =>
            @has_ledge(records.place_of(record)) or before.is_bound_for(records.place_of(record))
        }
      }
    }
}

// The event is about a record that this rail was moving. If it says that a leg is finished, the
// disc is at the end, and the rail is done with it.
pub spec fn Rail.bears_out(self, event: Event, records: Collection, before: Rail) -> Bool {
  before.is_moving(event.leg.record)
    and if event.deed is :finished_leg {
      not @is_moving(event.leg.record) and records.place_of(event.leg.record) == event.leg.to.place
    }
}
