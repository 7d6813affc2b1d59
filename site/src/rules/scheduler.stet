// When an arm picks up a disc, the scheduler estimates two ways to get it along the rail, and takes
// the sooner. The arm can carry it all the way while its neighbors back off, or it can leave it on
// a ledge for the next arm, which then gets the same choice. Times are in ticks from now.
import ./lineup { gap }
import ./traffic

part proofs/scheduler

// About how long it takes to reach for a disc or to put one down.
pub const handling_ticks = 14

// What a trip loses to speeding up and slowing down.
const start_and_stop_ticks = 12

// How long an arm takes to get clear of a ledge, so that the next can stand there.
const step_aside_ticks = 20

// Where an arm would back away from, and how soon it could begin.
pub data Yielding { notch: Int, after: Int }

// Where an arm will be once it has done the work that comes before this disc, and how soon. If it
// `yields`, it gets out of the disc's way without finishing, though it can't take the disc till
// then.
pub data Forecast { notch: Int, free_in: Int = 0, yields: Yielding? = none }

// The arm at index `carrier` has a disc that's wanted at the notch `to`. `homes` has the middle of
// each arm's territory.
pub data Situation {
  length: Int,
  arms: List<Forecast>,
  homes: List<Int>,
  ledges: List<Int>,
  carrier: Int,
  to: Int,
}

// `ledge` is an index in the situation's ledges.
pub data Relay { ledge: Int, next_arm: Int, ticks: Int }

// An estimate is none if there's no such way.
pub data Decision { direct_ticks: Int?, relay: Relay?, is_relayed: Bool }

// There's a ledge in every stretch of the rail that's this many notches long.
pub spec fn has_ledge_every(stretch: Int, ledges: [Int], length: Int) -> Bool {
  ledges.size > 0
    and ledges[0] <= stretch
    and (every k in 1..ledges.size { ledges[k] - ledges[k - 1] <= stretch })
    and length - ledges[ledges.size - 1] <= stretch
}

// The disc starts and ends on the rail, and the arms leave enough slack for each two neighbors to
// have a ledge that both can get to.
pub spec fn Situation.has_slack(self) -> Bool {
  0 <= @carrier < @arms.size
    and @homes.size == @arms.size
    and @carrier * gap <= @arms[@carrier].notch <= @length - (@arms.size - 1 - @carrier) * gap
    and 0 <= @to <= @length
    and (@arms.size == 1 or has_ledge_every(@length - @arms.size * gap, @ledges, @length))
}

pub fn Situation.decide(self) -> Decision {
  require 0 <= @carrier < @arms.size and @homes.size == @arms.size

  spec next = @carrier + (if @to < @arms[@carrier].notch { -1 } else { 1 })

  // The sooner estimate wins, and a tie saves the handover.
  claim result.is_relayed == match (result.relay, result.direct_ticks) {
    (some(relay), some(direct)) => relay.ticks < direct
    (some(_), none) => true
    (none, _) => false
  }

  // Carrying is considered just when the other arms have room to get out of the way.
  claim (result.direct_ticks is not none) == @can_stand(@carrier, @to)

  // Relaying is considered whenever there's a next arm, and a ledge on the way for both to get to.
  claim if @has_slack() and 0 <= next < @arms.size and result.relay is none {
    every ledge in @ledges {
      not (@can_stand(@carrier, ledge)
        and @can_stand(next, ledge)
        and (@to - ledge) * (next - @carrier) > 0)
    }
  }

  // So there's always one way or the other.
  claim if @has_slack() { result.is_relayed or result.direct_ticks is not none }

  // A relay never strands a disc. It goes to the very next arm on the way, by a ledge that both can
  // get to, and that isn't past where the disc is wanted. That ledge may be behind the carrier.
  claim if result.relay is some(relay) {
    0 <= relay.ledge < @ledges.size
      and 0 <= relay.next_arm < @arms.size
      and relay.next_arm == next
      and @can_stand(@carrier, @ledges[relay.ledge])
      and @can_stand(relay.next_arm, @ledges[relay.ledge])
      and (if relay.next_arm > @carrier {
        @ledges[relay.ledge] < @to
      } else {
        @ledges[relay.ledge] > @to
      })
  }

  start = Holder { arm: @carrier, notch: @arms[@carrier].notch, since: 0 }
  proof someone_takes_it_on(self, @carrier)
  (direct_ticks, relay) = (@estimate_direct(start), @estimate_relay(start))
  is_relayed = if relay is some(way) {
    way.ticks < (direct_ticks else (way.ticks + 1))
  } else {
    false
  }

  Decision { direct_ticks, relay, is_relayed }
}

// The arm that could soonest have its hand on a disc at `to`, whoever the carrier is.
pub fn Situation.soonest_to_fetch(self) -> Int? {
  claim if result is some(arm) { 0 <= arm < @arms.size and @can_stand(arm, @to) }

  // No part of a rail is beyond all of its arms.
  claim if @has_slack() { result is not none }

  indexes = List.filled_by(@arms.size, arm => arm)
  prove if @has_slack() { @can_stand(indexes[min(@to / gap, @arms.size - 1)], @to) }
  indexes
    .filter(arm => @can_stand(arm, @to))
    .min_by(
      arm => @put_down_time(Holder { arm, notch: @arms[arm].notch, since: @arms[arm].free_in }, @to)
    )
}

pub fn travel_ticks(from: Int, to: Int) -> Int {
  if from == to { 0 } else { (to - from).abs() / traffic.top_speed + start_and_stop_ticks }
}

// A moment in an imagined delivery, at which this arm has just picked the disc up.
data Holder { arm: Int, notch: Int, since: Int }

fn Situation.direction(self) -> Int {
  if @to < @arms[@carrier].notch { -1 } else { 1 }
}

fn Situation.can_stand(self, arm: Int, notch: Int) -> Bool {
  traffic.can_stand(arm, @arms.size, @length, notch)
}

fn Situation.estimate_direct(self, holder: Holder) -> Int? {
  if @can_stand(holder.arm, @to) { @put_down_time(holder, @to) } else { none }
}

// When the holder could have put its disc down at `notch`. The arms that are in the way finish
// their own work first, unless they yield, and then back away. A line of them gets in its own way,
// so their retreats are added up.
fn Situation.put_down_time(self, holder: Holder, notch: Int) -> Int {
  var all_are_free = holder.since, retreats = 0
  for index, arm in @arms {
    other = arm.yields else Yielding { notch: arm.notch, after: arm.free_in }
    clear = notch + (index - holder.arm) * gap
    retreat = if index > holder.arm { clear - other.notch } else { other.notch - clear }
    if index != holder.arm and retreat > 0 {
      all_are_free = max(all_are_free, other.after)
      retreats += retreat
    }
  }

  way_is_clear = all_are_free + retreats / traffic.backing_speed
  max(holder.since + travel_ticks(holder.notch, notch), way_is_clear) + handling_ticks
}

// Follows the disc from hand to hand. Any arm in the chain may carry it the rest of the way, so the
// estimate is the soonest of those endings.
fn Situation.estimate_relay(self, start: Holder) -> Relay? {
  first_ledge = try @handover_ledge(start)
  var holder = @after_handover(start, first_ledge), endings = List<Int>()
  loop {
    invariant if @has_slack() and start.arm == @carrier {
      0 <= holder.arm < @arms.size and not @has_overshot(holder.arm)
    }

    if @estimate_direct(holder) is some(ticks) { endings.push(ticks) }
    proof someone_takes_it_on(self, holder.arm)
    ledge = @handover_ledge(holder) else break
    holder = @after_handover(holder, ledge)
  }

  Relay { ledge: first_ledge, next_arm: start.arm + @direction(), ticks: try endings.min() }
}

// Of the ledges that would do, the one that's nearest to the border of the two territories.
fn Situation.handover_ledge(self, holder: Holder) -> Int? {
  next = holder.arm + @direction()
  meeting = (@homes[holder.arm] + (try @homes.get(next))) / 2
  List
    .filled_by(@ledges.size, ledge => ledge)
    .filter(ledge => @can_hand_over_at(holder.arm, @ledges[ledge]))
    .min_by(ledge => (@ledges[ledge] - meeting).abs())
}

fn Situation.can_hand_over_at(self, arm: Int, notch: Int) -> Bool {
  is_on_the_way = if @direction() > 0 { notch < @to } else { notch > @to }
  is_on_the_way and @can_stand(arm, notch) and @can_stand(arm + @direction(), notch)
}

fn Situation.after_handover(self, holder: Holder, ledge: Int) -> Holder {
  (arm, notch) = (holder.arm + @direction(), @ledges[ledge])
  disc_is_ready = @put_down_time(holder, notch) + step_aside_ticks

  // An arm that has to give way on this very stretch only gets on with its own job afterward.
  next = @arms[arm]
  is_held_up = next.yields is not none and (next.notch - notch) * @direction() < gap
  resumes = if is_held_up { disc_is_ready } else { 0 }
  arm_is_ready = resumes + next.free_in + travel_ticks(next.notch, notch)
  Holder { arm, notch, since: max(disc_is_ready, arm_is_ready) + handling_ticks }
}
