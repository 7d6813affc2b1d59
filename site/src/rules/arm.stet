// One robot arm: the work that it has, and how its hand moves. Its rail moves its carriage.
import shading { Vec2, smoothstep }
import ./collection { Collection, Place }
import ./impossible { impossible }
import ./scheduler { Decision, Forecast, Yielding, handling_ticks, travel_ticks }
import ./stops { Leg, Stop }
import ./wall { Record }

// How far from its carriage an arm holds its hand while it travels.
const tucked_reach = 25

// A guess at how long a carry will take, before the scheduler has decided on it.
const usual_carry_ticks = 50

// `drop` is the end of the leg, or else the ledge where the disc is to be left.
pub data Carry { decision: Decision, drop: Stop }

// `from` is where the hand was when it began to reach.
pub data Reach { from: Vec2, ticks: Int, elapsed: Int = 0 }

// An arm goes to the start of a leg and reaches for the disc. Then it has a `carry`, and goes on to
// reach for that one's `drop`.
pub data Job { leg: Leg, ticket: Int, carry: Carry? = none, reach: Reach? = none }

pub fn Job.stop(self) -> Stop { @carry?.drop else @leg.from }

pub fn Job.point(self) -> Vec2 { stops.resting_point(@leg.record, @stop().place) }

// `hand` is measured from the carriage. `promised` has the legs that it's to do next, most of
// which its neighbors are relaying to it.
pub data Arm {
  id: Int,
  velocity: Int = 0,
  is_backing: Bool = false,
  hand: Vec2 = Vec2.zero(),
  job: Job? = none,
  promised: List<Leg> = [],
}

pub fn Arm.is_idle(self) -> Bool { @job is none and @promised.is_empty() }

pub fn Arm.without_work(self) -> Arm { Arm { id: @id, hand: @hand } }

pub fn Arm.held(self) -> Record? {
  if @job?.carry is none { none } else { @job?.leg.record }
}

// The promise that it expects to keep next.
pub fn Arm.next_promise(self) -> Leg? {
  @promised.first_where(leg => leg.is_mine) else @promised.first()
}

// The index of the promise to start on: the first of mine whose disc is there to be picked up, or
// else the first of the others.
pub fn Arm.ready_promise(self, records: Collection) -> Int? {
  claim (result is none) == every leg in @promised { not leg.is_ready(records) }
  claim if result is some(index) {
    0 <= index < @promised.size
      and @promised[index].is_ready(records)
      and every k, leg in @promised {
        if leg.is_ready(records) {
          if leg.is_mine == @promised[index].is_mine {
            index <= k
          } else {
            @promised[index].is_mine
          }
        }
      }
  }

  @promised.find_where(leg => leg.is_mine and leg.is_ready(records))
    else @promised.find_where(leg => leg.is_ready(records))
}

// An ordinary leg waits for an arm that has nothing else to do. Mine only waits for the job in
// hand, and for others of mine that are ready.
pub fn Arm.is_free_for(self, leg: Leg, records: Collection) -> Bool {
  if not leg.is_mine { return @is_idle() }
  @job is none and not @promised.any(other => other.is_mine and other.is_ready(records))
}

// Counts the work that comes before another disc. If that's mine, it doesn't wait for ordinary
// promises, and an arm with only ordinary work gives way to it as soon as the hand isn't reaching.
// One with others of mine to come may have begun on those by then, so it's counted as an equal.
pub fn Arm.forecast(self, notch: Int, is_for_mine: Bool = false) -> Forecast {
  var forecast = Forecast { notch }
  if @job is some(job) {
    forecast = after_visit(forecast, job.stop(), job.carry is none)
  }

  for leg in @promised {
    if leg.is_mine { forecast = after_visit(forecast, leg.from, true) }
  }

  for leg in @promised {
    if not leg.is_mine and not is_for_mine { forecast = after_visit(forecast, leg.from, true) }
  }

  has_mine = @job?.leg.is_mine == true or @promised.any(leg => leg.is_mine)
  if is_for_mine and not has_mine and @job is some(job) {
    forecast.yields = Yielding {
      notch,
      after: job.reach.map(reach => reach.ticks - reach.elapsed) else 0,
    }
  }

  forecast
}

fn after_visit(before: Forecast, stop: Stop, is_pick_up: Bool) -> Forecast {
  work = handling_ticks + (if is_pick_up { usual_carry_ticks } else { 0 })
  Forecast {
    notch: stop.notch,
    free_in: before.free_in + travel_ticks(before.notch, stop.notch) + work,
  }
}

// Stretches the hand one tick's way toward the job's stop, and returns true once it's there.
pub fn Arm.reach_out(edit self, carriage: Vec2) -> Bool {
  proved require @job is not none

  edit job = @job else impossible("an arm only reaches for a job")
  goal = job.point() - carriage
  var reach = job.reach
    else Reach { from: @hand, ticks: 10 + ((goal - @hand).length() / 7).to_int_clamped(0, 30) }
  reach.elapsed += 1
  job.reach = reach
  @hand = reach.from.mix(goal, smoothstep(0, F32(reach.ticks), F32(reach.elapsed)))
  reach.elapsed >= reach.ticks
}

// Draws the hand in, to the side of the rail where it will next be needed.
pub fn Arm.tuck_in(edit self, carriage: Vec2, heading: Vec2) {
  next_point = @job.map(job => job.point())
    else @next_promise().map(leg => stops.resting_point(leg.record, leg.from.place))
  leaning = if next_point is some(point) { point - carriage } else { @hand }
  side: F32 = if leaning.dot(heading.perpendicular()) < 0 { -1 } else { 1 }
  @hand = @hand.mix(heading.perpendicular() * (side * tucked_reach), 0.14)
}

// ## Words for claims

pub spec fn Arm.has_legs_within(self, length: Int) -> Bool {
  (if @job is some(job) { job.leg.fits(length) }) and every leg in @promised { leg.fits(length) }
}

pub spec fn Arm.is_bound_for(self, place: Place) -> Bool {
  @job?.leg.to.place == place or any leg in @promised { leg.to.place == place }
}

// How many of its legs are for this record. One that it's relaying counts as the next arm's.
pub spec fn Arm.legs_for(self, record: Record) -> Int {
  is_its_job =
    @job is some(job) and job.leg.record == record and job.carry?.decision.is_relayed != true
  Int(is_its_job) + @promised.count(leg => leg.record == record)
}

// Its hand has just what it thinks it has, and a disc that it has set out for is there.
pub spec fn Arm.agrees_with(self, records: Collection) -> Bool {
  (every record: Record {
    (records.place_of(record) == :hand(@id)) == (@held() == record)
  })
    and if @job is some(job) and job.carry is none {
      records.place_of(job.leg.record) == job.leg.from.place
    }
}
