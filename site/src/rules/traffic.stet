// Right of way on one rail. Every arm wants to be somewhere, and they can't pass, so some make room
// for others. The first in line always gets its way, which rules out a standoff.
import ./lineup { Lineup, after_pushing, gap }

// Speeds are in notches for each tick. An arm that's made to back away does so at a crawl.
pub const top_speed = 44
pub const backing_speed = 16
pub const acceleration = 3

// What an arm is doing, from the first in line to the last. One that's reaching can't be moved, and
// one that has no job gives way to all that do, though least if it's waiting for a disc.
pub type Rank = reaching | mine | ordinary | waiting | idle

pub data Wish { notch: Int, rank: Rank = :ordinary, ticket: Int = 0 }

spec fn Wish.goes_before(self, other: Wish) -> Bool {
  Int(@rank) < Int(other.rank) or (@rank == other.rank and @ticket < other.ticket)
}

// An arm can't get to the very end of its rail if others have to fit in beyond it.
pub fn can_stand(index: Int, count: Int, length: Int, notch: Int) -> Bool {
  index * gap <= notch <= length - (count - 1 - index) * gap
}

spec fn are_apart(notches: [Int]) -> Bool {
  every k in 1..notches.size { notches[k - 1] + gap <= notches[k] }
}

// Says where each arm should head for now.
pub fn targets(lineup: Lineup, wishes: [Wish]) -> List<Int> {
  require wishes.size == lineup.carriages.size
  claim result.size == wishes.size and are_apart(result)
  claim every first in 0..wishes.size {
    if every k in 0..wishes.size { k == first or wishes[first].goes_before(wishes[k]) } {
      result[first] == wishes[first].notch
    }
  }

  var notches = lineup.carriages.map(carriage => carriage.notch)
  turns = List
    .filled_by(wishes.size, index => index)
    .sorted_by(index => (-Int(wishes[index].rank), -wishes[index].ticket))
  for done, index in turns {
    invariant notches.size == wishes.size and are_apart(notches)
    invariant if done > 0 { notches[turns[done - 1]] == wishes[turns[done - 1]].notch }

    notches = after_pushing(notches, index, wishes[index].notch)
  }

  notches
}

// The next tick's velocity for an arm that's `distance` short of its target. It brakes in time, and
// never overshoots.
pub fn next_velocity(velocity: Int, distance: Int, is_backing: Bool) -> Int {
  claim if distance > 0 { 0 < result <= distance }
  claim if distance < 0 { distance <= result < 0 }
  claim if distance == 0 { result == 0 }

  direction = if distance < 0 { -1 } else { 1 }
  limit = if is_backing { backing_speed } else { top_speed }
  braking = min(distance.abs(), distance.abs() / 5 + 4)
  speed = min(max(velocity * direction, 0) + acceleration, min(limit, braking))
  speed * direction
}
