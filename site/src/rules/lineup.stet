// The carriages that share one rail. Other modules can only move them through these methods, so
// they keep their order and their distance whatever the scheduler asks of them.

// Places along a rail are whole numbers of notches from its start.
pub const notches_per_unit = 10

// A carriage takes up this much of the rail, so the centers of two are never nearer.
pub const gap = 440

pub data Carriage { arm: Int, notch: Int }

pub type Lineup { pub readonly length: Size, pub readonly carriages: List<Carriage> = [] }
  claim every carriage in @carriages { 0 <= carriage.notch <= @length }
  claim every later in 0..@carriages.size {
    every earlier in 0..later { @carriages[earlier].notch + gap <= @carriages[later].notch }
  }

pub fn Lineup.new(length: Size) -> Lineup { Lineup { length } }

pub fn Lineup.notch_of(self, index: Int) -> Int { @carriages[index].notch }

// Moves one carriage as near to `goal` as its neighbors and the ends of the rail allow.
pub fn Lineup.slide(edit self, index: Size, goal: Int) {
  require index < @carriages.size

  spec before = old @carriages
  claim @length == old @length and @carriages.size == before.size
  claim every k in 0..before.size { @carriages[k].arm == before[k].arm }
  claim every k in 0..before.size { k == index or @carriages[k] == before[k] }
  claim min(before[index].notch, goal) <= @notch_of(index) <= max(before[index].notch, goal)

  // It only stops short if it's up against something.
  claim if @notch_of(index) < goal {
    @notch_of(index)
      == if index + 1 < before.size { before[index + 1].notch - gap } else { @length }
  }

  claim if @notch_of(index) > goal {
    @notch_of(index) == if index > 0 { before[index - 1].notch + gap } else { 0 }
  }

  lowest = if index > 0 { @carriages[index - 1].notch + gap } else { 0 }
  highest = if index + 1 < @carriages.size { @carriages[index + 1].notch - gap } else { @length }
  @carriages[index].notch = goal.clamp(lowest, highest)
}

pub fn Lineup.has_room_at(self, notch: Int) -> Bool {
  0 <= notch <= @length and @carriages.all(other => (other.notch - notch).abs() >= gap)
}

// Puts a carriage on the rail if there's room for it, and returns its index.
pub fn Lineup.add(edit self, carriage: Carriage) -> Size? {
  spec before = old @carriages
  claim (result is not none) == old @has_room_at(carriage.notch)
  claim match result {
    some(index) =>
      index <= before.size and @carriages == before[..index] + [carriage] + before[index..]
    none => @carriages == before
  }

  if not @has_room_at(carriage.notch) { return none }
  index = @carriages.find_where(other => other.notch > carriage.notch) else @carriages.size
  @carriages.insert(index, carriage)
  index
}

// Puts a carriage in at an index from `first` to `last`, and returns that index. It stands as near
// to where it says as leaves room for the others, and any that are in the way are pushed aside.
pub fn Lineup.push_in(edit self, carriage: Carriage, first: Size, last: Size) -> Size {
  require 0 <= carriage.notch <= @length and (@carriages.size + 1) * gap <= @length
  require first <= last <= @carriages.size

  spec before = old @carriages
  claim @length == old @length and @carriages.size == before.size + 1
  claim first <= result <= last and @carriages[result].arm == carriage.arm

  // At none of those indexes is there room for it any nearer.
  claim every index in first..=last {
    every notch in index * gap..=@length - (before.size - index) * gap {
      (@notch_of(result) - carriage.notch).abs() <= (notch - carriage.notch).abs()
    }
  }

  // The others keep their order, and one is only moved as far as those that push it make it go.
  claim every k, other in before {
    at = if k < result { k } else { k + 1 }
    @carriages[at].arm == other.arm
      and (@notch_of(at) == other.notch or @notch_of(at) == @notch_of(result) + (at - result) * gap)
  }

  // Where there's a choice, each of the others stays on its side, unless it has no room there.
  (count, wanted) = (@carriages.size, carriage.notch)
  behind = @carriages.count(other => other.notch < wanted)
  index = behind.clamp(count - (@length - wanted) / gap, wanted / gap).clamp(first, last)
  notch = wanted.clamp(index * gap, @length - (count - index) * gap)
  @carriages.insert(index, carriage)
  notches = after_pushing(@carriages.map(other => other.notch), index, notch)
  for k, edit other in @carriages { other.notch = notches[k] }
  index
}

// Where the carriages would be if one went to `goal`, and shoved the others only as far as it must.
pub fn after_pushing(notches: [Int], pusher: Int, goal: Int) -> List<Int> {
  List.filled_by(notches.size, index => {
    touching = goal + (index - pusher) * gap
    if index < pusher {
      min(notches[index], touching)
    } else if index > pusher {
      max(notches[index], touching)
    } else {
      goal
    }
  })
}

pub fn Lineup.remove(edit self, index: Size) {
  require index < @carriages.size
  claim @carriages == (old @carriages)[..index] + (old @carriages)[index + 1..]

  @carriages.remove(index)
}

// A carriage is never so near an end of the rail that those beyond it wouldn't fit.
pub proof fn leaves_room_for_others(lineup: Lineup, index: Int) {
  require 0 <= index < lineup.carriages.size
  claim index * gap
    <= lineup.carriages[index].notch
    <= lineup.length - (lineup.carriages.size - 1 - index) * gap

  prove every k in 0..lineup.carriages.size { k * gap <= lineup.carriages[k].notch }
  prove every k in 0..lineup.carriages.size {
    lineup.carriages[lineup.carriages.size - 1 - k].notch <= lineup.length - k * gap
  }
}
