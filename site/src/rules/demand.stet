// Where along a rail discs have lately had to go. Idle arms spread out so that each is nearest
// to an equal share of that work, which is what makes their territories shift.
const memory = 120

// Some work is imagined all along the rail, so that no stretch is left with nobody.
const imagined = 36

// However busy one spot is, homes stay this many notches apart, or the arms would only jostle.
pub const elbow_room = 800

pub type Demand { length: Int, recent: List<Int> = [], sorted: List<Int> }

pub fn Demand.new(length: Int) -> Demand { Demand { length, sorted: spread_over(length) } }

fn spread_over(length: Int) -> List<Int> {
  List.filled_by(imagined + 1, k => length * k / imagined)
}

pub fn Demand.note(edit self, notch: Int) {
  @recent.push(notch)
  if @recent.size > memory { @recent.remove(0) }
  @sorted = (spread_over(@length) + @recent).sorted()
}

// The middle of one arm's share, when there are `count` arms.
pub fn Demand.home(self, index: Int, count: Int) -> Int {
  (rank, parts) = ((@sorted.size - 1) * (2 * index + 1), 2 * count)
  (below, above) = (@sorted[rank / parts], @sorted[rank / parts + 1])
  middle = below + (above - below) * (rank % parts) / parts
  elbow_room * (2 * index + 1) / 2 + middle * (@length - count * elbow_room) / @length
}

test "arms spread out evenly, until work draws them together" {
  var demand = Demand(7200)
  expect [0, 1, 2].map(index => demand.home(index, 3)) == [1200, 3600, 6000]

  for _ in 0..200 { demand.note(1000) }
  for _ in 0..memory { demand.note(7000) }
  expect [0, 1, 2].map(index => demand.home(index, 3)) == [3866, 5866, 6666]
}
