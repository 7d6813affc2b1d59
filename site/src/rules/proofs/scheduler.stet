// Why there's always a way for a disc, on a rail that has slack.
part of scheduler

// The disc is wanted further back than this arm could get.
spec fn Situation.has_overshot(self, arm: Int) -> Bool {
  require 0 <= @carrier < @arms.size

  if @to < @arms[@carrier].notch {
    @to > @length - (@arms.size - 1 - arm) * gap
  } else {
    @to < arm * gap
  }
}

// An arm that can't get as far as the disc is wanted has a neighbor, and a ledge to leave it on.
proof fn someone_takes_it_on(situation: Situation, arm: Int) {
  claim if situation.has_slack()
      and 0 <= arm < situation.arms.size
      and not situation.has_overshot(arm)
      and not situation.can_stand(arm, situation.to) {
    0 <= arm + situation.direction() < situation.arms.size
      and any ledge in situation.ledges { situation.can_hand_over_at(arm, ledge) }
  }

  ledge_in_stretch(
    situation.length - situation.arms.size * gap,
    situation.ledges,
    situation.length,
    max(arm, arm + situation.direction()) * gap,
  )
}

proof fn ledge_in_stretch(stretch: Int, ledges: [Int], length: Int, from: Int) {
  claim if has_ledge_every(stretch, ledges, length) and 0 <= from <= length - stretch {
    any ledge in ledges { from <= ledge <= from + stretch }
  }
}
