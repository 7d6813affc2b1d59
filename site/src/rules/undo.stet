// Undoing an erasure. The jukebox has run on since, so this puts back what's missing from it, and
// doesn't go back to how it was.
part of jukebox

// `before` is the jukebox as the erasure found it. Only an erasure takes an arm or a rail away, so
// until the next one, those that are missing are just those that this one took.
pub type Erasure { before: Jukebox }

// It's none if nothing was taken.
pub fn Erasure.between(take before: Jukebox, after: Jukebox) -> Erasure? {
  if after.count_arms() == before.count_arms() { return none }
  Erasure { before }
}

fn Jukebox.count_arms(self) -> Int { @rails.sum(rail => rail.arms.size) }

// Something that couldn't be put back.
pub type Shortfall = rail | arm

// Puts back all that it can of the latest erasure.
pub fn Jukebox.undo(edit self, erasure: Erasure) -> Shortfall? {
  require erasure.before.arms_made <= @arms_made

  var rails = @rails
  shortfall = put_back_rails(edit rails, erasure.before.rails)
  routes = @routes.with_tracks_back(tracks_of(rails), erasure.before.routes)
  dropped = @replace_rails(rails, routes)

  // One that has yet to play keeps its errand. Requesting it again could push out another of mine.
  @call_off_each(dropped.filter(record => @errands[record].is_played))
  shortfall
}

// Each rail goes back to its old place in the list, and newer ones stay at the end.
fn put_back_rails(edit rails: List<Rail>, former: [Rail]) -> Shortfall? {
  var shortfall: Shortfall? = none, next = 0
  for was in former {
    if rails.find_where(rail => was.arms.any(arm => rail.has_arm(arm.id))) is some(standing) {
      for index, arm in was.arms {
        if rails.any(rail => rail.has_arm(arm.id)) { continue }
        if not rails[standing].put_back_arm(arm, was.lineup.notch_of(index)) { shortfall = :arm }
      }
    } else if stroke.has_room_for(was.track, tracks_of(rails)) {
      rails.insert(next, was.without_work())
    } else {
      shortfall = :rail
      continue
    }

    next += 1
  }

  shortfall
}
