// Laying rails, adding arms and taking either away, and what that does to the discs that are out.
part of jukebox

// A new rail comes with an arm for about this many notches.
const notches_per_arm = 1500

fn Jukebox.add_rails(edit self, edit rails: List<Rail>, line: [Vec2]) {
  proved require are_sound(rails, @records, @arms_made)
  claim are_sound(rails, @records, @arms_made)

  for laid in laying.tracks_along(line, tracks_of(rails)) {
    invariant are_sound(rails, @records, @arms_made) and @arms_made >= old @arms_made

    spec first_id = @arms_made + 1
    var rail = Rail(laid)
    crew = laid.length().ceil_div(notches_per_arm)
    for k in 0..crew {
      invariant every arm in rail.arms { arm.job is none and first_id <= arm.id <= @arms_made }

      @arms_made += 1
      _ = rail.add_arm(@arms_made, laid.length() * (2 * k + 1) / (2 * crew))
    }

    rails.push(rail)
  }
}

// Returns false if no part of the line had room for a rail.
pub fn Jukebox.lay_rails(edit self, line: [Vec2]) -> Bool {
  var rails = @rails
  @add_rails(edit rails, line)
  if rails.size == @rails.size { return false }
  @set_rails_and_call_off(rails)
  true
}

// Returns false if the rail is full. No route changes and no disc is dropped, so unlike the other
// edits this doesn't set new rails. Only this rail plans afresh, and the rest work on undisturbed.
pub fn Jukebox.add_arm(edit self, berth: Berth) -> Bool {
  ledges = @ledges()
  if not @rails[berth.rail].add_arm(@arms_made + 1, berth.notch) { return false }
  @arms_made += 1
  spec joined = @rails[berth.rail]
  @rails[berth.rail].abandon_plans(ledges)
  proof new_arm_disturbs_no_disc(old self, @arms_made, berth.rail, joined, @rails)

  // The rail has forgotten all but the discs in its hands, so the others have to be booked again.
  for record, edit errand in @errands {
    if errand.rail == berth.rail and @records.place_of(record) is not :hand(_) {
      errand.rail = none
    }
  }

  true
}

// What an erasure takes. The rails are listed in their order.
pub type Target = arm(rail: Int, index: Int) | rails(List<Int>)

// This is the only way to take an arm or a rail away. It returns false if there was nothing to
// take, and then the erasure before it is still the one to undo.
pub fn Jukebox.erase(edit self, target: Target) -> ignorable Bool {
  if target is :rails([]) { return false }

  // There's only one step, so the jukebox that's remembered has no erasure of its own.
  @erasure = none
  before = self
  match target {
    :arm(rail, index) => @remove_arm(rail, index)
    :rails(crossed) => {
      for rail in crossed.reversed() { @remove_rail(rail) }
    }
  }

  @erasure = Erasure.between(before, self)
  true
}

// A rail goes with its last arm.
fn Jukebox.remove_arm(edit self, rail: Int, index: Int) {
  if @rails[rail].arms.size == 1 { return @remove_rail(rail) }
  var rails = @rails
  rails[rail].remove_arm(index)
  @set_rails_and_call_off(rails)
}

fn Jukebox.remove_rail(edit self, rail: Int) {
  var rails = @rails
  rails.remove(rail)
  @set_rails_and_call_off(rails)
}

// ## Setting new rails in place

// For the viewer's edits. A disc that loses its hand or its ledge has its errand called off.
fn Jukebox.set_rails_and_call_off(edit self, take rails: List<Rail>) {
  proved require are_sound(rails, @records, @arms_made)

  // No disc is moved unless what held it has gone.
  claim every record: Record {
    @records.place_of(record)
      == if is_gone(old @records.place_of(record), @rails, @routes) {
        Place.slot
      } else {
        old @records.place_of(record)
      }
  }

  routes = @routes.with_tracks(tracks_of(rails))
  dropped = @set_rails_and_reshelve(rails, routes)
  @call_off_each(dropped)
}

// For Undo, where a rail that's back may run through a ledge. An unplayed disc from there keeps its
// errand, since requesting it again could push another of mine out of a full list.
fn Jukebox.set_rails_and_refetch(edit self, take rails: List<Rail>, former: Routes) {
  proved require are_sound(rails, @records, @arms_made)
  claim are_still(@rails, rails) and @carries_on_from(old self)

  routes = @routes.with_tracks_back(tracks_of(rails), former)
  displaced = @set_rails_and_reshelve(rails, routes)
  for done, record in displaced {
    invariant every k in done..displaced.size { @has_unassigned_errand(displaced[k]) }

    if @errands[record].is_played { @call_off(record) }
  }
}

// Puts these rails in place of the old ones, and has every errand find its way afresh. Discs whose
// hands or ledges have gone go back to their slots, and are returned with their errands still open.
fn Jukebox.set_rails_and_reshelve(
  edit self,
  take rails: List<Rail>,
  take routes: Routes,
) -> List<Record> {
  proved require are_sound(rails, @records, @arms_made)
  proved require identical(routes.tracks, tracks_of(rails))
  claim are_still(@rails, rails) and @carries_on_from(old self)
  claim has_no_repeats(result) and every record in result { @has_unassigned_errand(record) }
  claim every record: Record {
    result.has(record) == is_gone(old @records.place_of(record), @rails, @routes)
      and @records.place_of(record)
        == if result.has(record) { Place.slot } else { old @records.place_of(record) }
  }

  spec laid = rails
  @routes = routes
  @requests.review_reach(@routes)
  ledges = ledges_of(rails, @routes)
  for edit rail in rails { rail.abandon_plans(ledges) }
  proof have_same_ledges(rails, laid, @routes)
  proof same_hands_are_sound(rails, laid, @records, @arms_made)
  prove are_bound_for_real_ledges(rails, @routes)

  for record, edit errand in @errands { errand.rail = holder_of(rails, record) }
  proof holders_get_the_errands(rails, @records, @arms_made, @errands)

  // These go home before the rails are put in place, so that none is ever in a hand that has gone.
  dropped = reshelve_dropped(edit @records, rails, @routes)
  proof dropped_discs_are_nobodys(rails, @routes, old @records, @records, @arms_made)
  @rails = rails
  dropped
}

fn holder_of(rails: [Rail], record: Record) -> Int? {
  rails.find_where(rail => rail.arms.any(arm => arm.held() == record))
}

// Returns the records whose hands or ledges are gone.
fn reshelve_dropped(edit records: Collection, rails: [Rail], routes: Routes) -> List<Record> {
  spec before = old records
  claim has_no_repeats(result)
  claim every record: Record {
    result.has(record) == is_gone(before.place_of(record), rails, routes)
  }

  claim every record: Record {
    records.place_of(record)
      == if result.has(record) { Place.slot } else { before.place_of(record) }
  }

  ledges = ledges_of(rails, routes)
  dropped = records.away.keys().filter(record => match records.place_of(record) {
    :hand(id) => not rails.any(rail => rail.has_arm(id))
    :ledge(x, y) => not ledges.has(:ledge(x, y))
    :slot | :turntable(_, _) => false
  })

  for done, record in dropped {
    invariant every other: Record {
      records.place_of(other)
        == if dropped[..done].has(other) { Place.slot } else { before.place_of(other) }
    }

    records.reshelve(record)
  }

  dropped
}
