// Riding along with one record, and telling what the scheduler makes of it at each hand.
import ./rules/collection { Place }
import ./rules/jukebox { Jukebox, ticks_per_second }
import ./rules/scheduler { Decision }
import ./rules/wall { Record }

// One of mine makes the best ride, wherever it is. Otherwise it's one that an arm is busy with. Of
// either kind, a record that's about to set out is better than one that's on its way.
pub fn pick(jukebox: Jukebox) -> Record? {
  mine = jukebox.errands.keys().filter(record => jukebox.is_mine(record))
  if mine.min_by(record => progress(jukebox.records.place_of(record))) is some(best) { return best }

  being_fetched = jukebox.jobs()
    .min_by(job => (job.leg.from.place != :slot, jukebox.errands[job.leg.record].is_played))
  being_fetched?.leg.record
}

table progress(place: Place) -> Int {
  :slot                    => 0
  :hand(_) or :ledge(_, _) => 1
  :turntable(_, _)         => 2
}

pub fn commentary(jukebox: Jukebox, record: Record) -> Text {
  errand = jukebox.errands.get(record) else return "It's back in its slot."
  bound = if errand.is_played { "Going home." } else { "Going to {errand.deck.title}." }
  match jukebox.records.place_of(record) {
    :slot => "{bound} An arm is coming for it."
    :ledge(_, _) => "{bound} It waits on a ledge for the next arm."
    :turntable(deck, :waiting) => "It's in line for {deck.title}."
    :turntable(deck, :platter) => "It's playing on {deck.title}."
    :turntable(_, :played) => "It has been played, and waits for a lift home."
    :hand(_) => {
      carry = jukebox.job_for(record)?.carry else panic("an arm only holds a disc to carry it")
      "{bound} {reasoning(carry.decision)}"
    }
  }
}

fn reasoning(decision: Decision) -> Text {
  relay = decision.relay else return "Carried, as there's no way to relay it."
  direct = decision.direct_ticks else return "Relayed, as the arms ahead have no room to back away."
  if decision.is_relayed {
    "Relaying wins: {seconds(relay.ticks)}, against {seconds(direct)} to carry it."
  } else {
    "Carrying wins: {seconds(direct)}, against {seconds(relay.ticks)} to relay it."
  }
}

fn seconds(ticks: Int) -> Text { "{(F64(ticks) / ticks_per_second).to_fixed(1)} s" }
