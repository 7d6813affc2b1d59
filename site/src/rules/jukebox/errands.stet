// Sending for records. A request waits until it becomes an errand, which is run one leg at a time
// until the record is home, or is called off.
part of jukebox

// Mine go first on the rails and in the racks, so an endless stream of them could keep a disc out
// for good. Once this many have been sent for since it was, the rest wait until it's home.
const most_overtakers = 250

// One turntable would take over twelve minutes to play that many, so it also stops sending for mine
// while one of the crowd's has been in its rack for this long.
const patience_in_rack = 60 * ticks_per_second

// Too many discs at once would jam the rails. Some room is kept for the viewer's requests, so that
// the arms answer a brush at once.
table most_errands_per_deck(asker: Asker) -> Int {
  :viewer => 14
  :crowd  => 7
}

// `since` is the tick when the record last changed places, and `rail` is the one that's moving it.
// `mine_before` is how many of mine had been sent for when this one was.
pub data Errand {
  deck: Deck,
  asker: Asker,
  since: Int,
  mine_before: Int = 0,
  is_played: Bool = false,
  rail: Int? = none,
}

// A record is mine, which is to say the viewer's, until its play ends. Its trip home is ordinary.
pub fn Errand.is_mine(self) -> Bool { @asker == :viewer and not @is_played }

pub fn Errand.goal(self) -> Place {
  if @is_played { :slot } else { :turntable(@deck, :waiting) }
}

// ## Requests

pub fn Jukebox.request(edit self, record: Record, deck: Deck, asker: Asker) {
  if @errands.has(record) { return }
  is_in_reach = @routes.is_in_reach(record, deck)
  @requests.add(record, Request { deck, asker, since: @tick, is_in_reach })
}

// Those that have been sent for aren't requests any more, so they stay mine.
pub fn Jukebox.take_back(edit self) {
  claim identical(self, Jukebox { ..old self, requests: @requests, erasure: @erasure })
  claim every _, request in @requests.waiting { request.asker == :crowd }
  claim every record, request in old @requests.waiting {
    if request.asker == :crowd { @requests.waiting.get(record) == request }
  }

  // Undo can still be pressed, but it has no request left to give back.
  claim identical(@erasure, (old @erasure).map(latest => Erasure { ..latest, lapsed: Map() }))

  @requests.withdraw(:viewer)
  if edit @erasure is some(latest) { latest.lapsed = Map() }
}

// The crowd's records that have been sent for go on as they were.
pub fn Jukebox.switch_crowd(edit self, is_on: Bool) {
  claim identical(self, Jukebox { ..old self, requests: @requests })
  claim @requests.has_crowd == is_on

  @requests.switch_crowd(is_on)
}

// ## Starting an errand

fn Jukebox.start_errand(edit self, deck: Deck) {
  claim @mine_sent_for >= old @mine_sent_for
  claim every record, errand in old @errands { @errands.get(record) == errand }

  // Each of mine that's sent for is counted, and none of the crowd's goes while one of mine could.
  claim every record, errand in @errands {
    (old @errands).get(record) == errand
      or (errand.mine_before == @mine_sent_for
        and if errand.is_mine() {
          @mine_sent_for == old @mine_sent_for + 1
        } else {
          every _, request in old @requests.waiting { not request.is_due(deck, :viewer) }
        })
  }

  count = @errands.count((_, errand) => errand.deck == deck)
  if count >= most_errands_per_deck(:viewer) { return }

  // Mine go first. Even while they're held back, the crowd doesn't get to go ahead of them.
  if @requests.waiting.any((_, request) => request.is_due(deck, :viewer)) {
    if not @must_hold_back(deck) { @send_for_first(deck, :viewer) }
  } else if count < most_errands_per_deck(:crowd) {
    @send_for_first(deck, :crowd)
  }
}

fn Jukebox.send_for_first(edit self, deck: Deck, asker: Asker) {
  proved require asker == :crowd
    or every _, errand in @errands { @mine_sent_for - errand.mine_before < most_overtakers }

  (record, _) = @requests.take_first(request => request.is_due(deck, asker)) else return
  if asker == :viewer { @mine_sent_for += 1 }
  @errands[record] = Errand { deck, asker, since: @tick, mine_before: @mine_sent_for }
}

// Mine always go first once they're out, so the only way to let a straggler through is to leave a
// gap in sending for them.
fn Jukebox.must_hold_back(self, deck: Deck) -> Bool {
  @errands.any((record, errand) => {
    is_stuck_in_rack = not errand.is_mine()
      and @tick - errand.since >= patience_in_rack
      and @records.place_of(record) == :turntable(deck, :waiting)
    is_stuck_in_rack or @mine_sent_for - errand.mine_before >= most_overtakers
  })
}

// ## Running an errand

// Finds the next leg for each record that's lying somewhere with further to go.
fn Jukebox.book_legs(edit self) {
  claim @keeps_count_of(old self)

  var stranded = List<Record>()
  for record, edit errand in @errands {
    invariant have_only_booked(@rails, old @rails, @routes) and are_assigned(@rails, @errands)
    invariant @keeps_count_of(old self)
    invariant has_no_repeats(stranded) and every lost in stranded {
      not _rest.has(lost) and @errands.get(lost) is some(idle) and idle.rail is none
    }

    if errand.rail is not none { continue }
    place = @records.place_of(record)
    if place is :turntable(_, :waiting | :platter) { continue }
    if @routes.next_leg(record, place, errand.goal()) is some((rail, leg)) {
      @rails[rail].book(Leg { ..leg, is_mine: errand.is_mine() })
      errand.rail = rail
    } else {
      stranded.push(record)
    }
  }

  proof have_same_ledges(@rails, old @rails, @routes)
  @call_off_each(stranded)
}

fn Jukebox.take_note_of(edit self, event: Event) {
  proved require @bears_out(event)
  claim identical(@rails, old @rails) and identical(@records, old @records)
  claim @keeps_count_of(old self)

  record = event.leg.record
  @errands[record].since = @tick
  match event.deed {
    :picked_up(decision) if decision.is_relayed => @tally.relayed += 1
    :picked_up(_) => @tally.carried += 1
    :left_for_neighbor => {}
    :finished_leg if event.leg.to.place == :slot => _ = @errands.swap_remove(record)
    :finished_leg => @errands[record].rail = none
  }
}

// ## Calling an errand off

fn Jukebox.call_off_each(edit self, records: [Record]) {
  proved require has_no_repeats(records)
    and every record in records { @has_unassigned_errand(record) }
  claim identical(@rails, old @rails) and identical(@routes, old @routes)
  claim @keeps_count_of(old self)
  claim every record: Record {
    @records.place_of(record)
      == if records.has(record) { Place.slot } else { old @records.place_of(record) }
  }

  for done, record in records {
    invariant every k in done..records.size { @has_unassigned_errand(records[k]) }

    @call_off(record)
  }
}

// A record that has lost its holder or its way goes straight back to its slot. If it hasn't been
// played, it's requested again, which comes to nothing if it's the crowd's and the crowd is off.
fn Jukebox.call_off(edit self, record: Record) {
  proved require @has_unassigned_errand(record)

  spec was = (old @errands)[record]
  claim @records.place_of(record) == :slot and not @errands.has(record)
  claim if was.is_played { identical(@requests, old @requests) }
  claim if was.asker == :viewer and not was.is_played {
    @requests.waiting.get(record) is some(again)
      and again.deck == was.deck
      and again.asker == :viewer
  }

  claim every other: Record {
    other == record or @errands.get(other) == (old @errands).get(other)
  }

  errand = @errands.swap_remove(record) else impossible("a record is only out on an errand")
  @records.reshelve(record)
  if not errand.is_played { @request(record, errand.deck, errand.asker) }
}
