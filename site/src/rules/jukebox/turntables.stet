// The turntables: which record each takes from its rack, and how long that plays.
part of jukebox

// A record is cut short if another is waiting for its turntable, but never mine for the crowd's.
const shortest_play = 3 * ticks_per_second
const longest_play = 10 * ticks_per_second

fn Errand.goes_before(self, other: Errand) -> Bool {
  if @is_mine() == other.is_mine() { @since < other.since } else { @is_mine() }
}

// Mine come first, and otherwise it's the record that has been longest in this place.
pub fn Jukebox.first_in(self, place: Place) -> Record? {
  claim (result is none) == every _, other in @records.away { other != place }
  claim if result is some(first) {
    @records.away.get(first) == place and every record, other in @records.away {
      other != place
        or if @errands[first].is_mine() == @errands[record].is_mine() {
          @errands[first].since <= @errands[record].since
        } else {
          @errands[first].is_mine()
        }
    }
  }

  var first: Record? = none
  for record, other in @records.away {
    if other != place { continue }
    if first is some(rival) and not @errands[record].goes_before(@errands[rival]) { continue }
    first = record
  }

  first
}

fn Jukebox.change_records(edit self, deck: Deck) {
  spec rack = Place.turntable(deck, :waiting)
  spec is_any_waiting = any _, place in old @records.away { place == rack }
  spec is_mine_waiting = any record, place in old @records.away {
    place == rack and (old @errands)[record].is_mine()
  }

  // A record plays for ten seconds, or for as few as three if another is waiting, though mine is
  // only cut short by mine. That's counted from when it gets to the platter.
  claim every record, errand in old @errands {
    seconds = if is_mine_waiting or (is_any_waiting and not errand.is_mine()) { 3 } else { 10 }
    if old @records.place_of(record) == :turntable(deck, :platter) {
      @records.place_of(record)
        == if @tick - errand.since >= seconds * ticks_per_second {
          Place.turntable(deck, :played)
        } else {
          Place.turntable(deck, :platter)
        }
    }
  }

  claim every record, errand in @errands {
    if @records.place_of(record) != old @records.place_of(record) { errand.since == @tick }
  }

  // The viewer never hears one of the crowd's start while one of their own waits in the rack.
  claim every record, errand in old @errands {
    if errand.asker == :crowd and old @records.place_of(record) == rack {
      @records.place_of(record) == rack or every other, rival in old @errands {
        rival.asker == :crowd or rival.is_played or old @records.place_of(other) != rack
      }
    }
  }

  // What's started is mine if any in the rack is, and is the first of its kind to have come.
  claim every record, errand in old @errands {
    if old @records.place_of(record) == rack and @records.place_of(record) != rack {
      errand.is_mine() == is_mine_waiting and every other, rival in old @errands {
        if old @records.place_of(other) == rack and rival.is_mine() == errand.is_mine() {
          errand.since <= rival.since
        }
      }
    }
  }

  claim @keeps_count_of(old self)

  next = @first_in(:turntable(deck, :waiting))
  if @first_in(:turntable(deck, :platter)) is some(playing) {
    is_cut_short =
      next is some(rival) and (@errands[rival].is_mine() or not @errands[playing].is_mine())
    length = if is_cut_short { shortest_play } else { longest_play }
    if @tick - @errands[playing].since >= length and @records.change(playing) {
      @errands[playing] = Errand { ..@errands[playing], since: @tick, is_played: true }
      @tally.played += 1
    }
  }

  if next is some(record) and @records.change(record) { @errands[record].since = @tick }
}
