// The requests that no arm has been sent for yet, which wait in one line. A new one joins the end,
// but a record that's requested while it waits keeps its place, whoever had asked for it. So the
// first in line isn't always the oldest request.
import ./routes { Routes }
import ./wall { Deck, Record }

// Each asker can have this many. It would take the turntables about half an hour to play them.
pub const most_waiting = 2000

pub type Asker = viewer | crowd

pub data Request { deck: Deck, asker: Asker, since: Int, is_in_reach: Bool }

// The crowd gives up on what can't be fetched, and the viewer's requests wait for a rail.
fn Request.can_wait(self) -> Bool { @is_in_reach or @asker == :viewer }

pub fn Request.is_due(self, deck: Deck, asker: Asker) -> Bool {
  @deck == deck and @asker == asker and @is_in_reach
}

pub type Requests {
  pub readonly waiting: Map<Record, Request> = Map(),
  pub readonly has_crowd: Bool = true,
}
  // While the crowd is off, none of its requests waits.
  claim every _, request in @waiting { @has_crowd or request.asker == :viewer }

  // The viewer is never asked for more rail on the crowd's account.
  claim every _, request in @waiting {
    if request.asker == :crowd { request.is_in_reach }
  }
  claim every asker: Asker { count_from(asker, @waiting) <= 2000 }

fn count_from(asker: Asker, waiting: Map<Record, Request>) -> Int {
  waiting.count((_, request) => request.asker == asker)
}

pub fn Requests.new() -> Requests { Requests {} }

pub fn Requests.count_mine(self) -> Int { count_from(:viewer, @waiting) }

// When an asker has too many requests, their first in line lapses, so that the brush always works.
pub fn Requests.add(edit self, record: Record, request: Request) {
  spec before = old @waiting
  spec is_refused = request.asker == :crowd
    and (not old @has_crowd or not request.is_in_reach or before.get(record)?.asker == :viewer)
  claim if is_refused { identical(self, old self) } else { @waiting.get(record) == request }

  // No other request is made up, changed or lost, but for the first of an asker who has too many.
  claim every other, kept in @waiting { other == record or before.get(other) == kept }
  claim every other, _ in before {
    @waiting.has(other)
      or (count_from(request.asker, before) == 2000
        and other
          == before.entry_list().first_where(entry => entry.value.asker == request.asker)?.key)
  }

  // Nothing that the crowd asks for costs the viewer a request.
  claim every other, kept in before {
    if request.asker == :crowd and kept.asker == :viewer { @waiting.get(other) == kept }
  }

  (asker, earlier_asker) = (request.asker, @waiting.get(record)?.asker)
  if not request.can_wait() or (asker == :crowd and earlier_asker == :viewer) { return }
  if asker == :crowd and not @has_crowd { return }
  if earlier_asker != asker and count_from(asker, @waiting) >= most_waiting {
    _ = @take_first(other => other.asker == asker)
  }

  @waiting[record] = request
}

pub fn Requests.remove(edit self, record: Record) {
  claim every other: Record {
    @waiting.get(other) == if other == record { none } else { (old @waiting).get(other) }
  }

  @waiting.retain((other, _) => other != record)
}

// Withdraws all of one asker's requests, and leaves the other's as they were.
pub fn Requests.withdraw(edit self, asker: Asker) {
  claim every record: Record {
    @waiting.get(record)
      == if (old @waiting).get(record)?.asker == asker { none } else { (old @waiting).get(record) }
  }

  @waiting.retain((_, request) => request.asker != asker)
}

pub fn Requests.switch_crowd(edit self, is_on: Bool) {
  claim @has_crowd == is_on
  claim every record, request in old @waiting {
    if is_on or request.asker == :viewer { @waiting.get(record) == request }
  }

  if not is_on { @withdraw(:crowd) }
  @has_crowd = is_on
}

pub fn Requests.take_first(edit self, is_wanted: fn(Request) -> Bool) -> (Record, Request)? {
  spec before = old @waiting
  claim (result is none) == every _, request in before { not is_wanted(request) }
  claim if result is some((record, request)) {
    before.get(record) == request and is_wanted(request)
  }

  claim result?.0 == before.entry_list().first_where(entry => is_wanted(entry.value))?.key
  claim @waiting.size == before.size - Int(result is not none)
  claim every asker: Asker {
    count_from(asker, @waiting) == count_from(asker, before) - Int(result?.1.asker == asker)
  }

  claim every record: Record {
    @waiting.get(record) == if result?.0 == record { none } else { before.get(record) }
  }

  (first, request) = try @first_in_line(is_wanted)
  prove @waiting.count((record, _) => record == first) == 1
  prove @waiting.count((record, _) => record != first) == @waiting.size - 1
  @waiting.retain((record, _) => record != first)
  prove @waiting.size == before.size - 1
  (first, request)
}

fn Requests.first_in_line(self, is_wanted: fn(Request) -> Bool) -> (Record, Request)? {
  for record, request in @waiting {
    if is_wanted(request) { return (record, request) }
  }

  none
}

// Call this when the rails have changed.
pub fn Requests.review_reach(edit self, routes: Routes) {
  // The viewer's requests all stand. The crowd's stand if they can still be fetched.
  claim every record, request in old @waiting {
    @waiting.get(record)
      == if routes.is_in_reach(record, request.deck) {
        some(Request { ..request, is_in_reach: true })
      } else if request.asker == :viewer {
        some(Request { ..request, is_in_reach: false })
      } else {
        none
      }
  }

  claim every record, _ in @waiting { (old @waiting).has(record) }

  // A search for each of thousands of requests would freeze the page.
  claim Routes.next_leg never called

  for record, edit request in @waiting {
    request.is_in_reach = routes.is_in_reach(record, request.deck)
  }

  prove every record, request in old @waiting {
    @waiting.get(record)
      == Request { ..request, is_in_reach: routes.is_in_reach(record, request.deck) }
  }

  @waiting.retain((_, request) => request.can_wait())
}
