// The requests that no arm has been sent for yet, oldest first.
import ./routes { Routes }
import ./wall { Deck, Record }

// It would take the turntables about half an hour to play this many.
pub const most_waiting = 2000

pub type Asker = viewer | crowd

pub data Request { deck: Deck, asker: Asker, since: Int, is_in_reach: Bool }

// The crowd gives up on what can't be fetched, and the viewer's requests wait for a rail.
fn Request.can_wait(self) -> Bool { @is_in_reach or @asker == :viewer }

pub type Requests { pub readonly waiting: Map<Record, Request> = Map() }
  // The viewer is never asked for more rail on the crowd's account.
  claim every _, request in @waiting { if request.asker == :crowd { request.is_in_reach } }

pub fn Requests.new() -> Requests { Requests {} }

pub fn is_in_reach(routes: Routes, record: Record, deck: Deck) -> Bool {
  routes.next_leg(record, :slot, :turntable(deck, :waiting)) is not none
}

// When the list is full, the oldest request lapses, so that the brush always works.
pub fn Requests.add(edit self, record: Record, request: Request) {
  if not request.can_wait() { return }
  @waiting[record] = request
  if @waiting.size > most_waiting { _ = @take_oldest(_ => true) }
}

pub fn Requests.take_oldest(edit self, is_wanted: fn(Request) -> Bool) -> (Record, Request)? {
  (oldest, request) = try @oldest(is_wanted)
  @waiting.retain((record, _) => record != oldest)
  (oldest, request)
}

fn Requests.oldest(self, is_wanted: fn(Request) -> Bool) -> (Record, Request)? {
  for record, request in @waiting {
    if is_wanted(request) { return (record, request) }
  }

  none
}

// Call this when the rails have changed.
pub fn Requests.review_reach(edit self, routes: Routes) {
  for record, edit request in @waiting {
    request.is_in_reach = is_in_reach(routes, record, request.deck)
  }

  @waiting.retain((_, request) => request.can_wait())
}
