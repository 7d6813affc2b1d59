// How discs get from rail to rail. Where two rails come near each other, a ledge stands between
// them, and a route is the shortest chain of such junctions.
import graph { Graph }
import shading { Vec2 }
import ./collection { Place }
import ./stops { Leg, Stop }
import ./track { Track }
import ./wall { Deck, Record }

// How far from its rail an arm can take a record. It stretches further to serve a turntable.
pub const reach = 105
const turntable_reach = 190

const junction_spacing = 260

// Changing rails counts as this many notches of travel.
const transfer_cost = 1500

// This is more than any route could cost.
const no_way = 1_000_000_000

// A place on one of the rails, which are numbered in the order of their tracks.
pub data Berth { rail: Int, notch: Int }

spec fn Berth.is_on(self, tracks: [Track]) -> Bool {
  0 <= @rail < tracks.size and 0 <= @notch <= tracks[@rail].length()
}

pub data Junction { ledge: Place, berths: [Berth; 2] }

spec fn Junction.is_on(self, tracks: [Track]) -> Bool {
  @ledge is :ledge(_, _) and every berth in @berths { berth.is_on(tracks) }
}

// `leads_to[deck][rail]` says whether a disc can get from that rail to that turntable, and back.
pub type Routes {
  pub readonly tracks: List<Track> = [],
  pub readonly junctions: List<Junction> = [],
  leads_to: List<List<Bool>> = [],
}
  claim every junction in @junctions { junction.is_on(@tracks) }

pub spec fn Routes.has_junction_at(self, place: Place) -> Bool {
  any junction in @junctions { junction.ledge == place }
}

pub fn Routes.new(take tracks: List<Track>) -> Routes {
  claim identical(result.tracks, tracks)

  Routes {}.with_tracks(tracks)
}

// Discs may be lying on the junctions, so each stays for as long as it can.
pub fn Routes.with_tracks(self, take tracks: List<Track>) -> Routes {
  claim identical(result.tracks, tracks)

  routes_around(@junctions_that_stand_among(tracks), tracks)
}

// The same, where some of the tracks are coming back from `former`, and bring their junctions.
pub fn Routes.with_tracks_back(self, take tracks: List<Track>, former: Routes) -> Routes {
  claim identical(result.tracks, tracks)

  // If the wall is just as it was, no junction that was built while they were away stays.
  if tracks == former.tracks { return Routes { ..former, tracks } }

  returning = former.junctions_that_stand_among(tracks)
    .filter(junction => junction.berths.any(berth => not @tracks.has(tracks[berth.rail])))
  routes_around(@junctions_that_stand_among(tracks) + returning, tracks)
}

fn routes_around(standing: [Junction], take tracks: List<Track>) -> Routes {
  proved require every junction in standing { junction.is_on(tracks) }
  claim identical(result.tracks, tracks)

  var junctions = List<Junction>()
  for second in 0..tracks.size {
    for first in 0..second {
      junctions.append(junctions_between(tracks, first, second, standing))
    }
  }

  leads_to = Deck.all.map(deck => rails_that_lead_to(deck, tracks, junctions))
  Routes { tracks, junctions, leads_to }
}

// Those whose rails are both still there, with no new one in the way. The rails are renumbered.
fn Routes.junctions_that_stand_among(self, tracks: [Track]) -> List<Junction> {
  claim every junction in result { junction.is_on(tracks) }

  numbers = @tracks.map(laid => tracks.find(laid))
  added = tracks.filter(laid => not @tracks.has(laid))
  var standing = List<Junction>()
  for junction in @junctions {
    [near, far] = junction.berths
    (some(first), some(second)) = (numbers[near.rail], numbers[far.rail]) else continue
    width = (tracks[first].point_at(near.notch) - tracks[second].point_at(far.notch)).length()
    if is_blocked(added, stops.ledge_point(junction.ledge), width) { continue }
    berths = [Berth { ..near, rail: first }, Berth { ..far, rail: second }]
    standing.push(Junction { ledge: junction.ledge, berths })
  }

  standing
}

// No arm reaches over a third rail to get to a junction.
fn is_blocked(tracks: [Track], middle: Vec2, width: F32) -> Bool {
  tracks.any(other => other.nearest(middle).distance < width * 0.45)
}

// After those that are already `standing`, the narrowest crossings come first. Each keeps others
// from being built near it.
fn junctions_between(
  tracks: [Track],
  first: Int,
  second: Int,
  standing: [Junction],
) -> List<Junction> {
  proved require every junction in standing { junction.is_on(tracks) }
  claim every junction in result { junction.is_on(tracks) }

  var junctions = standing.filter(
    junction => junction.berths.all(berth => berth.rail == first or berth.rail == second)
  )
  for start in tracks[first].points.sorted_by(
    point => tracks[second].nearest(point).distance.to_int_clamped()
  ) {
    across = tracks[second].nearest(start)
    if across.distance > 2 * reach { break }
    middle = start.mix(tracks[second].point_at(across.notch), 0.5)
    is_crowded =
      junctions.any(other => (stops.ledge_point(other.ledge) - middle).length() < junction_spacing)
    if is_crowded or not wall.is_open_at(middle, 12) { continue }
    if is_blocked(tracks, middle, across.distance) { continue }

    near = Berth { rail: first, notch: tracks[first].nearest(middle).notch }
    far = Berth { rail: second, notch: across.notch }
    junctions.push(Junction { ledge: stops.ledge_at(middle), berths: [near, far] })
  }

  junctions
}

// ## What can be reached

pub fn Routes.berths_within(self, distance: F32, point: Vec2) -> List<Berth> {
  claim every berth in result { berth.is_on(@tracks) }

  var berths = List<Berth>()
  for rail, laid in @tracks {
    nearest = laid.nearest(point)
    if nearest.distance <= distance { berths.push(Berth { rail, notch: nearest.notch }) }
  }

  berths
}

// A rail only serves a turntable if it can take away what it brings.
fn serves(laid: Track, deck: Deck) -> Bool {
  racks = [stops.turntable_point(deck, :waiting), stops.turntable_point(deck, :played)]
  racks.all(rack => laid.nearest(rack).distance <= turntable_reach)
}

fn rails_that_lead_to(deck: Deck, tracks: [Track], junctions: [Junction]) -> List<Bool> {
  joins = junctions.flat_map(junction => {
    [near, far] = junction.berths
    [(near.rail, far.rail), (far.rail, near.rail)]
  })

  network = Graph.from_edges(tracks.size, joins) else panic("a junction joins rails that exist")
  network.reached(
    List.filled_by(tracks.size, rail => rail).filter(rail => serves(tracks[rail], deck))
  )
}

// Whether `next_leg` would find a way from this record's slot to this turntable.
pub fn Routes.is_in_reach(self, record: Record, deck: Deck) -> Bool {
  for rail, laid in @tracks {
    if @leads_to[Int(deck)][rail] and laid.nearest(record.slot_center()).distance <= reach {
      return true
    }
  }

  false
}

// The turntables that the rails can take this record to. It looks along each rail just once.
pub fn Routes.decks_in_reach(self, record: Record) -> List<Deck> {
  berths = @berths_within(reach, record.slot_center())
  Deck.all.filter(deck => berths.any(berth => @leads_to[Int(deck)][berth.rail]))
}

fn Routes.berths_for(self, record: Record, place: Place) -> List<Berth> {
  claim every berth in result { berth.is_on(@tracks) }

  // Any rail that a junction joins can take a disc from its ledge.
  claim every junction in @junctions {
    if junction.ledge == place {
      every berth in junction.berths { result.has(berth) }
    }
  }

  point = stops.resting_point(record, place)
  match place {
    :turntable(deck, _) =>
      @berths_within(turntable_reach, point).filter(berth => serves(@tracks[berth.rail], deck))
    :slot => @berths_within(reach, point)
    else => {
      var berths = List<Berth>()
      for junction in @junctions {
        if junction.ledge == place { berths.extend(junction.berths) }
      }

      if berths.is_empty() { @berths_within(reach, point) } else { berths }
    }
  }
}

// ## Finding a way

// A place that a disc could be sent to, and how far it would then have left to go.
data Waypoint { place: Place, berths: List<Berth>, cost: Int }

spec fn Routes.can_lead_to(self, goal: Place, waypoint: Waypoint) -> Bool {
  (waypoint.place == goal or @has_junction_at(waypoint.place))
    and every berth in waypoint.berths { berth.is_on(@tracks) }
}

data Hop { from: Berth, to: Stop, cost: Int }

// The first leg from one place to another, and the rail that it runs along.
pub fn Routes.next_leg(self, record: Record, from: Place, goal: Place) -> (Int, Leg)? {
  // A leg starts where the record is, stays on its rail, and ends at the goal or at a junction.
  claim if result is some((rail, leg)) {
    leg.record == record
      and leg.from.place == from
      and (leg.to.place == goal or @has_junction_at(leg.to.place))
      and Berth { rail, notch: leg.from.notch }.is_on(@tracks)
      and Berth { rail, notch: leg.to.notch }.is_on(@tracks)
  }

  berths = @berths_for(record, from)
  if berths.is_empty() { return none }
  hop = try best_hop(berths, @waypoints_to(record, goal).filter(waypoint => waypoint.place != from))
  (hop.from.rail, Leg { record, from: Stop { place: from, notch: hop.from.notch }, to: hop.to })
}

// This is Dijkstra's search, outward from the goal.
fn Routes.waypoints_to(self, record: Record, goal: Place) -> List<Waypoint> {
  claim every waypoint in result { @can_lead_to(goal, waypoint) }

  var settled: List<Waypoint> = [
    Waypoint { place: goal, berths: @berths_for(record, goal), cost: 0 },
  ]
  var others = @junctions.map(junction => Waypoint {
    place: junction.ledge,
    berths: junction.berths,
    cost: no_way,
  })

  loop {
    invariant every waypoint in others { @can_lead_to(goal, waypoint) }

    for edit other in others {
      if best_hop(other.berths, settled[settled.size - 1..]) is some(hop) {
        other.cost = min(other.cost, hop.cost)
      }
    }

    others.sort_by(other => -other.cost)
    nearest = others.pop() else return settled
    if nearest.cost == no_way { return settled }
    settled.push(nearest)
  }
}

fn best_hop(berths: [Berth], waypoints: [Waypoint]) -> Hop? {
  claim if result is some(hop) {
    berths.has(hop.from) and any waypoint in waypoints {
      waypoint.place == hop.to.place
        and waypoint.berths.has(Berth { rail: hop.from.rail, notch: hop.to.notch })
    }
  }

  var best: Hop? = none
  for from in berths {
    for waypoint in waypoints {
      to = waypoint.berths.first_where(berth => berth.rail == from.rail) else continue
      cost = (to.notch - from.notch).abs() + transfer_cost + waypoint.cost
      if cost < (best?.cost else no_way) {
        best = Hop { from, to: Stop { place: waypoint.place, notch: to.notch }, cost }
      }
    }
  }

  best
}
