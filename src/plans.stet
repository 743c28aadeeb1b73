// Chooses the route for one stage of a trip.
//
// A leg touches a chain of neighboring cells that's just as long as it is, and each step of such a
// chain is a leg. So the best chain of cells is as wide and as short as the best route.
import ./clearances { is_tightest, route_cells }
import ./coasts { are_joined }
import ./fairways { is_safe }
import ./geometry { Spot }
import ./routes { Clearance, Waypoints }
import ./sights { is_clear, straighten }
import ./tracks { shortest_track }
import ./walks
import ./waters { Room, Waters, open_water }

pub type LeastClearance = Int where it >= 1

pub type Plan =
  | route(Waypoints, Clearance)
  | too_tight(widest: Clearance)  // No route keeps the clearance that was asked for.
  | no_way(is_settled: Bool)

pub spec fn Plan.is_settled(self) -> Bool {
  match self {
    :route(_, clearance) | :too_tight(clearance) => clearance.is_settled
    :no_way(is_settled) => is_settled
  }
}

// The shortest route that keeps `least`, or if that's none, the shortest of the widest.
pub fn plan(edit waters: Waters, from: Spot, to: Spot, least: LeastClearance?) -> Plan {
  spec whole = (old waters).sea.whole()
  claim if succeeds { waters.is_same_as(old waters) }

  // A pilot is never sent over a shoal or an avoided cell, even while work is pending.
  claim if succeeds and waters.sea.is_faithful() and result is :route(waypoints, _) {
    waypoints.first() == from
      and waypoints.last() == to
      and is_safe(whole, waters.avoided, waypoints)
  }

  // The clearance is the one that `route` gives these waypoints.
  claim if succeeds and waters.sea.is_faithful() and result is :route(waypoints, clearance) {
    is_tightest(whole, route_cells(waypoints), route_cells(waypoints).size, clearance.tightest)
  }

  claim if succeeds { result.is_settled() == waters.sea.is_settled() }

  waters.forget_rooms()

  // Neither stop's tile is needed to say so.
  if waters.bars(from) or waters.bars(to) { return :no_way(waters.is_settled()) }

  // Open water meets any clearance.
  if least is some(asked)
      and shortest(edit waters, from, to, min(asked, open_water)) is some(found) {
    return :route(found, waters.clearance(found))
  }

  found = widest(edit waters, from, to) else return :no_way(waters.is_settled())
  clearance = waters.clearance(found)
  if least is none { :route(found, clearance) } else { :too_tight(clearance) }
}

fn shortest(edit waters: Waters, from: Spot, to: Spot, kept: Room) -> Waypoints? {
  spec way = (old waters).fairway(kept)
  claim if succeeds { waters.is_same_as(old waters) }
  claim if succeeds and waters.sea.is_faithful() and result is some(found) {
    way.is_shortest(from, to, found)
  }

  claim if succeeds and waters.sea.is_faithful() and result is none { way.has_no_route(from, to) }

  proof walks.routes_are_no_better(way, from, to, 0)
  if is_clear(edit waters, from, to, kept) {
    return if from == to { [from] } else { [from, to] }
  }

  if not are_joined(edit waters, from, to, kept) { return none }
  proof if waters.sea.is_faithful() { walks.joined_both_ways(way, from, to) }

  track = shortest_track(edit waters, from, to, kept)
  proof walks.routes_are_no_better(way, from, to, track.length)
  waypoints = straighten(edit waters, track.turns, kept)
  if routes.length(waypoints) != track.length { panic("the legs are as short as the track") }
  waypoints
}

fn widest(edit waters: Waters, from: Spot, to: Spot) -> Waypoints? {
  claim if succeeds { waters.is_same_as(old waters) }
  claim if succeeds and waters.sea.is_faithful() and result is some(found) {
    waters.fairway(1).has_route(from, to, found)
  }

  // No route is wider than its ends, and most are no narrower.
  at_ends = min(waters.room_at(from), waters.room_at(to))
  if at_ends == 0 { return none }
  if shortest(edit waters, from, to, at_ends) is some(found) { return found }

  if not are_joined(edit waters, from, to, 1) { return none }

  var kept = 1, too_much = at_ends
  while too_much - kept > 1 {
    middle = (kept + too_much) / 2
    if are_joined(edit waters, from, to, middle) { kept = middle } else { too_much = middle }
  }

  shortest(edit waters, from, to, kept)
}
