// Chooses the route for one stage of a trip.
//
// A leg touches a chain of neighboring cells that's just as long as it is, and each step of such a
// chain is a leg. So the best chain of cells is as wide and as short as the best route.
import ./coasts { are_joined }
import ./fairways { Fairway, goes_by_the_shoals, is_safe, is_tightest_of, is_widest }
import ./geometry { Area, Spot }
import ./routes { Clearance, Waypoints }
import ./sights { is_clear }
import ./tracks { shortest_route }
import ./walks
import ./waters { Room, Waters, open_water }
import ./waves { Patch }

pub type LeastClearance = Int where it >= 1

pub type Plan =
  | route(Waypoints, Clearance)
  | too_tight(widest: Clearance)  // No route keeps the clearance that was asked for.
  | no_way(is_settled: Bool)

pub spec fn Plan.is_settled(self) -> Bool {
  match self {
    :route(_, clearance) | :too_tight(clearance) => clearance.is_settled
    :no_way(is_settled) => is_settled
  }
}

// What a stage has to get, by what the cells hold so far.
pub spec fn is_best(
  whole: Patch,
  avoided: List<Area>,
  from: Spot,
  to: Spot,
  least: LeastClearance?,
  found: Plan,
) -> Bool {
  way = Fairway { whole, avoided, kept: min(least else 1, open_water) }
  match found {
    :route(waypoints, clearance) if least is none =>
      is_widest(whole, avoided, from, to, waypoints, clearance.tightest)
    :route(waypoints, clearance) =>
      way.is_shortest(from, to, waypoints) and is_tightest_of(whole, waypoints, clearance.tightest)
    :too_tight(clearance) => way.has_no_route(from, to) and any waypoints: Waypoints {
      is_widest(whole, avoided, from, to, waypoints, clearance.tightest)
    }
    :no_way(_) => Fairway { ..way, kept: 1 }.has_no_route(from, to)
  }
}

// The shortest route that keeps `least`, or if that's none, the shortest of the widest.
pub fn plan(edit waters: Waters, from: Spot, to: Spot, least: LeastClearance?) -> Plan {
  spec whole = (old waters).sea.whole()
  claim if succeeds { waters.is_same_as(old waters) }

  // A pilot is never sent over a shoal or an avoided cell, even while work is pending.
  claim if succeeds and waters.sea.is_faithful() and result is :route(waypoints, _) {
    waypoints.first() == from
      and waypoints.last() == to
      and is_safe(whole, waters.avoided, waypoints)
  }

  claim if succeeds and waters.sea.is_faithful() {
    is_best(whole, waters.avoided, from, to, least, result)
  }

  claim if succeeds { result.is_settled() == waters.sea.is_settled() }

  // So a settled plan is the best for the shoals that are really there.
  claim if succeeds and waters.sea.is_faithful() and waters.sea.is_valid() and result.is_settled() {
    goes_by_the_shoals(whole, waters.avoided)
  } by {
    fairways.a_settled_chart_goes_by_the_shoals(whole, waters.avoided)
  }

  waters.forget_rooms()

  proof fairways.a_route_has_its_ends(waters.fairway(1), from, to)

  // Neither stop's tile is needed to say so.
  if waters.bars(from) or waters.bars(to) { return :no_way(waters.is_settled()) }

  // Open water meets any clearance.
  if least is some(asked)
      and shortest(edit waters, from, to, min(asked, open_water)) is some(found) {
    return :route(found, waters.clearance(found))
  }

  (found, clearance) = widest(edit waters, from, to) else return :no_way(waters.is_settled())
  if least is none { :route(found, clearance) } else { :too_tight(clearance) }
}

fn shortest(edit waters: Waters, from: Spot, to: Spot, kept: Room) -> Waypoints? {
  spec way = (old waters).fairway(kept)
  claim if succeeds { waters.is_same_as(old waters) }
  claim if succeeds and waters.sea.is_faithful() and result is some(found) {
    way.is_shortest(from, to, found)
  }

  claim if succeeds and waters.sea.is_faithful() and result is none { way.has_no_route(from, to) }

  proof walks.routes_are_no_better(way, from, to, 0)
  if is_clear(edit waters, from, to, kept) {
    return if from == to { [from] } else { [from, to] }
  }

  if not are_joined(edit waters, from, to, kept) { return none }
  shortest_route(edit waters, from, to, kept)
}

fn widest(edit waters: Waters, from: Spot, to: Spot) -> (Waypoints, Clearance)? {
  spec way = (old waters).fairway(1)
  claim if succeeds { waters.is_same_as(old waters) }
  claim if succeeds and result is some((_, clearance)) {
    clearance.is_settled == waters.sea.is_settled()
  }

  claim if succeeds and waters.sea.is_faithful() {
    if result is some((found, clearance)) {
      way.has_route(from, to, found)
        and is_widest(way.whole, way.avoided, from, to, found, clearance.tightest)
    } else {
      way.has_no_route(from, to)
    }
  }

  // No route is wider than its ends, and most are no narrower.
  var kept = min(waters.room_at(from), waters.room_at(to))
  proof fairways.a_route_has_its_ends(Fairway { ..way, kept: kept + 1 }, from, to)
  if kept == 0 { return none }

  found = shortest(edit waters, from, to, kept) else {
    kept = try most_room(edit waters, from, to, kept)
    shortest(edit waters, from, to, kept) else panic("the ends are joined")
  }

  clearance = waters.clearance(found)
  proof if waters.sea.is_faithful() {
    fairways.a_route_keeps_just_its_clearance(
      Fairway { ..way, kept },
      from,
      to,
      found,
      clearance.tightest,
    )
  }

  (found, clearance)
}

// The largest clearance that any route keeps, given one that none does.
fn most_room(edit waters: Waters, from: Spot, to: Spot, beyond: Room) -> Room? {
  spec way = (old waters).fairway(1)
  claim if succeeds { waters.is_same_as(old waters) and result != 0 }
  claim if succeeds
      and waters.sea.is_faithful()
      and Fairway { ..way, kept: beyond }.has_no_route(from, to) {
    Fairway { ..way, kept: (result else 0) + 1 }.has_no_route(from, to)
  }

  proof walks.routes_are_no_better(way, from, to, 0)
  if not are_joined(edit waters, from, to, 1) { return none }

  var kept = 1, too_much = beyond
  while too_much - kept > 1 {
    invariant if waters.sea.is_faithful()
        and Fairway { ..way, kept: beyond }.has_no_route(from, to) {
      Fairway { ..way, kept: too_much }.has_no_route(from, to)
    }

    middle = (kept + too_much) / 2
    proof walks.routes_are_no_better(Fairway { ..way, kept: middle }, from, to, 0)
    if are_joined(edit waters, from, to, middle) { kept = middle } else { too_much = middle }
  }

  kept
}
