// What a route's clearance has to be, and why a settled one can be trusted. Nothing here is built
// into the program.
import ./exactness { is_out_of_reach, is_settled, stays_at_least }
import ./geometry { Spot }
import ./legs { cells_of_leg, touches }
import ./routes { Clearance, Tightest }
import ./soundings { answer_at, is_right }
import ./soundness { is_sound, steps }
import ./stepping { leads_to }
import ./waves { Patch }

pub spec fn is_on_route(waypoints: [Spot], cell: Spot) -> Bool {
  waypoints.first() == cell
    or any leg in 1..waypoints.size { touches(waypoints[leg - 1], waypoints[leg], cell) }
}

// This is what a fresh calculation gives. No shoal is nearer to any cell that the route touches.
pub spec fn is_right_clearance(whole: Patch, waypoints: [Spot], found: Tightest?) -> Bool {
  tightest = found else return every other: Spot { not whole.is_shoal(other) }
  is_on_route(waypoints, tightest.spot)
    and is_right(whole, tightest.spot, tightest.nearest)
    and every cell: Spot, shoal: Spot {
      if is_on_route(waypoints, cell) and whole.is_shoal(shoal) {
        steps(cell, shoal) >= tightest.nearest.distance
      }
    }
}

// The cells in the order that they're passed.
pub spec fn route_cells(waypoints: [Spot]) -> [Spot] {
  opaque

  claim every cell: Spot { result.has(cell) == is_on_route(waypoints, cell) }

  last = waypoints.size - 1
  if last <= 0 { return waypoints }
  route_cells(waypoints[..last]) + cells_of_leg(waypoints[last - 1], waypoints[last])
}

pub proof fn a_leg_has_its_place(waypoints: [Spot], leg: Int) {
  require 1 <= leg < waypoints.size
  claim route_cells(waypoints[..leg + 1])
    == route_cells(waypoints[..leg]) + cells_of_leg(waypoints[leg - 1], waypoints[leg])
  claim route_cells(waypoints[..leg + 1]).is_prefix_of(route_cells(waypoints))
}

// What a cell has to get below, to take over from the tightest one. An earlier cell wins a tie.
spec fn bar(tightest: Tightest, place: Int) -> Int {
  tightest.nearest.distance + if place < tightest.place { 1 } else { 0 }
}

// Of the route's first `count` cells, `found` is the first with the least distance so far.
pub spec fn is_tightest(whole: Patch, route: [Spot], count: Int, found: Tightest?) -> Bool {
  if not (0 <= count <= route.size) { return false }
  if not (every place in 0..count { whole.area.has(route[place]) }) { return false }

  tightest = found else return every place in 0..count { answer_at(whole, route[place]) is none }
  0 <= tightest.place < count
    and route[tightest.place] == tightest.spot
    and answer_at(whole, tightest.spot) == tightest.nearest
    and every place in 0..count {
      if answer_at(whole, route[place]) is some(nearest) {
        nearest.distance >= bar(tightest, place)
      }
    }
}

// No wave could make any of the route's first `count` cells the tightest, or change the one that
// is.
pub spec fn is_safe_up_to(whole: Patch, route: [Spot], count: Int, tightest: Tightest) -> Bool {
  0 <= count <= route.size
    and every place in 0..count { is_out_of_reach(whole, route[place], bar(tightest, place)) }
}

// What a query of this route has to say.
pub spec fn is_clearance(whole: Patch, route: [Spot], found: Clearance) -> Bool {
  is_safe = found.tightest is some(tightest) and is_safe_up_to(whole, route, route.size, tightest)
  is_tightest(whole, route, route.size, found.tightest)
    and found.is_settled == (is_settled(whole) or is_safe)
}

pub proof fn a_settled_clearance_is_right(whole: Patch, waypoints: [Spot], found: Clearance) {
  require is_sound(whole), waypoints.size > 0
  require is_clearance(whole, route_cells(waypoints), found), found.is_settled
  claim is_right_clearance(whole, waypoints, found.tightest)

  route = route_cells(waypoints)
  prove route.has(waypoints[0])
  if found.tightest is some(tightest) {
    if whole.at(tightest.spot) is some(cell) {
      exactness.an_unthreatened_answer_is_exact(whole, tightest.spot, cell)
    }

    prove every place in 0..route.size {
      every shoal: Spot {
        if whole.is_shoal(shoal) { steps(route[place], shoal) >= bar(tightest, place) }
      }
    } by {
      nothing_is_hidden(whole, route[place], bar(tightest, place))
    }
  } else {
    exactness.a_settled_patch_is_exact(whole, route[0])
  }
}

proof fn nothing_is_hidden(whole: Patch, spot: Spot, distance: Int) {
  require is_sound(whole), whole.area.has(spot), is_out_of_reach(whole, spot, distance)
  require not (answer_at(whole, spot) is some(nearest) and nearest.distance < distance)
  claim every shoal: Spot {
    if whole.is_shoal(shoal) { steps(spot, shoal) >= distance }
  } by {
    if steps(shoal, spot) < distance { exactness.a_shoal_is_noticed(whole, shoal, spot, distance) }
  }
}

// After any more steps of the waves, the same query gives the same settled answer.
pub proof fn a_settled_clearance_lasts(
  whole: Patch,
  later: Patch,
  count: Int,
  route: [Spot],
  found: Clearance,
  found_later: Clearance,
) {
  require is_sound(whole), leads_to(whole, later, whole.area, count)
  require is_clearance(whole, route, found),
    found.is_settled,
    is_clearance(later, route, found_later)
  claim found_later == found

  if is_settled(whole) {
    exactness.a_settled_patch_stays_so(whole, later, whole.area, count)
  }

  if found.tightest is some(tightest) and whole.at(tightest.spot) is some(cell) {
    prove is_safe_up_to(whole, route, route.size, tightest)
    exactness.an_unthreatened_answer_lasts(whole, later, whole.area, count, tightest.spot, cell)
    prove every place in 0..route.size {
      stays_at_least(later, route[place], bar(tightest, place))
    } by {
      exactness.a_lower_bound_lasts(
        whole,
        later,
        whole.area,
        count,
        route[place],
        bar(tightest, place),
      )
    }
  }
}
