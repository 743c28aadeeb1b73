// A route is a list of waypoints, joined by straight legs. Its clearance is the least distance of
// any cell that it touches.
import ./chart { Chart }
import ./clearances { is_clearance, is_right_clearance, is_safe_up_to, is_tightest, route_cells }
import ./fairways { length_of }
import ./geometry { Spot }
import ./legs { cells_of_leg }
import ./soundings { Nearest, nearest_to }
import ./spot_threats { Probe, batch_size, safe_among }

pub type Waypoints = List<Spot> where it.size > 0

// `place` counts the cells along the route. Of several that are equally tight, this is the first.
pub data Tightest { place: Int, spot: Spot, nearest: Nearest }

// A settled clearance with no tightest spot means that the chart has no shoals.
pub data Clearance { tightest: Tightest?, is_settled: Bool }

pub fn length(waypoints: [Spot]) -> Int {
  claim result == length_of(waypoints)

  var steps = 0
  for leg in 1..waypoints.size {
    invariant steps == length_of(waypoints[..min(leg, waypoints.size)])

    steps += waypoints[leg - 1].steps_to(waypoints[leg])
  }

  steps
}

// Passes on the route's cells a few at a time, with the place of the first of them.
fn each_stretch<E>(waypoints: Waypoints, visit: fn(Int, [Spot]) fails E) {
  visit(0, waypoints[..1])
  var place = 1
  for leg in 1..waypoints.size {
    invariant place == route_cells(waypoints[..leg]).size

    cells = cells_of_leg(waypoints[leg - 1], waypoints[leg])
    spec first_place = place
    proof clearances.a_leg_has_its_place(waypoints, leg)
    for start in 0..cells.size by batch_size {
      invariant place == first_place + min(start, cells.size)

      stretch = cells[start..].first_items(batch_size)
      prove place + stretch.size <= route_cells(waypoints).size
      prove every offset, spot in stretch { spot == route_cells(waypoints)[place + offset] }
      visit(place, stretch)
      place += stretch.size
    }
  }

  prove place == route_cells(waypoints).size
}

pub fn clearance(edit sea: Chart, waypoints: Waypoints) -> Clearance {
  claim if succeeds { sea.is_same_as(old sea) }
  claim if succeeds and sea.is_faithful() and sea.lists_edges() {
    is_clearance(sea.whole(), route_cells(waypoints), result)
  }

  // A pilot is never told that a wrong clearance is settled.
  claim if succeeds and sea.is_faithful() and sea.is_valid() and result.is_settled {
    is_right_clearance(sea.whole(), waypoints, result.tightest)
  } by {
    clearances.a_settled_clearance_is_right(sea.whole(), waypoints, result)
  }

  for waypoint in waypoints { sea.check_has(waypoint) }

  tightest = find_tightest(edit sea, waypoints)
  is_settled =
    sea.is_settled() or (tightest is some(found) and not is_threatened(edit sea, waypoints, found))
  Clearance { tightest, is_settled }
}

pub fn find_tightest(edit sea: Chart, waypoints: Waypoints) -> Tightest? {
  spec route = route_cells(waypoints)
  spec whole = (old sea).whole()
  claim sea.is_same_as(old sea)
  claim if succeeds and sea.is_faithful() { is_tightest(whole, route, route.size, result) }

  var tightest: Tightest? = none
  each_stretch(waypoints, (first_place, stretch) => {
    invariant sea.is_same_as(old sea)
    invariant if sea.is_faithful() { is_tightest(whole, route, first_place, tightest) }

    for offset, spot in stretch {
      invariant sea.is_same_as(old sea)
      invariant if sea.is_faithful() { is_tightest(whole, route, first_place + offset, tightest) }

      nearest = nearest_to(edit sea, spot) else continue
      if tightest is some(held) and held.nearest.distance <= nearest.distance { continue }
      tightest = Tightest { place: first_place + offset, spot, nearest }
    }
  })

  tightest
}

// A wave may change the route's other cells, so long as none becomes the tightest.
fn is_threatened(edit sea: Chart, waypoints: Waypoints, tightest: Tightest) -> Bool {
  spec route = route_cells(waypoints)
  spec whole = (old sea).whole()
  claim if succeeds { sea.is_same_as(old sea) }
  claim if succeeds and sea.is_faithful() and sea.lists_edges() {
    result == not is_safe_up_to(whole, route, route.size, tightest)
  }

  var has_threat = false
  each_stretch(waypoints, (first_place, stretch) => {
    invariant sea.is_same_as(old sea)
    invariant if sea.is_faithful() and sea.lists_edges() {
      has_threat == not is_safe_up_to(whole, route, first_place, tightest)
    }

    if not has_threat {
      probes = List.filled_by(stretch.size, offset => {
        // An earlier cell would take over by a tie.
        is_earlier = first_place + offset < tightest.place
        Probe { spot: stretch[offset], distance: tightest.nearest.distance + Int(is_earlier) }
      })

      has_threat = safe_among(edit sea, probes).size < probes.size
    }
  })

  has_threat
}
