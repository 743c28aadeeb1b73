// A route is a list of waypoints, joined by straight legs. Its clearance is the least distance of
// any cell that it touches.
import ./chart { Chart }
import ./geometry { Spot }
import ./legs { cells_of_leg }
import ./soundings { Nearest, Probe, batch_size, nearest_to, safe_among }

pub type Waypoints = List<Spot> where it.size > 0

// `place` counts the cells along the route. Of several that are equally tight, this is the first.
pub data Tightest { place: Int, spot: Spot, nearest: Nearest }

// A settled clearance with no tightest spot means that the chart has no shoals.
pub data Clearance { tightest: Tightest?, is_settled: Bool }

// Passes on the route's cells a few at a time, with the place of the first of them.
fn each_stretch<E>(waypoints: Waypoints, visit: fn(Int, [Spot]) fails E) {
  visit(0, waypoints[..1])
  var place = 1
  for leg in 1..waypoints.size {
    for stretch in cells_of_leg(waypoints[leg - 1], waypoints[leg]).chunks(batch_size) {
      visit(place, stretch)
      place += stretch.size
    }
  }
}

pub fn clearance(edit sea: Chart, waypoints: Waypoints) -> Clearance {
  for waypoint in waypoints { sea.check_has(waypoint) }

  tightest = find_tightest(edit sea, waypoints)
  is_settled =
    sea.is_settled() or (tightest is some(found) and not is_threatened(edit sea, waypoints, found))
  Clearance { tightest, is_settled }
}

fn find_tightest(edit sea: Chart, waypoints: Waypoints) -> Tightest? {
  var tightest: Tightest? = none
  each_stretch(
    waypoints,
    (first_place, stretch) => for offset, spot in stretch {
      nearest = nearest_to(edit sea, spot) else continue
      if tightest is some(held) and held.nearest.distance <= nearest.distance { continue }
      tightest = Tightest { place: first_place + offset, spot, nearest }
    },
  )

  tightest
}

// A wave may change the route's other cells, so long as none becomes the tightest.
fn is_threatened(edit sea: Chart, waypoints: Waypoints, tightest: Tightest) -> Bool {
  var has_threat = false
  each_stretch(waypoints, (first_place, stretch) => if not has_threat {
    probes = List.filled_by(stretch.size, offset => {
      // An earlier cell would take over by a tie.
      is_earlier = first_place + offset < tightest.place
      Probe { spot: stretch[offset], distance: tightest.nearest.distance + Int(is_earlier) }
    })

    has_threat = safe_among(edit sea, probes).size < probes.size
  })

  has_threat
}
