// What a plan has to be. Nothing here is built into the program.
import ./clearances { is_on_route, is_tightest, route_cells }
import ./edits { covers }
import ./exactness
import ./geometry { Area, Heading, Spot }
import ./legs
import ./routes { Tightest }
import ./soundings { answer_at }
import ./soundness { is_sound, steps }
import ./waters { open_water }
import ./waves { Patch }

pub spec fn room_of(whole: Patch, avoided: [Area], spot: Spot) -> Int {
  opaque
  if not whole.area.has(spot) or covers(avoided, spot) { return 0 }
  if answer_at(whole, spot) is some(nearest) { nearest.distance } else { open_water }
}

// The cells that a route may touch, if it's to keep a clearance.
pub spec data Fairway { whole: Patch, avoided: List<Area>, kept: Int }

pub spec fn Fairway.has(self, spot: Spot) -> Bool { room_of(@whole, @avoided, spot) >= @kept }

pub spec fn Fairway.step(self, from: Spot, heading: Heading) -> Spot? {
  if from.next(heading) is some(next) and @has(next) { next } else { none }
}

pub spec fn Fairway.has_leg(self, from: Spot, to: Spot) -> Bool {
  every cell: Spot {
    if legs.touches(from, to, cell) { @has(cell) }
  }
}

pub spec fn Fairway.has_route(self, from: Spot, to: Spot, waypoints: [Spot]) -> Bool {
  waypoints.first() == from
    and waypoints.last() == to
    and @has(from)
    and every leg in 1..waypoints.size { @has_leg(waypoints[leg - 1], waypoints[leg]) }
}

pub spec fn length_of(waypoints: [Spot]) -> Int {
  last = waypoints.size - 1
  if last <= 0 {
    0
  } else {
    length_of(waypoints[..last]) + steps(waypoints[last - 1], waypoints[last])
  }
}

pub spec fn Fairway.is_shortest(self, from: Spot, to: Spot, waypoints: [Spot]) -> Bool {
  @has_route(from, to, waypoints) and every other: List<Spot> {
    if @has_route(from, to, other) { length_of(other) >= length_of(waypoints) }
  }
}

pub spec fn Fairway.has_no_route(self, from: Spot, to: Spot) -> Bool {
  every waypoints: List<Spot> { not @has_route(from, to, waypoints) }
}

pub proof fn a_route_has_its_ends(way: Fairway, from: Spot, to: Spot) {
  claim if not (way.has(from) and way.has(to)) { way.has_no_route(from, to) }
}

pub proof fn a_route_runs_both_ways(way: Fairway, from: Spot, to: Spot, waypoints: [Spot]) {
  require way.has_route(from, to, waypoints), way.has(to)
  claim way.has_route(to, from, waypoints.reversed())

  prove every a: Spot, b: Spot, cell: Spot { legs.touches(a, b, cell) == legs.touches(b, a, cell) }
}

// The route stays on the chart, and touches no shoal and no avoided cell.
pub spec fn is_safe(whole: Patch, avoided: [Area], waypoints: [Spot]) -> Bool {
  every cell: Spot {
    if is_on_route(waypoints, cell) {
      whole.area.has(cell) and not whole.is_shoal(cell) and not covers(avoided, cell)
    }
  }
}

// This is the tightest spot that `route` finds.
pub spec fn is_tightest_of(whole: Patch, waypoints: [Spot], found: Tightest?) -> Bool {
  is_tightest(whole, route_cells(waypoints), route_cells(waypoints).size, found)
}

pub spec fn width_of(found: Tightest?) -> Int {
  if found is some(tightest) { tightest.nearest.distance } else { open_water }
}

// No route has more clearance than this one, and none that has as much is shorter.
pub spec fn is_widest(
  whole: Patch,
  avoided: List<Area>,
  from: Spot,
  to: Spot,
  waypoints: [Spot],
  found: Tightest?,
) -> Bool {
  is_tightest_of(whole, waypoints, found)
    and Fairway { whole, avoided, kept: width_of(found) }.is_shortest(from, to, waypoints)
    and Fairway { whole, avoided, kept: width_of(found) + 1 }.has_no_route(from, to)
}

pub proof fn a_route_keeps_just_its_clearance(
  way: Fairway,
  from: Spot,
  to: Spot,
  waypoints: [Spot],
  found: Tightest?,
) {
  require way.has_route(from, to, waypoints),
    way.kept >= 1,
    is_tightest_of(way.whole, waypoints, found)
  claim width_of(found) >= way.kept
  claim if width_of(found) > way.kept {
    Fairway { ..way, kept: way.kept + 1 }.has_route(from, to, waypoints)
  }

  if found is some(tightest) { prove route_cells(waypoints).has(tightest.spot) }
  prove every cell: Spot {
    if is_on_route(waypoints, cell) { room_of(way.whole, way.avoided, cell) >= width_of(found) }
  }
}

// What a fresh calculation gives for a fairway. It depends only on where the shoals are.
pub spec fn goes_by_the_shoals(whole: Patch, avoided: List<Area>) -> Bool {
  every kept in 1..=open_water {
    every spot: Spot {
      Fairway { whole, avoided, kept }.has(spot)
        == (whole.area.has(spot) and not covers(avoided, spot) and every shoal: Spot {
          if whole.is_shoal(shoal) { steps(spot, shoal) >= kept }
        })
    }
  }
}

pub proof fn a_settled_chart_goes_by_the_shoals(whole: Patch, avoided: List<Area>) {
  require is_sound(whole), exactness.is_settled(whole)
  claim goes_by_the_shoals(whole, avoided)

  prove every spot: Spot {
    if whole.area.has(spot) { exactness.is_exact(whole, spot) }
  } by {
    exactness.a_settled_patch_is_exact(whole, spot)
  }
}
