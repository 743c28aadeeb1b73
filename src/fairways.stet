// What a plan has to be. Nothing here is built into the program.
import ./clearances { is_on_route }
import ./edits { covers }
import ./geometry { Area, Heading, Spot }
import ./legs
import ./soundings { answer_at }
import ./soundness { steps }
import ./waters { open_water }
import ./waves { Patch }

pub spec fn room_of(whole: Patch, avoided: [Area], spot: Spot) -> Int {
  opaque
  if not whole.area.has(spot) or covers(avoided, spot) { return 0 }
  if answer_at(whole, spot) is some(nearest) { nearest.distance } else { open_water }
}

// The cells that a route may touch, if it's to keep a clearance.
pub spec data Fairway { whole: Patch, avoided: List<Area>, kept: Int }

pub spec fn Fairway.has(self, spot: Spot) -> Bool { room_of(@whole, @avoided, spot) >= @kept }

pub spec fn Fairway.step(self, from: Spot, heading: Heading) -> Spot? {
  if from.next(heading) is some(next) and @has(next) { next } else { none }
}

pub spec fn Fairway.has_leg(self, from: Spot, to: Spot) -> Bool {
  every cell: Spot {
    if legs.touches(from, to, cell) { @has(cell) }
  }
}

pub spec fn Fairway.has_route(self, from: Spot, to: Spot, waypoints: [Spot]) -> Bool {
  waypoints.first() == from
    and waypoints.last() == to
    and @has(from)
    and every leg in 1..waypoints.size { @has_leg(waypoints[leg - 1], waypoints[leg]) }
}

pub spec fn length_of(waypoints: [Spot]) -> Int {
  last = waypoints.size - 1
  if last <= 0 {
    0
  } else {
    length_of(waypoints[..last]) + steps(waypoints[last - 1], waypoints[last])
  }
}

pub spec fn Fairway.is_shortest(self, from: Spot, to: Spot, waypoints: [Spot]) -> Bool {
  @has_route(from, to, waypoints) and every other: List<Spot> {
    if @has_route(from, to, other) { length_of(other) >= length_of(waypoints) }
  }
}

pub spec fn Fairway.has_no_route(self, from: Spot, to: Spot) -> Bool {
  every waypoints: List<Spot> { not @has_route(from, to, waypoints) }
}

// The route stays on the chart, and touches no shoal and no avoided cell.
pub spec fn is_safe(whole: Patch, avoided: [Area], waypoints: [Spot]) -> Bool {
  every cell: Spot {
    if is_on_route(waypoints, cell) {
      whole.area.has(cell) and not whole.is_shoal(cell) and not covers(avoided, cell)
    }
  }
}

pub proof fn a_route_in_a_fairway_is_safe(way: Fairway, from: Spot, to: Spot, waypoints: [Spot]) {
  require way.has_route(from, to, waypoints), way.kept >= 1
  claim is_safe(way.whole, way.avoided, waypoints)

  prove every cell: Spot {
    if is_on_route(waypoints, cell) { way.has(cell) }
  }
}
