// The fresh calculation that tests compare with. It shares no arithmetic with the program.
import ./geometry { Area, Spot }
import ./waves { Patch }

pub fn steps_between(a: Spot, b: Spot) -> Int {
  max(a.x, b.x) - min(a.x, b.x) + max(a.y, b.y) - min(a.y, b.y)
}

pub fn fresh_distance(shoals: [Spot], spot: Spot) -> Int? {
  shoals.map(shoal => steps_between(shoal, spot)).min()
}

pub fn expect_exact(patch: Patch, shoals: [Spot]) {
  for spot in patch.area.spots() {
    expect patch.at(spot)?.distance == fresh_distance(shoals, spot)
    if patch.at(spot) is some(cell) {
      expect cell.state == :resting and shoals.has(cell.nearest)
      expect steps_between(spot, cell.nearest) == cell.distance
    }
  }
}

// Whether the line between two cells' centers touches a third cell, if only at a corner.
pub fn leg_touches(from: Spot, to: Spot, cell: Spot) -> Bool {
  if not (min(from.x, to.x) <= cell.x <= max(from.x, to.x)) { return false }
  if not (min(from.y, to.y) <= cell.y <= max(from.y, to.y)) { return false }

  // Which side of the line each of its corners is on, in half cells.
  sides = [(-1, -1), (-1, 1), (1, -1), (1, 1)].map(((across, down)) => {
    (2 * (cell.x - from.x) + across) * (to.y - from.y)
      - (2 * (cell.y - from.y) + down) * (to.x - from.x)
  })

  sides.any(side => side <= 0) and sides.any(side => side >= 0)
}

// The fewest steps from one of the open cells to each other one that it's joined to.
pub fn flood(open: Set<Spot>, from: Spot) -> Map<Spot, Int> {
  var found = Map<Spot, Int>(), front: List<Spot> = [from], steps = 0
  while not front.is_empty() {
    for spot in replace(edit front, []) {
      if not open.has(spot) or found.has(spot) { continue }
      found[spot] = steps
      front.extend([Spot { ..spot, x: spot.x + 1 }, Spot { ..spot, y: spot.y + 1 }])
      if spot.x > 0 { front.push(Spot { ..spot, x: spot.x - 1 }) }
      if spot.y > 0 { front.push(Spot { ..spot, y: spot.y - 1 }) }
    }

    steps += 1
  }

  found
}

pub fn is_leg_open(open: Set<Spot>, from: Spot, to: Spot) -> Bool {
  Area.between(from, to).spots().all(cell => open.has(cell) or not leg_touches(from, to, cell))
}

pub fn length_of(waypoints: [Spot]) -> Int {
  var length = 0
  for leg in 1..waypoints.size { length += steps_between(waypoints[leg - 1], waypoints[leg]) }
  length
}

// The legs touch only open cells, and no waypoint can be skipped.
pub fn expect_steerable(open: Set<Spot>, waypoints: [Spot]) {
  expect open.has(waypoints[0])
  for earlier, from in waypoints {
    for later in earlier + 1..waypoints.size {
      expect from != waypoints[later]
      expect is_leg_open(open, from, waypoints[later]) == (later == earlier + 1)
    }
  }
}

// The length of the shortest route through open cells, by trying every leg.
pub fn shortest_length(open: Set<Spot>, from: Spot, to: Spot) -> Int? {
  if not open.has(from) { return none }

  var lengths = Map.of_pairs([(from, 0)]), done = Set<Spot>()
  loop {
    left = lengths.filter_map((spot, length) => if done.has(spot) { none } else { (spot, length) })
    (spot, length) = try left.min_by(entry => entry.1)
    if spot == to { return length }

    done.add(spot)
    for next in open {
      longer = length + steps_between(spot, next)
      is_better = not (lengths.get(next) is some(known) and known <= longer)
      if is_better and is_leg_open(open, spot, next) { lengths[next] = longer }
    }
  }
}
