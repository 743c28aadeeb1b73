// A walk goes a step at a time through a fairway. The searches reason about walks, and every route
// has one that's just as long. Nothing here is built into the program.
import ./fairways { Fairway, length_of }
import ./geometry { Spot }
import ./legs { touches }
import ./soundness { steps }

// A number of steps, with no limit.
pub spec data Count { value: Int }

pub spec fn reaches(way: Fairway, from: Spot, to: Spot, count: Int) -> Bool {
  decreases count

  if not way.has(to) { return false }
  if count <= 0 { return count == 0 and from == to }
  any before: Spot {
    steps(before, to) == 1 and reaches(way, from, before, count - 1)
  }
}

pub spec fn joins(way: Fairway, from: Spot, to: Spot) -> Bool {
  opaque
  any count: Count { reaches(way, from, to, count.value) }
}

// No walk takes fewer steps than this.
pub spec fn needs(way: Fairway, from: Spot, to: Spot, least: Int) -> Bool {
  opaque
  every count: Count {
    if reaches(way, from, to, count.value) { count.value >= least }
  }
}

pub proof fn a_walk_counts(way: Fairway, from: Spot, to: Spot, count: Count, least: Int) {
  require reaches(way, from, to, count.value)
  claim joins(way, from, to)
  claim if needs(way, from, to, least) { count.value >= least }
}

pub proof fn a_walk_is_no_shorter_than_a_leg(way: Fairway, from: Spot, to: Spot, count: Int) {
  require reaches(way, from, to, count)
  claim count >= steps(from, to) and way.has(from) and way.has(to)
  decreases count

  prove every before: Spot {
    if count > 0 and reaches(way, from, before, count - 1) {
      count - 1 >= steps(from, before) and way.has(from)
    }
  } by {
    a_walk_is_no_shorter_than_a_leg(way, from, before, count - 1)
  }
}

// The second walk is taken backward.
proof fn walks_meet(way: Fairway, a: Spot, b: Spot, middle: Spot, first: Int, second: Int) {
  require reaches(way, a, middle, first), reaches(way, b, middle, second)
  claim reaches(way, a, b, first + second)
  decreases second

  prove every before: Spot {
    if second > 0 and steps(before, middle) == 1 and reaches(way, b, before, second - 1) {
      reaches(way, a, b, first + second)
    }
  } by {
    walks_meet(way, a, b, before, first + 1, second - 1)
  }
}

pub proof fn joined_through(way: Fairway, a: Spot, middle: Spot, b: Spot) {
  require joins(way, a, middle), joins(way, b, middle)
  claim joins(way, a, b)

  prove every first: Count, second: Count {
    if reaches(way, a, middle, first.value) and reaches(way, b, middle, second.value) {
      joins(way, a, b)
    }
  } by {
    walks_meet(way, a, b, middle, first.value, second.value)
  }
}

pub proof fn joined_both_ways(way: Fairway, a: Spot, b: Spot) {
  require joins(way, a, b)
  claim joins(way, b, a) and way.has(a) and way.has(b)

  joined_through(way, b, b, a)
}

pub proof fn needed_both_ways(way: Fairway, a: Spot, b: Spot, least: Int) {
  require needs(way, a, b, least)
  claim needs(way, b, a, least)

  prove every count: Count {
    if reaches(way, b, a, count.value) { count.value >= least }
  } by {
    walks_meet(way, a, b, a, 0, count.value)
  }
}

proof fn one_more_step(way: Fairway, from: Spot, spot: Spot, next: Spot) {
  require joins(way, from, spot), steps(spot, next) == 1, way.has(next)
  claim joins(way, from, next)

  prove every count: Count {
    if reaches(way, from, spot, count.value) { joins(way, from, next) }
  } by {
    a_walk_counts(way, from, next, Count { value: count.value + 1 }, 0)
  }
}

pub proof fn going_on(way: Fairway, from: Spot, spot: Spot, next: Spot) {
  require joins(way, from, spot)
  claim if joins(way, spot, next) or (steps(spot, next) == 1 and way.has(next)) {
    joins(way, from, next)
  }

  if joins(way, spot, next) {
    joined_both_ways(way, spot, next)
    joined_through(way, from, spot, next)
  } else if steps(spot, next) == 1 and way.has(next) {
    one_more_step(way, from, spot, next)
  }
}

proof fn a_leg_has_a_walk(way: Fairway, start: Spot, count: Int, from: Spot, to: Spot, cell: Spot) {
  require reaches(way, start, from, count), way.has_leg(from, to), touches(from, to, cell)
  claim reaches(way, start, cell, count + steps(from, cell))
  decreases steps(from, cell)

  if cell != from {
    legs.a_leg_is_a_chain(from, to, cell)
    prove every before: Spot {
      if legs.follows(from, to, before, cell) {
        reaches(way, start, cell, count + steps(from, cell))
      }
    } by {
      a_leg_has_a_walk(way, start, count, from, to, before)
    }
  }
}

proof fn a_route_has_a_walk(way: Fairway, from: Spot, to: Spot, waypoints: [Spot]) {
  require way.has_route(from, to, waypoints)
  claim reaches(way, from, to, length_of(waypoints))
  decreases waypoints.size

  last = waypoints.size - 1
  if last > 0 {
    a_route_has_a_walk(way, from, waypoints[last - 1], waypoints[..last])
    a_leg_has_a_walk(way, from, length_of(waypoints[..last]), waypoints[last - 1], to, to)
  }
}

pub proof fn routes_are_no_better(way: Fairway, from: Spot, to: Spot, least: Int) {
  claim every other: List<Spot> {
    if way.has_route(from, to, other) {
      joins(way, from, to)
        and length_of(other) >= steps(from, to)
        and (length_of(other) >= least or not needs(way, from, to, least))
    }
  } by {
    a_route_has_a_walk(way, from, to, other)
    a_walk_is_no_shorter_than_a_leg(way, from, to, length_of(other))
  }
}
