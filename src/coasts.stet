// Whether there's any way between two spots, through cells that have enough room.
//
// The two ends step toward each other. When both are blocked, they follow the coasts of what's in
// the way until one gets nearer. A coast that leads all the way around without getting nearer
// parts them. So this takes as long as the coasts are, however much water lies between them.
import ./fairways { Fairway }
import ./geometry { Heading, Spot }
import ./parting { first_corner, is_coast, is_shore, last_corner }
import ./soundness { steps }
import ./walks { joins }
import ./waters { Room, Waters }

// A cell that has enough room, and a side of it where the next cell hasn't.
pub data Shore { spot: Spot, side: Heading }

pub fn are_joined(edit waters: Waters, from: Spot, to: Spot, kept: Room) -> Bool {
  spec way = (old waters).fairway(kept)
  claim if succeeds { waters.is_same_as(old waters) }
  claim if succeeds and waters.sea.is_faithful() { result == joins(way, from, to) }

  proof if joins(way, from, to) { walks.joined_both_ways(way, from, to) }
  if waters.room_at(from) < kept or waters.room_at(to) < kept { return false }

  var a = from, b = to
  while a != b {
    invariant if waters.sea.is_faithful() { joins(way, from, a) and joins(way, to, b) }

    proof if waters.sea.is_faithful() { the_ends_stand_in(way, from, to, a, b) }
    if waters.step(a, a.heading_to(b), kept) is some(next) {
      a = next
    } else if waters.step(b, b.heading_to(a), kept) is some(next) {
      b = next
    } else {
      (a, b) = go_around(edit waters, a, b, kept) else return false
    }
  }

  true
}

proof fn the_ends_stand_in(way: Fairway, from: Spot, to: Spot, a: Spot, b: Spot) {
  require joins(way, from, a), joins(way, to, b)
  claim way.has(a) and way.has(b) and (joins(way, a, b) or not joins(way, from, to))
  claim every next: Spot {
    if joins(way, a, next) or (steps(a, next) == 1 and way.has(next)) { joins(way, from, next) }
  } by {
    walks.going_on(way, from, a, next)
  }

  claim every next: Spot {
    if joins(way, b, next) or (steps(b, next) == 1 and way.has(next)) { joins(way, to, next) }
  }

  walks.joined_both_ways(way, from, a)
}

// Returns two spots that are nearer to each other, each joined to one of these, or none if these
// are parted. Any of the four ways along the coasts may be far shorter than the others, as when one
// end is in a small berth, so they take turns.
fn go_around(edit waters: Waters, a: Spot, b: Spot, kept: Room) -> (Spot, Spot)? {
  spec way = (old waters).fairway(kept)
  spec are_blocked = a != b
    and is_shore(way, Shore { spot: a, side: a.heading_to(b) })
    and is_shore(way, Shore { spot: b, side: b.heading_to(a) })
  claim if succeeds { waters.is_same_as(old waters) }
  claim if succeeds and waters.sea.is_faithful() and are_blocked {
    if result is some((near_a, near_b)) {
      joins(way, a, near_a) and joins(way, b, near_b)
    } else {
      not joins(way, a, b)
    }
  }

  proof if are_blocked { walks.a_spot_joins_itself(way, a) }

  var from_a = Lookout.new(a, b), from_b = Lookout.new(b, a)
  loop {
    invariant from_a.start.spot == a
      and from_a.target == b
      and from_b.start.spot == b
      and from_b.target == a
    invariant if waters.sea.is_faithful() and are_blocked {
      from_a.is_on_coast(way) and from_b.is_on_coast(way)
    }

    match from_a.go_on(edit waters, kept) {
      :nearer(spot) => return (spot, b)
      :parted => return none
      :unknown => {}
    }

    proof if joins(way, a, b) { walks.joined_both_ways(way, a, b) }
    match from_b.go_on(edit waters, kept) {
      :nearer(spot) => return (a, spot)
      :parted => return none
      :unknown => {}
    }
  }
}

// Follows a coast both ways from a spot that's blocked on its way to `target`.
type Lookout {
  start: Shore,
  target: Spot,
  clockwise: Shore,
  counterclockwise: Shore,
  // The shores from `start` to `clockwise`.
  passed: ProofOnly<List<Shore>>,
}

type Finding = nearer(Spot) | parted | unknown

fn Lookout.new(from: Spot, target: Spot) -> Lookout {
  start = Shore { spot: from, side: from.heading_to(target) }
  Lookout { start, target, clockwise: start, counterclockwise: start, passed: proof_only([start]) }
}

spec fn Lookout.is_on_coast(self, way: Fairway) -> Bool {
  @start.spot != @target
    and @start.side == @start.spot.heading_to(@target)
    and is_coast(way, @passed, @target)
    and @passed.first() == @start
    and @passed.last() == @clockwise
    and joins(way, @start.spot, @clockwise.spot)
    and joins(way, @start.spot, @counterclockwise.spot)
}

fn Lookout.go_on(edit self, edit waters: Waters, kept: Room) -> Finding {
  spec way = (old waters).fairway(kept)
  claim if succeeds {
    waters.is_same_as(old waters) and @start == old @start and @target == old @target
  }

  claim if succeeds and waters.sea.is_faithful() and (old self).is_on_coast(way) {
    match result {
      :nearer(spot) => joins(way, @start.spot, spot)
      :parted => not joins(way, @start.spot, @target)
      :unknown => @is_on_coast(way)
    }
  }

  @clockwise = follow(edit waters, @clockwise, true, kept)
  @counterclockwise = follow(edit waters, @counterclockwise, false, kept)
  if @clockwise == @start {
    proof if waters.sea.is_faithful() and (old self).is_on_coast(way) {
      parting.a_closed_coast_parts(way, @passed, @start.spot, @target)
    }

    return :parted
  }

  for shore in [@clockwise, @counterclockwise] {
    if shore.spot.steps_to(@target) < @start.spot.steps_to(@target) { return :nearer(shore.spot) }
  }

  @passed = proof_only(@passed + [@clockwise])
  :unknown
}

// The next shore along a coast. Cells that meet only at a corner are one coast, as a leg can't slip
// between them.
fn follow(edit waters: Waters, shore: Shore, is_clockwise: Bool, kept: Room) -> Shore {
  spec way = (old waters).fairway(kept)
  claim if succeeds { waters.is_same_as(old waters) }
  claim if succeeds and waters.sea.is_faithful() and is_clockwise and is_shore(way, shore) {
    is_shore(way, result) and first_corner(result) == last_corner(shore)
  }

  claim every from: Spot {
    if succeeds and waters.sea.is_faithful() and joins(way, from, shore.spot) {
      joins(way, from, result.spot)
    }
  } by {
    if way.step(shore.spot, shore.side.turned(is_clockwise)) is some(ahead) {
      walks.going_on(way, from, ahead, result.spot)
    }
  }

  along = shore.side.turned(is_clockwise)
  ahead = waters.step(shore.spot, along, kept) else return Shore { ..shore, side: along }
  around = waters.step(ahead, shore.side, kept) else return Shore { ..shore, spot: ahead }
  Shore { spot: around, side: shore.side.turned(not is_clockwise) }
}
