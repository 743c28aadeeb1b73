// Whether there's any way between two spots, through cells that have enough room.
//
// The two ends step toward each other. When both are blocked, they follow the coasts of what's in
// the way until one gets nearer. A coast that leads all the way around without getting nearer
// parts them. So this takes as long as the coasts are, however much water lies between them.
//
// Which coasts they meet depends on which end goes first, so a long search tries both.
import ./fairways { Fairway }
import ./geometry { Heading, Spot }
import ./parting { first_corner, is_coast, is_shore, last_corner }
import ./races { Effort, Race, Racer }
import ./soundness { steps }
import ./walks { joins }
import ./waters { Room, Waters }

// A cell that has enough room, and a side of it where the next cell hasn't.
pub data Shore { spot: Spot, side: Heading }

pub fn are_joined(edit waters: Waters, from: Spot, to: Spot, kept: Room) -> Bool {
  spec way = (old waters).fairway(kept)
  claim if succeeds { waters.is_same_as(old waters) }
  claim if succeeds and waters.sea.is_faithful() { result == joins(way, from, to) }

  proof if joins(way, from, to) { walks.joined_both_ways(way, from, to) }
  if waters.room_at(from) < kept or waters.room_at(to) < kept { return false }

  var race = Race {
    forward: Meeting { a: from, b: to },
    backward: Meeting { a: to, b: from },
    steps_apart: from.steps_to(to),
  }

  loop {
    invariant if waters.sea.is_faithful() {
      race.forward.decides(way, joins(way, from, to))
        and race.backward.decides(way, joins(way, from, to))
    }

    if race.next_up().advance(edit waters, kept) is some(answer) { return answer }
  }
}

// Two spots on their way to each other, each of which is joined to one of the ends.
type Meeting {
  a: Spot,
  b: Spot,
  // One from each spot, while both are blocked.
  lookouts: (Lookout, Lookout)? = none,
  spent: Effort = Effort {},
}

// It keeps nothing for a block, so its blocks are just those that it was the first to read.
Meeting is Racer {
  fn effort(self) -> Effort { @spent }
}

// The ends are joined just if these two spots are.
spec fn Meeting.decides(self, way: Fairway, are_ends_joined: Bool) -> Bool {
  way.has(@a)
    and way.has(@b)
    and joins(way, @a, @b) == are_ends_joined
    and if @lookouts is some((from_a, from_b)) {
      from_a.looks(way, @a, @b) and from_b.looks(way, @b, @a)
    } else {
      true
    }
}

// Takes one step. Returns whether the two are joined, once that's known.
fn Meeting.advance(edit self, edit waters: Waters, kept: Room) -> Bool? {
  spec way = (old waters).fairway(kept)
  spec truth = joins(way, old @a, old @b)
  claim if succeeds { waters.is_same_as(old waters) }
  claim if succeeds and waters.sea.is_faithful() and (old self).decides(way, truth) {
    if result is some(answer) { answer == truth } else { @decides(way, truth) }
  }

  proof if way.has(@a) and way.has(@b) { an_end_may_move(way, @a, @b) }
  if @a == @b { return true }
  @spent.steps += 1

  // Any of the four ways along the coasts may be far shorter than the others, as when one end is in
  // a small berth, so they take turns.
  if edit @lookouts is some((from_a, from_b)) {
    match from_a.go_on(edit waters, kept, edit @spent) {
      :nearer(spot) => (@a, @lookouts) = (spot, none)
      :parted => return false
      :unknown => match from_b.go_on(edit waters, kept, edit @spent) {
        :nearer(spot) => (@b, @lookouts) = (spot, none)
        :parted => return false
        :unknown => {}
      }
    }
  } else if waters.step(@a, @a.heading_to(@b), kept, edit @spent) is some(next) {
    @a = next
  } else if waters.step(@b, @b.heading_to(@a), kept, edit @spent) is some(next) {
    @b = next
  } else {
    @lookouts = (Lookout.new(@a, @b), Lookout.new(@b, @a))
  }

  none
}

// Moving either spot to one that it's joined to doesn't change whether the two are joined.
proof fn an_end_may_move(way: Fairway, a: Spot, b: Spot) {
  require way.has(a), way.has(b)
  claim joins(way, a, a) and joins(way, b, b) and joins(way, a, b) == joins(way, b, a)
  claim every next: Spot {
    if joins(way, a, next) or (steps(a, next) == 1 and way.has(next)) {
      way.has(next) and joins(way, next, b) == joins(way, a, b)
    }
  } by {
    walks.going_on(way, a, a, next)
  }

  claim every next: Spot {
    if joins(way, b, next) or (steps(b, next) == 1 and way.has(next)) {
      way.has(next) and joins(way, a, next) == joins(way, a, b)
    }
  }
}

// Follows a coast both ways from a spot that's blocked on its way to `target`.
type Lookout {
  start: Shore,
  target: Spot,
  clockwise: Shore,
  counterclockwise: Shore,
  // The shores from `start` to `clockwise`.
  passed: ProofOnly<List<Shore>>,
}

type Finding = nearer(Spot) | parted | unknown

fn Lookout.new(from: Spot, target: Spot) -> Lookout {
  start = Shore { spot: from, side: from.heading_to(target) }
  Lookout { start, target, clockwise: start, counterclockwise: start, passed: proof_only([start]) }
}

spec fn Lookout.looks(self, way: Fairway, from: Spot, target: Spot) -> Bool {
  @start.spot == from and @target == target and @is_on_coast(way)
}

spec fn Lookout.is_on_coast(self, way: Fairway) -> Bool {
  @start.spot != @target
    and @start.side == @start.spot.heading_to(@target)
    and is_coast(way, @passed, @target)
    and @passed.first() == @start
    and @passed.last() == @clockwise
    and joins(way, @start.spot, @clockwise.spot)
    and joins(way, @start.spot, @counterclockwise.spot)
}

fn Lookout.go_on(edit self, edit waters: Waters, kept: Room, edit effort: Effort) -> Finding {
  spec way = (old waters).fairway(kept)
  claim if succeeds {
    waters.is_same_as(old waters) and @start == old @start and @target == old @target
  }

  claim if succeeds and waters.sea.is_faithful() and (old self).is_on_coast(way) {
    match result {
      :nearer(spot) => joins(way, @start.spot, spot)
      :parted => not joins(way, @start.spot, @target)
      :unknown => @is_on_coast(way)
    }
  }

  @clockwise = follow(edit waters, @clockwise, true, kept, edit effort)
  @counterclockwise = follow(edit waters, @counterclockwise, false, kept, edit effort)
  if @clockwise == @start {
    proof if waters.sea.is_faithful() and (old self).is_on_coast(way) {
      parting.a_closed_coast_parts(way, @passed, @start.spot, @target)
    }

    return :parted
  }

  for shore in [@clockwise, @counterclockwise] {
    if shore.spot.steps_to(@target) < @start.spot.steps_to(@target) { return :nearer(shore.spot) }
  }

  @passed = proof_only(@passed + [@clockwise])
  :unknown
}

// The next shore along a coast. Cells that meet only at a corner are one coast, as a leg can't slip
// between them.
fn follow(
  edit waters: Waters,
  shore: Shore,
  is_clockwise: Bool,
  kept: Room,
  edit effort: Effort,
) -> Shore {
  spec way = (old waters).fairway(kept)
  claim if succeeds { waters.is_same_as(old waters) }
  claim if succeeds and waters.sea.is_faithful() and is_clockwise and is_shore(way, shore) {
    is_shore(way, result) and first_corner(result) == last_corner(shore)
  }

  claim every from: Spot {
    if succeeds and waters.sea.is_faithful() and joins(way, from, shore.spot) {
      joins(way, from, result.spot)
    }
  } by {
    if way.step(shore.spot, shore.side.turned(is_clockwise)) is some(ahead) {
      walks.going_on(way, from, ahead, result.spot)
    }
  }

  along = shore.side.turned(is_clockwise)
  ahead = waters.step(shore.spot, along, kept, edit effort)
    else return Shore { ..shore, side: along }
  around = waters.step(ahead, shore.side, kept, edit effort)
    else return Shore { ..shore, spot: ahead }
  Shore { spot: around, side: shore.side.turned(not is_clockwise) }
}
