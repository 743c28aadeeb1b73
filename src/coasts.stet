// Whether there's any way between two spots, through cells that have enough room.
//
// The two ends step toward each other. When both are blocked, they follow the coasts of what's in
// the way until one gets nearer. A coast that leads all the way around without getting nearer
// parts them. So this takes as long as the coasts are, however much water lies between them.
import ./geometry { Heading, Spot }
import ./waters { Room, Waters }

// A cell that has enough room, and a side of it where the next cell hasn't.
pub data Shore { spot: Spot, side: Heading }

pub fn are_joined(edit waters: Waters, from: Spot, to: Spot, kept: Room) -> Bool {
  spec way = (old waters).fairway(kept)
  claim if succeeds { waters.is_same_as(old waters) }
  claim if succeeds and waters.sea.is_faithful() and result { way.has(from) }

  if waters.room_at(from) < kept or waters.room_at(to) < kept { return false }

  var a = from, b = to
  while a != b {
    invariant waters.is_same_as(old waters)
    invariant if waters.sea.is_faithful() { way.has(from) }

    if waters.step(a, a.heading_to(b), kept) is some(next) {
      a = next
    } else if waters.step(b, b.heading_to(a), kept) is some(next) {
      b = next
    } else {
      (a, b) = go_around(edit waters, a, b, kept) else return false
    }
  }

  true
}

// Returns two spots that are nearer to each other, each joined to one of these, or none if these
// are parted. Any of the four ways along the coasts may be far shorter than the others, as when one
// end is in a small berth, so they take turns.
fn go_around(edit waters: Waters, a: Spot, b: Spot, kept: Room) -> (Spot, Spot)? {
  claim if succeeds { waters.is_same_as(old waters) }

  starts = [Shore { spot: a, side: a.heading_to(b) }, Shore { spot: b, side: b.heading_to(a) }]
  var clockwise = copy starts, counterclockwise = copy starts
  loop {
    for end in 0..2 {
      clockwise[end] = follow(edit waters, clockwise[end], true, kept)
      counterclockwise[end] = follow(edit waters, counterclockwise[end], false, kept)
      if clockwise[end] == starts[end] { return none }

      other = starts[1 - end].spot
      for shore in [clockwise[end], counterclockwise[end]] {
        if shore.spot.steps_to(other) < a.steps_to(b) {
          return if end == 0 { (shore.spot, b) } else { (a, shore.spot) }
        }
      }
    }
  }
}

// The next shore along a coast. Cells that meet only at a corner are one coast, as a leg can't slip
// between them.
fn follow(edit waters: Waters, shore: Shore, is_clockwise: Bool, kept: Room) -> Shore {
  claim if succeeds { waters.is_same_as(old waters) }

  along = shore.side.turned(is_clockwise)
  ahead = waters.step(shore.spot, along, kept) else return Shore { ..shore, side: along }
  around = waters.step(ahead, shore.side, kept) else return Shore { ..shore, spot: ahead }
  Shore { spot: around, side: shore.side.turned(not is_clockwise) }
}
