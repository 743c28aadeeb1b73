// Which legs are clear, and the few of them that a pilot needs in place of a track's many turns.
import ./geometry { Spot }
import ./legs { cells_after, touches }
import ./waters { Room, Waters }

pub fn is_clear(edit waters: Waters, from: Spot, to: Spot, kept: Room) -> Bool {
  claim if succeeds { waters.is_same_as(old waters) }
  claim if succeeds and waters.sea.is_faithful() and result {
    waters.fairway(kept).has_leg(from, to)
  }

  find_obstacle(edit waters, from, to, kept, 0) is none
}

// How many steps along a leg there's a cell with too little room. It looks outward from `guess`.
fn find_obstacle(edit waters: Waters, from: Spot, to: Spot, kept: Room, guess: Size) -> Size? {
  spec way = (old waters).fairway(kept)
  claim if succeeds { waters.is_same_as(old waters) }
  claim if succeeds and waters.sea.is_faithful() and result is none { way.has_leg(from, to) }

  length = from.steps_to(to)
  middle = min(guess, length)
  for offset in 0..length + 1 {
    invariant every cell: Spot {
      if waters.sea.is_faithful()
          and touches(from, to, cell)
          and middle - offset <= from.steps_to(cell) < middle + offset {
        way.has(cell)
      }
    }

    for steps in [middle + offset, middle - offset - 1] {
      if 0 <= steps <= length {
        for cell in cells_after(from, to, steps) {
          if waters.room_at(cell) < kept { return steps }
        }
      }
    }
  }

  none
}

// Goes from each waypoint to the last of a shortest track's turns that's in sight, so that none of
// the waypoints can be skipped.
pub fn straighten(edit waters: Waters, turns: [Spot], kept: Room) -> List<Spot> {
  spec way = (old waters).fairway(kept)
  claim if succeeds { waters.is_same_as(old waters) and turns.size > 0 }
  claim if succeeds and waters.sea.is_faithful() and way.has(turns[0]) {
    way.has_route(turns[0], turns[turns.size - 1], result)
  }

  var sailed: List<Int> = [0]
  for turn in 1..turns.size {
    sailed.push(sailed[turn - 1] + turns[turn - 1].steps_to(turns[turn]))
  }

  var waypoints: List<Spot> = [turns[0]], at = 0, horizon = 0
  while at < turns.size - 1 {
    invariant if waters.sea.is_faithful() and way.has(turns[0]) {
      way.has_route(turns[0], turns[at], waypoints)
    }

    // Once the track has doubled back, a clear leg would be shorter than it, so there can't be one.
    while horizon < turns.size - 1
        and sailed[horizon + 1] - sailed[at] == turns[at].steps_to(turns[horizon + 1]) {
      horizon += 1
    }

    range = range_of_sight(waters, turns[at], turns[horizon], kept)
    in_range = sailed[at + 1..horizon + 1].partition_point(steps => steps - sailed[at] <= range)
    at += 1 + last_in_sight(edit waters, turns[at], turns[at + 1..at + 1 + in_range], kept)
    waypoints.push(turns[at])
  }

  waypoints
}

// How much of a leg's length is across, or how much is down.
data Share { part: Int, whole: Int }

// No clear leg from `from` into the area between it and `corner` is longer than this. Without it,
// each bend of a narrow channel would try thousands of legs.
//
// It follows the two edges of the cone that clear legs lie in. A cell that's in the way of an edge
// narrows the cone, until there's none left. The edges may lead far from any route, so it reads no
// more tiles for them, and takes those that it hasn't read to be clear.
fn range_of_sight(waters: Waters, from: Spot, corner: Spot, kept: Room) -> Int {
  (run, rise) = ((corner.x - from.x).abs(), (corner.y - from.y).abs())
  (east, south) = ((corner.x - from.x).sign(), (corner.y - from.y).sign())

  // The least share of a clear leg that's across, and the least that's down.
  var edges = [Share { part: 0, whole: 1 }; 2]
  for steps in 1..=run + rise {
    for side in 0..2 {
      loop {
        rounded = (2 * steps * edges[side].part + edges[side].whole) / (2 * edges[side].whole)
        (across, down) = if side == 0 {
          (rounded, steps - rounded)
        } else {
          (steps - rounded, rounded)
        }

        if across <= run and down <= rise {
          room = waters.known_room(Spot { x: from.x + east * across, y: from.y + south * down })
          if not (room is some(known) and known < kept) { break }
        }

        edges[side] = Share { part: 2 * rounded + 1, whole: 2 * steps }
        [a, b] = edges
        if a.part * b.whole + b.part * a.whole >= a.whole * b.whole { return steps - 1 }
      }
    }
  }

  run + rise
}

fn last_in_sight(edit waters: Waters, from: Spot, turns: [Spot], kept: Room) -> Size {
  claim if succeeds { waters.is_same_as(old waters) and result < turns.size }
  claim if succeeds and waters.sea.is_faithful() {
    waters.fairway(kept).has_leg(from, turns[result])
  }

  // What hides one turn is likely to be at or near what hid the last.
  var guess = 0
  for index, turn in reverse turns {
    guess = find_obstacle(edit waters, from, turn, kept, guess) else return index
  }

  panic("a track runs straight to its next turn")
}
