// Which legs are clear, and the few of them that a pilot needs in place of a track's many turns.
import ./geometry { Spot }
import ./legs { cells_after }
import ./waters { Room, Waters }

pub fn is_clear(edit waters: Waters, from: Spot, to: Spot, kept: Room) -> Bool {
  find_obstacle(edit waters, from, to, kept, 0) is none
}

// How many steps along a leg there's a cell with too little room. It looks outward from `guess`.
fn find_obstacle(edit waters: Waters, from: Spot, to: Spot, kept: Room, guess: Size) -> Size? {
  length = from.steps_to(to)
  middle = min(guess, length)
  for offset in 0..=length {
    for steps in [middle + offset, middle - offset - 1] {
      if 0 <= steps <= length {
        for cell in cells_after(from, to, steps) {
          if waters.room_at(cell) < kept { return steps }
        }
      }
    }
  }

  none
}

// Goes from each waypoint to the last of a shortest track's turns that's in sight, so that none of
// the waypoints can be skipped.
pub fn straighten(edit waters: Waters, turns: [Spot], kept: Room) -> List<Spot> {
  var sailed: List<Int> = [0]
  for turn in 1..turns.size {
    sailed.push(sailed[turn - 1] + turns[turn - 1].steps_to(turns[turn]))
  }

  var waypoints: List<Spot> = [turns[0]], at = 0, horizon = 0
  while at < turns.size - 1 {
    // Once the track has doubled back, a clear leg would be shorter than it, so there can't be one.
    while horizon < turns.size - 1
        and sailed[horizon + 1] - sailed[at] == turns[at].steps_to(turns[horizon + 1]) {
      horizon += 1
    }

    at += 1 + last_in_sight(edit waters, turns[at], turns[at + 1..horizon + 1], kept)
    waypoints.push(turns[at])
  }

  waypoints
}

fn last_in_sight(edit waters: Waters, from: Spot, turns: [Spot], kept: Room) -> Size {
  // What hides one turn is likely to be at or near what hid the last.
  var guess = 0
  for index, turn in reverse turns {
    guess = find_obstacle(edit waters, from, turn, kept, guess) else return index
  }

  panic("a track runs straight to its next turn")
}
