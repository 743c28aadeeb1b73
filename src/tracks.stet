// A shortest way between two spots, a step at a time, through cells that have enough room.
//
// A step either leads nearer to the goal, or is a detour that makes the way two steps longer. The
// search goes in rounds, and each reaches the cells that need one more detour than the last round's
// did. This is Hadlock's form of A*.
import ./geometry { Heading, Spot }
import ./grids { Grid }
import ./waters { Room, Waters }

type Search {
  start: Spot,
  goal: Spot,
  kept: Room,
  // The heading on which each cell was first entered.
  entries: Grid<Heading?>,
  // Cells of this round whose steps toward the goal have yet to be tried.
  waiting: List<Spot>,
}

// Returns the track's ends, and the cells between them where it turns. The ends have to be joined.
pub fn shortest_track(edit waters: Waters, start: Spot, goal: Spot, kept: Room) -> List<Spot> {
  claim if succeeds { waters.is_same_as(old waters) }
  claim if succeeds { result.first() == start and result.last() == goal }

  var search = Search { start, goal, kept, entries: Grid.new(), waiting: [start] }

  // One round may reach most of the chart, and these take a quarter of a Spot's memory.
  var round = List<(u16, u16)>()
  loop {
    while search.waiting.pop() is some(spot) {
      if spot == goal { return search.trace() }
      round.push((u16(spot.x), u16(spot.y)))

      // The last to be entered is tried first, so in open water the search runs straight on.
      best = spot.heading_to(goal)
      for heading in [best.turned(true), best.turned(false), best] {
        if leads_nearer(spot, heading, goal) { search.enter(edit waters, spot, heading) }
      }
    }

    if round.is_empty() { panic("the ends are joined") }
    for (x, y) in round {
      spot = Spot { x, y }
      for heading in Heading.all {
        if not leads_nearer(spot, heading, goal) { search.enter(edit waters, spot, heading) }
      }
    }

    round.clear()
  }
}

fn leads_nearer(spot: Spot, heading: Heading, goal: Spot) -> Bool {
  heading.across * (goal.x - spot.x) + heading.down * (goal.y - spot.y) > 0
}

fn Search.has_reached(self, spot: Spot) -> Bool {
  spot == @start or @entries.at(spot) is some(some(_))
}

fn Search.enter(edit self, edit waters: Waters, from: Spot, heading: Heading) {
  next = from.next(heading) else return
  if @has_reached(next) or waters.room_at(next) < @kept { return }
  @entries.put(next, heading, none)
  @waiting.push(next)
}

fn Search.trace(self) -> List<Spot> {
  claim result.first() == @start and result.last() == @goal

  var turns = List<Spot>(), spot = @goal, leaving: Heading? = none
  while spot != @start {
    invariant if turns.is_empty() { spot == @goal and leaving is none } else { turns[0] == @goal }

    some(some(heading)) = @entries.at(spot) else panic("each cell on the track was entered")
    if heading != leaving { turns.push(spot) }
    (spot, leaving) = (Spot { x: spot.x - heading.across, y: spot.y - heading.down }, heading)
  }

  turns.push(@start)
  turns.reverse()
  turns
}
