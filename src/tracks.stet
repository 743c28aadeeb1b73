// A shortest way between two spots, a step at a time, through cells that have enough room.
//
// A step either leads nearer to the goal, or is a detour that makes the way two steps longer. The
// search goes in rounds, and each reaches the cells that need one more detour than the last round's
// did. This is Hadlock's form of A*.
//
// A detour near the goal is costly, since every cell that needs none is reached first, while one
// near the start costs little. So a search starts from each end, and the first to arrive is used.
import ./fairways { Fairway }
import ./geometry { Heading, Spot }
import ./grids { Grid }
import ./races { Effort, Race, Racer }
import ./routes { Waypoints }
import ./sights { straighten }
import ./soundness { steps }
import ./walks { Count, joins, needs, reaches }
import ./waters { Room, Waters }

type Search {
  start: Spot,
  goal: Spot,
  kept: Room,
  // How long a way is if it has as many detours as this round's cells.
  length: Int,
  // The heading on which each cell was first entered.
  entries: Grid<Heading?>,
  // Cells of this round whose steps toward the goal have yet to be tried.
  waiting: List<Spot>,
  // The round's other cells. They may be most of the chart, and take a quarter of a Spot's memory.
  round: List<(u16, u16)> = [],
  steps_taken: Size = 0,
}

// `turns` has the track's ends, and the cells between them where it turns.
pub data Track { turns: List<Spot>, length: Int }

// A shortest track, straightened into legs that run from `from`. The ends have to be joined.
pub fn shortest_route(edit waters: Waters, from: Spot, to: Spot, kept: Room) -> Waypoints {
  spec way = (old waters).fairway(kept)
  proved require if waters.sea.is_faithful() { joins(waters.fairway(kept), from, to) }
  claim if succeeds { waters.is_same_as(old waters) }
  claim if succeeds and waters.sea.is_faithful() { way.is_shortest(from, to, result) }

  proof if waters.sea.is_faithful() { walks.joined_both_ways(way, from, to) }
  track = shortest_track(edit waters, from, to, kept)

  // What no walk can beat, no route can.
  proof walks.routes_are_no_better(way, from, to, track.length)

  // Straightening from the other end would pick other waypoints, so a track is straightened the way
  // that it was found, and only then turned around.
  var waypoints = straighten(edit waters, track.turns, kept)
  if track.turns[0] != from {
    proof if waters.sea.is_faithful() { fairways.a_route_runs_both_ways(way, to, from, waypoints) }
    waypoints = waypoints.reversed()
  }

  if routes.length(waypoints) != track.length { panic("the legs are as short as the track") }
  waypoints
}

// The ends have to be joined. The track may run from either of them.
pub fn shortest_track(edit waters: Waters, from: Spot, to: Spot, kept: Room) -> Track {
  spec way = (old waters).fairway(kept)
  claim if succeeds { waters.is_same_as(old waters) }
  claim if succeeds {
    (result.turns.first() == from and result.turns.last() == to)
      or (result.turns.first() == to and result.turns.last() == from)
  }

  claim if succeeds and waters.sea.is_faithful() { needs(way, from, to, result.length) }

  var race = Race {
    forward: Search.new(from, to, kept),
    backward: Search.new(to, from, kept),
    steps_apart: from.steps_to(to),
  }

  // Each search starts out ready, for the same reason.
  proof no_walk_beats_a_leg(way, from, to)
  proof no_walk_beats_a_leg(way, to, from)
  loop {
    invariant if waters.sea.is_faithful() {
      race.forward.is_ready(way) and race.backward.is_ready(way)
    }

    track = race.next_up().advance(edit waters) else continue
    proof if needs(way, to, from, track.length) {
      walks.needed_both_ways(way, to, from, track.length)
    }

    return track
  }
}

fn Search.new(start: Spot, goal: Spot, kept: Room) -> Search {
  Search { start, goal, kept, length: start.steps_to(goal), entries: Grid.new(), waiting: [start] }
}

// Its blocks are those that it has entered, whether or not they had been read before.
Search is Racer {
  fn effort(self) -> Effort { Effort { steps: @steps_taken, blocks: @entries.block_count } }
}

// Goes on from one cell, or begins the next round. Returns the track once it has come to the goal.
fn Search.advance(edit self, edit waters: Waters) -> Track? {
  spec way = (old waters).fairway(old @kept)
  claim if succeeds { waters.is_same_as(old waters) and @has_same_aim_as(old self) }
  claim if succeeds and result is some(track) {
    track.turns.first() == @start and track.turns.last() == @goal
  }

  claim if succeeds and waters.sea.is_faithful() and (old self).is_ready(way) {
    if result is some(track) { needs(way, @start, @goal, track.length) } else { @is_ready(way) }
  }

  if @waiting.pop() is some(spot) {
    if spot == @goal { return Track { turns: @trace(), length: @length } }
    @round.push((u16(spot.x), u16(spot.y)))
    @go_on(edit waters, spot, is_detour: false)
    return none
  }

  if @round.is_empty() { panic("the ends are joined") }
  proof if waters.sea.is_faithful() and (old self).is_ready(way) {
    the_rest_needs_a_detour(self, way, @length, @round)
  }

  @length += 2
  round = replace(edit @round, [])
  for done, (x, y) in round {
    invariant if waters.sea.is_faithful() and (old self).is_ready(way) {
      @is_under_way(way, @length, round[done..])
    }

    @go_on(edit waters, Spot { x, y }, is_detour: true)
  }

  none
}

fn Search.has_reached(self, spot: Spot) -> Bool {
  spot == @start or @entries.at(spot) is some(some(_))
}

// Takes either the detours from a cell, or its steps toward the goal.
fn Search.go_on(edit self, edit waters: Waters, from: Spot, is_detour: Bool) {
  spec way = (old waters).fairway(old @kept)
  claim if succeeds { waters.is_same_as(old waters) and @is_later_than(old self) }
  claim if succeeds and waters.sea.is_faithful() { @has_gone_on(way, from, is_detour) }

  @steps_taken += 1

  // The last to be entered is tried first, so in open water the search runs straight on.
  best = from.heading_to(@goal)
  headings = [best.turned(true).turned(true), best.turned(true), best.turned(false), best]
  for done, heading in headings {
    invariant every earlier in headings[..done] {
      if waters.sea.is_faithful() and way.step(from, earlier) is some(next) {
        @has_reached(next) or @is_detour(from, next) != is_detour
      }
    }

    next = from.next(heading) else continue
    if @is_detour(from, next) != is_detour or @has_reached(next) { continue }
    if waters.room_at(next) >= @kept {
      @entries.put(next, heading, none)
      @waiting.push(next)
    }
  }
}

fn Search.is_detour(self, from: Spot, next: Spot) -> Bool {
  next.steps_to(@goal) > from.steps_to(@goal)
}

fn Search.trace(self) -> List<Spot> {
  claim result.first() == @start and result.last() == @goal

  var turns = List<Spot>(), spot = @goal, leaving: Heading? = none
  while spot != @start {
    invariant if turns.is_empty() { spot == @goal and leaving is none } else { turns[0] == @goal }

    some(some(heading)) = @entries.at(spot) else panic("each cell on the track was entered")
    if heading != leaving { turns.push(spot) }
    (spot, leaving) = (Spot { x: spot.x - heading.across, y: spot.y - heading.down }, heading)
  }

  turns.push(@start)
  turns.reverse()
  turns
}

spec fn Search.has_same_aim_as(self, before: Search) -> Bool {
  @start == before.start and @goal == before.goal and @kept == before.kept
}

// It has only reached more cells, and each of those is waiting.
spec fn Search.is_later_than(self, before: Search) -> Bool {
  @has_same_aim_as(before)
    and @length == before.length
    and @round == before.round
    and (every spot: Spot {
      if before.has_reached(spot) { @has_reached(spot) }
    })
    and every spot: Spot {
      @waiting.has(spot)
        == (before.waiting.has(spot) or (@has_reached(spot) and not before.has_reached(spot)))
    }
}

spec fn Search.has_gone_on(self, way: Fairway, from: Spot, is_detour: Bool) -> Bool {
  every next: Spot {
    if steps(from, next) == 1 and way.has(next) and @is_detour(from, next) == is_detour {
      @has_reached(next)
    }
  }
}

spec fn is_in(round: [(u16, u16)], spot: Spot) -> Bool { round.has((u16(spot.x), u16(spot.y))) }

// No way to the goal through this cell is shorter than `length`.
spec fn is_beyond(way: Fairway, start: Spot, goal: Spot, spot: Spot, length: Int) -> Bool {
  needs(way, start, spot, length - steps(spot, goal))
}

// No shorter way lies ahead, and each step that hasn't been taken is still to be tried.
spec fn Search.is_under_way(self, way: Fairway, length: Int, round: [(u16, u16)]) -> Bool {
  (every spot: Spot {
    if @waiting.has(spot) or not @has_reached(spot) { is_beyond(way, @start, @goal, spot, length) }
  })
    and every spot: Spot, next: Spot {
      if @has_reached(spot)
          and steps(spot, next) == 1
          and way.has(next)
          and not @has_reached(next) {
        @waiting.has(spot) or (is_in(round, spot) and @is_detour(spot, next))
      }
    }
}

// It's ready for `advance`, which leaves it so until it comes to the goal.
spec fn Search.is_ready(self, way: Fairway) -> Bool {
  @is_under_way(way, @length, @round) and every spot: Spot {
    if is_in(@round, spot) { is_beyond(way, @start, @goal, spot, @length) }
  }
}

proof fn no_walk_beats_a_leg(way: Fairway, start: Spot, goal: Spot) {
  claim every spot: Spot { is_beyond(way, start, goal, spot, steps(start, goal)) } by {
    prove every count: Count {
      if reaches(way, start, spot, count.value) { count.value >= steps(start, spot) }
    } by {
      walks.a_walk_is_no_shorter_than_a_leg(way, start, spot, count.value)
    }
  }
}

proof fn the_rest_needs_a_detour(search: Search, way: Fairway, length: Int, round: [(u16, u16)]) {
  require search.waiting.is_empty(), search.is_under_way(way, length, round)
  require every spot: Spot {
    if is_in(round, spot) { is_beyond(way, search.start, search.goal, spot, length) }
  }

  claim search.is_under_way(way, length + 2, round)

  prove every spot: Spot {
    if not search.has_reached(spot) { is_beyond(way, search.start, search.goal, spot, length + 2) }
  } by {
    prove every count: Count {
      if reaches(way, search.start, spot, count.value) {
        count.value + steps(spot, search.goal) >= length + 2
      }
    } by {
      a_walk_leaves_by_a_detour(search, way, length, round, spot, count.value)
    }
  }
}

proof fn a_walk_leaves_by_a_detour(
  search: Search,
  way: Fairway,
  length: Int,
  round: [(u16, u16)],
  end: Spot,
  count: Int,
) {
  require search.waiting.is_empty(), search.is_under_way(way, length, round)
  require every spot: Spot {
    if is_in(round, spot) { is_beyond(way, search.start, search.goal, spot, length) }
  }

  require reaches(way, search.start, end, count), not search.has_reached(end)
  claim count + steps(end, search.goal) >= length + 2
  decreases count

  prove every before: Spot {
    if count > 0 and steps(before, end) == 1 and reaches(way, search.start, before, count - 1) {
      count + steps(end, search.goal) >= length + 2
    }
  } by {
    if not search.has_reached(before) {
      a_walk_leaves_by_a_detour(search, way, length, round, before, count - 1)
    }
  }
}
