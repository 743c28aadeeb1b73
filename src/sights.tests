import system { FakeDisk }
import ./chart
import ./geometry { Area }
import ./mazes { Maze }
import ./model { expect_steerable, flood, is_leg_open, length_of }
import ./tiling { Tiling }
import ./tracks { shortest_track }
import ./voyages { reopen }

with Fs, Disk, FileInfo, FileControl = FakeDisk.new()

test "an obstacle is found wherever the guess is" (maze: Maze, pick: u8, guess: u8) {
  var (waters, open) = maze.build()
  from = maze.spot(pick)
  for to in maze.area().spots() {
    expect (find_obstacle(edit waters, from, to, 1, guess % 40) is none)
      == is_leg_open(open, from, to)
  }
}

test "no clear leg is longer than the range of sight" (maze: Maze, pick: u8, corner_pick: u8) {
  var (waters, open) = maze.build()
  corner = maze.spot(corner_pick)
  for spot in maze.area().spots() { _ = waters.room_at(spot) }
  for from in [maze.spot(pick)] + maze.area().spots().filter(spot => spot.x == spot.y) {
    range = range_of_sight(waters, from, corner, 1)
    for to in Area.between(from, corner).spots() {
      expect from.steps_to(to) <= range or not is_leg_open(open, from, to)
    }
  }
}

test "in a narrow channel, the range of sight ends at the next bend" {
  chart.create("c", Tiling { width: 40, height: 40 })
  walls = [
    Area { left: 0, top: 1, right: 2, bottom: 39 },
    Area { left: 4, top: 0, right: 39, bottom: 2 },
  ]
  var waters = Waters.of(reopen(), walls)
  start = Spot { x: 0, y: 0 }
  _ = waters.room_at(start)

  // A line from the start can get into 3,1, just around the bend, but no farther.
  expect range_of_sight(waters, start, Spot { x: 39, y: 39 }, 1) == 4
}

test "a straightened track is as short, and has no waypoint to skip" (maze: Maze, pick: u8) {
  var (waters, open) = maze.build()
  start = maze.spot(pick)
  for goal, fewest_steps in flood(open, start) {
    turns = shortest_track(edit waters, start, goal, 1).turns
    waypoints = straighten(edit waters, turns, 1)
    expect waypoints.first() == turns.first() and waypoints.last() == turns.last()
    expect length_of(waypoints) == fewest_steps
    expect_steerable(open, waypoints)
  }
}
