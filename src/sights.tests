import system { FakeDisk }
import ./geometry { Area }
import ./mazes { Maze }
import ./model { expect_steerable, flood, is_leg_open, length_of }
import ./tracks { shortest_track }

with Fs, Disk, FileInfo, FileControl = FakeDisk.new()

test "an obstacle is found wherever the guess is" (maze: Maze, pick: u8, guess: u8) {
  var (waters, open) = maze.build()
  from = maze.spot(pick)
  for to in maze.area().spots() {
    expect (find_obstacle(edit waters, from, to, 1, guess % 40) is none)
      == is_leg_open(open, from, to)
  }
}

test "no clear leg is longer than the range of sight" (maze: Maze, pick: u8, corner_pick: u8) {
  var (waters, open) = maze.build()
  corner = maze.spot(corner_pick)
  for spot in maze.area().spots() { _ = waters.room_at(spot) }
  for from in [maze.spot(pick)] + maze.area().spots().filter(spot => spot.x == spot.y) {
    range = range_of_sight(waters, from, corner, 1)
    for to in Area.between(from, corner).spots() {
      expect from.steps_to(to) <= range or not is_leg_open(open, from, to)
    }
  }
}

test "a straightened track is as short, and has no waypoint to skip" (maze: Maze, pick: u8) {
  var (waters, open) = maze.build()
  start = maze.spot(pick)
  for goal, fewest_steps in flood(open, start) {
    waypoints = straighten(edit waters, shortest_track(edit waters, start, goal, 1).turns, 1)
    expect waypoints.first() == start and waypoints.last() == goal
    expect length_of(waypoints) == fewest_steps
    expect_steerable(open, waypoints)
  }
}
