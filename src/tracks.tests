import system { FakeDisk }
import ./geometry { Area }
import ./mazes { Maze }
import ./model { flood, steps_between }

with Fs, Disk, FileInfo, FileControl = FakeDisk.new()

test "a track stays in open cells, and is as short as a flood finds" (maze: Maze, pick: u8) {
  var (waters, open) = maze.build()
  start = maze.spot(pick)
  for goal, fewest_steps in flood(open, start) {
    Track { turns, length: claimed } = shortest_track(edit waters, start, goal, 1)
    expect [(start, goal), (goal, start)].has((turns[0], turns[turns.size - 1]))

    var length = 0
    for turn in 1..turns.size {
      (from, to) = (turns[turn - 1], turns[turn])
      expect (from.x == to.x) != (from.y == to.y)
      expect Area.between(from, to).spots().all(spot => open.has(spot))
      length += steps_between(from, to)
    }

    expect length == fewest_steps and claimed == fewest_steps
  }
}
