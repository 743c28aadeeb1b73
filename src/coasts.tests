import system { FakeDisk }
import ./geometry { Area }
import ./mazes { Maze }
import ./model { flood }
import ./tiling { Tiling }
import ./voyages { reopen }
import ./chart

with Fs, Disk, FileInfo, FileControl = FakeDisk.new()

test "two spots are joined just if a flood from one reaches the other" (maze: Maze, pick: u8) {
  var (waters, open) = maze.build()
  from = maze.spot(pick)
  reached = flood(open, from)
  for to in maze.area().spots() {
    expect are_joined(edit waters, from, to, 1) == reached.has(to)
  }
}

test "a closed berth is found at once from either end, in a corner of the largest chart" {
  chart.create("c", Tiling { width: 65_536, height: 65_536 })
  berth = Spot { x: 65_535, y: 65_535 }
  outside = Spot { x: 65_530, y: 65_530 }

  // These meet only at a corner.
  walls = [Spot { ..berth, x: 65_534 }, Spot { ..berth, y: 65_534 }]
  var waters = Waters.of(reopen(), walls.map(wall => Area.between(wall, wall)))
  expect not are_joined(edit waters, berth, outside, 1)
  expect not are_joined(edit waters, outside, berth, 1)
}
