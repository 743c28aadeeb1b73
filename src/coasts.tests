import system { FakeDisk }
import ./geometry { Area }
import ./mazes { Maze, tiles_read }
import ./model { flood }
import ./tiling { Tiling }
import ./voyages { reopen }
import ./chart

with Fs, Disk, FileInfo, FileControl = FakeDisk.new()

test "two spots are joined just if a flood from one reaches the other" (maze: Maze, pick: u8) {
  var (waters, open) = maze.build()
  from = maze.spot(pick)
  reached = flood(open, from)
  for to in maze.area().spots() {
    expect are_joined(edit waters, from, to, 1) == reached.has(to)
  }
}

test "a closed berth is found at once from either end, in a corner of the largest chart" {
  chart.create("c", Tiling { width: 65_536, height: 65_536 })
  berth = Spot { x: 65_535, y: 65_535 }
  outside = Spot { x: 65_530, y: 65_530 }

  // These meet only at a corner.
  walls = [Spot { ..berth, x: 65_534 }, Spot { ..berth, y: 65_534 }]
  var waters = Waters.of(reopen(), walls.map(Area.of))
  expect not are_joined(edit waters, berth, outside, 1)
  expect not are_joined(edit waters, outside, berth, 1)
}

test "a long coast that's in the way from only one end isn't followed far" {
  set_time_limit(120s)
  (is_mirrored, is_turned, is_swapped) = (each(false, true), each(false, true), each(false, true))
  chart.create("c", Tiling { width: 8192, height: 8192 })

  // A row of piers, which the straight way from the second stop passes to the south of.
  var corners: List<(Int, Int)> = [(0, 2000), (8000, 6000), (6000, 0), (6000, 5900)]
  for y in 0..5900 by 64 { corners.extend([(4000, y + 1), (6000, y + 1)]) }
  spots = corners.map(((x, y)) => {
    across = if is_mirrored { 8191 - x } else { x }
    if is_turned { Spot { x: y, y: across } } else { Spot { x: across, y } }
  })

  var waters = Waters.of(reopen(), spots[2..].chunks(2).map(ends => Area.between(ends[0], ends[1])))
  expect are_joined(edit waters, spots[Int(is_swapped)], spots[Int(not is_swapped)], 1)

  // The straight way crosses 188 tiles.
  expect tiles_read(waters) <= 4 * 188
}
