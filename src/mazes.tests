// Generated mazes, for the tests of the searches.
import random
import ./chart
import ./geometry { Area, Spot }
import ./tiling { Tiling }
import ./voyages { reopen }
import ./waters { Waters }

// Near 40 percent of walls, the ways are longest, and about half the cells are cut off.
pub type Percent = Int where 0 <= it <= 50
pub data Maze { seed: u32, walls: Percent, is_across_seams: Bool }

// It either fills a chart, or lies where four full-size tiles meet.
pub fn Maze.area(self) -> Area {
  first = if @is_across_seams { 56 } else { 0 }
  Area { left: first, top: first, right: first + 17, bottom: first + 13 }
}

// Returns a chart with no shoals, on which the walls are avoided, and the cells that are left.
pub fn Maze.build(self) -> (Waters, Set<Spot>) {
  area = @area()
  chart.create("c", Tiling { width: area.right + 1, height: area.bottom + 1 })

  var rng = random.new(@seed), avoided = List<Area>(), open = Set<Spot>()
  if @is_across_seams {
    avoided.push(Area { ..area, left: 0, right: area.left - 1 })
    avoided.push(Area { ..area, left: 0, top: 0, bottom: area.top - 1 })
  }

  for spot in area.spots() {
    if rng.below(100) < @walls { avoided.push(Area.of(spot)) } else { open.add(spot) }
  }

  (Waters.of(reopen(), avoided), open)
}

pub fn Maze.spot(self, pick: u8) -> Spot {
  spots = @area().spots()
  spots[Int(pick) % spots.size]
}

// How many tiles the searches have come to, which is what their time and memory go by.
pub fn tiles_read(waters: Waters) -> Int {
  Area { right, bottom, .. } = waters.sea.header.tiling.bounds()
  Area { left: 0, top: 0, right: right / 64, bottom: bottom / 64 }.spots().count(tile => {
    waters.known_room(Spot { x: tile.x * 64, y: tile.y * 64 }) is not none
  })
}
