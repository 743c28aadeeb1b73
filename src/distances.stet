// The distances that an area's cells hold, in a fraction of a Patch's memory.
import ./cells { Distance, distance_limit }
import ./geometry { Area, Spot }

// A spot that has no distance holds a number that's too large to be one.
pub type Distances { pub readonly area: Area, rows: List<List<u32>> }
  claim @rows.size == @area.height() and every row in @rows { row.size == @area.width() }

pub fn Distances.new(area: Area) -> Distances {
  claim result.area == area and every spot: Spot { result.at(spot) is none }

  Distances {
    area,
    rows: List.filled(area.height(), List.filled(area.width(), u32(distance_limit))),
  }
}

pub fn Distances.at(self, spot: Spot) -> Distance? {
  if @area.has(spot) { Distance.of(@rows[spot.y - @area.top][spot.x - @area.left]) } else { none }
}

pub fn Distances.set(edit self, spot: Spot, distance: Distance) {
  require @area.has(spot)
  claim @area == old @area
  claim every other: Spot {
    @at(other) == if other == spot { distance } else { (old self).at(other) }
  }

  @rows[spot.y - @area.top][spot.x - @area.left] = u32(distance)
}
