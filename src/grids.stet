// A value for each of some spots, in square blocks, so that memory goes only to the parts of a
// chart that a search comes to.
import ./geometry { Area, Spot }

// A block is as large as a tile, so that filling one reads no other tile.
pub const block_side = 64

// Blocks are grouped in square regions, this many on a side, and so many regions span a chart.
const region_side = 32

// A region or a block is empty until it's needed. Two indexes are much quicker than a Map.
pub type Grid<T> { regions: List<List<List<T>>>, pub readonly block_count: Size = 0 }
  claim @regions.size == region_side * region_side
  claim every region in @regions {
    region.is_empty() or region.size == region_side * region_side
  }
  claim every region in @regions {
    every block in region { block.is_empty() or block.size == block_side * block_side }
  }

pub fn Grid.new<T: Plain>() -> Grid<T> {
  claim every spot: Spot { result.at(spot) is none }

  Grid { regions: List.filled_by(region_side * region_side, _ => []) }
}

fn region_at(spot: Spot) -> Int {
  spot.y / block_side / region_side * region_side + spot.x / block_side / region_side
}

fn block_at(spot: Spot) -> Int {
  spot.y / block_side % region_side * region_side + spot.x / block_side % region_side
}

fn position_of(spot: Spot) -> Int { spot.y % block_side * block_side + spot.x % block_side }

pub fn block_around(spot: Spot) -> Area {
  claim result.has(spot)
  claim every other: Spot {
    result.has(other) == (region_at(other) == region_at(spot) and block_at(other) == block_at(spot))
  }

  (left, top) = (spot.x / block_side * block_side, spot.y / block_side * block_side)
  Area { left, top, right: left + block_side - 1, bottom: top + block_side - 1 }
}

// This is none if the spot's block hasn't been filled.
pub fn Grid.at<T: Plain>(self, spot: Spot) -> T? {
  block = try @regions[region_at(spot)].get(block_at(spot))
  try block.get(position_of(spot))
}

// Gives a value to every spot of the block that this one is in.
pub fn Grid.fill_block<T: Plain + Equal>(edit self, spot: Spot, value_at: fn(Spot) -> T) {
  claim every other: Spot {
    @at(other) == if block_around(spot).has(other) { value_at(other) } else { (old self).at(other) }
  }

  Area { left, top, .. } = block_around(spot)
  edit region = @regions[region_at(spot)]
  if region.is_empty() { region = List.filled_by(region_side * region_side, _ => []) }
  if region[block_at(spot)].is_empty() { @block_count += 1 }
  region[block_at(spot)] = List.filled_by(block_side * block_side, position => {
    value_at(Spot { x: left + position % block_side, y: top + position / block_side })
  })
}

// If the spot's block hasn't been filled, the rest of it gets `blank`.
pub fn Grid.put<T: Plain + Equal>(edit self, spot: Spot, value: T, blank: T) {
  claim @at(spot) == value
  claim every other: Spot {
    if other != spot {
      @at(other) == (old self).at(other) or ((old self).at(other) is none and @at(other) == blank)
    }
  }

  if @at(spot) is none { @fill_block(spot, _ => blank) }
  @regions[region_at(spot)][block_at(spot)][position_of(spot)] = value
}
