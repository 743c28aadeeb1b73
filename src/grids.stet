// A value for each of some spots, in square blocks, so that memory goes only to the parts of a
// chart that a search comes to.
import ./geometry { Area, Spot }

// A block is as large as a tile, so that filling one reads no other tile.
pub const block_side = 64

pub type Grid<T> { blocks: Map<Int, List<T>> = Map() }
  claim every _, block in @blocks { block.size == block_side * block_side }

pub fn Grid.new<T: Plain>() -> Grid<T> {
  claim every spot: Spot { result.at(spot) is none }

  Grid {}
}

pub fn Grid.block_count<T>(self) -> Size { @blocks.size }

fn block_at(spot: Spot) -> Int {
  spot.y / block_side * (geometry.max_side / block_side) + spot.x / block_side
}

fn position_of(spot: Spot) -> Int { spot.y % block_side * block_side + spot.x % block_side }

pub fn block_around(spot: Spot) -> Area {
  claim result.has(spot)
  claim every other: Spot { result.has(other) == (block_at(other) == block_at(spot)) }

  (left, top) = (spot.x / block_side * block_side, spot.y / block_side * block_side)
  Area { left, top, right: left + block_side - 1, bottom: top + block_side - 1 }
}

// This is none if the spot's block hasn't been filled.
pub fn Grid.at<T: Plain>(self, spot: Spot) -> T? {
  block = try @blocks.get(block_at(spot))
  block[position_of(spot)]
}

// Gives a value to every spot of the block that this one is in.
pub fn Grid.fill_block<T: Plain + Equal>(edit self, spot: Spot, value_at: fn(Spot) -> T) {
  claim every other: Spot {
    @at(other) == if block_around(spot).has(other) { value_at(other) } else { (old self).at(other) }
  }

  Area { left, top, .. } = block_around(spot)
  @blocks[block_at(spot)] = List.filled_by(block_side * block_side, position => {
    value_at(Spot { x: left + position % block_side, y: top + position / block_side })
  })
}

// If the spot's block hasn't been filled, the rest of it gets `blank`.
pub fn Grid.put<T: Plain + Equal>(edit self, spot: Spot, value: T, blank: T) {
  claim @at(spot) == value
  claim every other: Spot {
    if other != spot {
      @at(other) == (old self).at(other) or ((old self).at(other) is none and @at(other) == blank)
    }
  }

  edit block =
    @blocks.get_or_insert_by(block_at(spot), () => List.filled(block_side * block_side, blank))
  block[position_of(spot)] = value
}
