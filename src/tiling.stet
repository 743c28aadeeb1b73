// How a chart is cut into square tiles, and how a tile's cells lie in its page.
import ./cells { Cell }
import ./geometry { Area, Spot, max_side }

const cell_bytes = 8

pub type Side = Int where 1 <= it <= max_side
pub type TileSide = Int where 1 <= it <= 1024

// Tiles are numbered row by row. Those at the east and south ends may be cut short.
pub data Tiling { width: Side, height: Side, tile_side: TileSide = 64 }

// The part of an area that lies in one tile.
pub data Piece { tile: Int, area: Area }

pub fn Tiling.bounds(self) -> Area {
  Area { left: 0, top: 0, right: @width - 1, bottom: @height - 1 }
}

pub fn Tiling.page_size(self) -> Int { @tile_side * @tile_side * cell_bytes }

fn Tiling.columns(self) -> Int { @width.ceil_div(@tile_side) }

pub fn Tiling.tile_at(self, spot: Spot) -> Int {
  spot.y / @tile_side * @columns() + spot.x / @tile_side
}

// Whether this is one of the chart's spots, and in that tile.
pub spec fn Tiling.is_in(self, spot: Spot, tile: Int) -> Bool {
  @bounds().has(spot) and @tile_at(spot) == tile
}

pub spec fn Tiling.is_in_one_tile(self, area: Area) -> Bool {
  area.left / @tile_side == area.right / @tile_side
    and area.top / @tile_side == area.bottom / @tile_side
}

pub fn Tiling.area_of(self, tile: Int) -> Area {
  claim @is_in_one_tile(result)
  claim every spot: Spot { result.has(spot) == @is_in(spot, tile) }

  (left, top) = (tile % @columns() * @tile_side, tile / @columns() * @tile_side)
  Area {
    left,
    top,
    right: min(left + @tile_side, @width) - 1,
    bottom: min(top + @tile_side, @height) - 1,
  }
}

// In the order of their tiles.
pub fn Tiling.pieces(self, area: Area) -> List<Piece> {
  require area.right < @width, area.bottom < @height
  claim every piece in result { @is_in_one_tile(piece.area) }
  claim every piece in result {
    every spot: Spot {
      piece.area.has(spot) == (area.has(spot) and @is_in(spot, piece.tile))
    }
  }

  claim every spot: Spot {
    if area.has(spot) { result.any(piece => piece.tile == @tile_at(spot)) }
  }

  var pieces = List<Piece>()
  for row in area.top / @tile_side..=area.bottom / @tile_side {
    for column in area.left / @tile_side..=area.right / @tile_side {
      invariant every spot: Spot {
        if area.has(spot) and (spot.y / @tile_side, spot.x / @tile_side) < (row, column) {
          pieces.any(piece => piece.tile == @tile_at(spot))
        }
      }

      tile = row * @columns() + column
      shared_area = @area_of(tile).overlap(area) else panic("the area reaches this tile")
      prove @is_in_one_tile(shared_area)
      pieces.push(Piece { tile, area: shared_area })
    }
  }

  pieces
}

// Calls `visit` with each spot of an area that lies in one tile, and its position in the page.
pub fn Tiling.each_spot<E>(self, area: Area, visit: fn(Spot, Int) fails E) {
  for y in area.top..=area.bottom {
    var position = @position_of(Spot { x: area.left, y })
    for x in area.left..=area.right {
      visit(Spot { x, y }, position)
      position += 1
    }
  }
}

pub fn Tiling.position_of(self, spot: Spot) -> Int {
  spot.y % @tile_side * @tile_side + spot.x % @tile_side
}

pub proof fn a_tile_is_one_square(tiling: Tiling, area: Area, spot: Spot, tile: Int) {
  require tiling.is_in_one_tile(area), tiling.is_in(Spot { x: area.left, y: area.top }, tile)
  require tiling.is_in(spot, tile)
  claim tiling.is_in_one_tile(area.including(spot))
}

pub proof fn each_spot_has_a_place_of_its_own(tiling: Tiling, a: Spot, b: Spot) {
  require tiling.bounds().has(a), tiling.bounds().has(b)
  claim 0 <= tiling.position_of(a) * cell_bytes <= tiling.page_size() - cell_bytes
  claim if tiling.tile_at(a) == tiling.tile_at(b)
      and tiling.position_of(a) == tiling.position_of(b) {
    a == b
  }
}

pub spec fn stored_cell(page: [u8], position: Int) -> Cell? {
  opaque
  start = position * cell_bytes
  if 0 <= start <= page.size - cell_bytes { cells.unpack(page.load_le64(start)) } else { none }
}

pub fn cell_in(page: [u8], position: Int) -> Cell? {
  claim result == stored_cell(page, position)

  cells.unpack(page.load_le64(position * cell_bytes))
}

pub fn put_cell(edit page: [u8], position: Int, cell: Cell?) {
  claim every other: Int {
    stored_cell(page, other) == if other == position { cell } else { stored_cell(old page, other) }
  }

  page.store_le64(position * cell_bytes, cells.pack(cell))
}
