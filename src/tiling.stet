// How a chart is cut into square tiles, and how a tile's cells lie in its page.
import ./cells { Cell }
import ./geometry { Area, Spot, max_side }

const cell_bytes = 8

pub type Side = Int where 1 <= it <= max_side
pub type TileSide = Int where 1 <= it <= 1024

// Tiles are numbered row by row. Those at the east and south ends may be cut short.
pub data Tiling { width: Side, height: Side, tile_side: TileSide = 64 }

// The part of an area that lies in one tile.
pub data Piece { tile: Int, area: Area }

pub fn Tiling.bounds(self) -> Area {
  Area { left: 0, top: 0, right: @width - 1, bottom: @height - 1 }
}

pub fn Tiling.page_size(self) -> Int { @tile_side * @tile_side * cell_bytes }

fn Tiling.columns(self) -> Int { @width.ceil_div(@tile_side) }

pub fn Tiling.tile_at(self, spot: Spot) -> Int {
  spot.y / @tile_side * @columns() + spot.x / @tile_side
}

pub fn Tiling.area_of(self, tile: Int) -> Area {
  (left, top) = (tile % @columns() * @tile_side, tile / @columns() * @tile_side)
  Area {
    left,
    top,
    right: min(left + @tile_side, @width) - 1,
    bottom: min(top + @tile_side, @height) - 1,
  }
}

// In the order of their tiles.
pub fn Tiling.pieces(self, area: Area) -> List<Piece> {
  require area.right < @width, area.bottom < @height

  var pieces = List<Piece>()
  for row in area.top / @tile_side..=area.bottom / @tile_side {
    for column in area.left / @tile_side..=area.right / @tile_side {
      tile = row * @columns() + column
      shared_area = @area_of(tile).overlap(area) else panic("the area reaches this tile")
      pieces.push(Piece { tile, area: shared_area })
    }
  }

  pieces
}

// Calls `visit` with each spot of an area that lies in one tile, and its position in the page.
pub fn Tiling.each_spot<E>(self, area: Area, visit: fn(Spot, Int) fails E) {
  for y in area.top..=area.bottom {
    var position = @position_of(Spot { x: area.left, y })
    for x in area.left..=area.right {
      visit(Spot { x, y }, position)
      position += 1
    }
  }
}

pub fn Tiling.position_of(self, spot: Spot) -> Int {
  spot.y % @tile_side * @tile_side + spot.x % @tile_side
}

pub fn cell_in(page: [u8], position: Int) -> Cell? {
  cells.unpack(page.load_le64(position * cell_bytes))
}

pub fn put_cell(edit page: [u8], position: Int, cell: Cell?) {
  page.store_le64(position * cell_bytes, cells.pack(cell))
}
