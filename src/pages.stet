// Reads and writes the cells of an area that lies in one tile, given that tile's page.
import ./cells { Cell }
import ./geometry { Area, Spot }
import ./tiling { Tiling, cell_in, put_cell, stored_cell }
import ./waves { Patch }

// A cell on the unfinished edge of a wave.
pub data Edge { spot: Spot, cell: Cell }

pub fn read_cells(layout: Tiling, page: [u8], area: Area, edit patch: Patch) {
  proved require layout.is_in_one_tile(area)
  claim patch.area == old patch.area
  claim every spot: Spot {
    patch.at(spot)
      == if area.has(spot) {
        stored_cell(page, layout.position_of(spot))
      } else {
        (old patch).at(spot)
      }
  }

  layout.each_spot(area, (spot, position) => {
    invariant every other: Spot {
      is_done = area.has(other) and layout.position_of(other) < position
      patch.at(other)
        == if is_done {
          stored_cell(page, layout.position_of(other))
        } else {
          (old patch).at(other)
        }
    }

    patch.set(spot, cell_in(page, position))
  })
}

pub fn has_other_cells(layout: Tiling, page: [u8], area: Area, patch: Patch) -> Bool {
  proved require layout.is_in_one_tile(area)
  claim if not result {
    every spot: Spot {
      if area.has(spot) {
        stored_cell(page, layout.position_of(spot)) == patch.at(spot)
      }
    }
  }

  var differs = false
  layout.each_spot(area, (spot, position) => {
    invariant every other: Spot {
      if not differs and area.has(other) and layout.position_of(other) < position {
        stored_cell(page, layout.position_of(other)) == patch.at(other)
      }
    }

    differs = differs or cell_in(page, position) != patch.at(spot)
  })

  differs
}

pub fn write_cells(layout: Tiling, edit page: [u8], area: Area, patch: Patch) {
  proved require layout.is_in_one_tile(area)
  claim every spot: Spot {
    if layout.is_in_one_tile(area.including(spot)) {
      stored_cell(page, layout.position_of(spot))
        == if area.has(spot) {
          patch.at(spot)
        } else {
          stored_cell(old page, layout.position_of(spot))
        }
    }
  }

  layout.each_spot(area, (spot, position) => {
    invariant every other: Spot {
      if layout.is_in_one_tile(area.including(other)) {
        is_done = area.has(other) and layout.position_of(other) < position
        stored_cell(page, layout.position_of(other))
          == if is_done {
            patch.at(other)
          } else {
            stored_cell(old page, layout.position_of(other))
          }
      }
    }

    put_cell(edit page, position, patch.at(spot))
  })
}

pub fn edges_among(layout: Tiling, page: [u8], area: Area) -> List<Edge> {
  proved require layout.is_in_one_tile(area)
  claim every edge: Edge {
    result.has(edge)
      == (area.has(edge.spot)
        and stored_cell(page, layout.position_of(edge.spot)) == edge.cell
        and edge.cell.state is not :resting)
  }

  var edges = List<Edge>()
  layout.each_spot(area, (spot, position) => {
    invariant every edge: Edge {
      edges.has(edge)
        == (area.has(edge.spot)
          and layout.position_of(edge.spot) < position
          and stored_cell(page, layout.position_of(edge.spot)) == edge.cell
          and edge.cell.state is not :resting)
    }

    if cell_in(page, position) is some(cell) and cell.state is not :resting {
      edges.push(Edge { spot, cell })
    }
  })

  edges
}
