test "an area's pieces hold each of its spots once, each in a place of its own" {
  tiling = Tiling { width: 7, height: 5, tile_side: each(1, 2, 3, 5, 8) }
  area = Area.between(Spot { x: each(0, 2, 3), y: each(0, 3) }, Spot { x: each(3, 6), y: 4 })
  var seen = List<Spot>(), places = Set<(Int, Int)>()
  for piece in tiling.pieces(area) {
    tiling.each_spot(piece.area, (spot, position) => {
      expect tiling.tile_at(spot) == piece.tile and tiling.position_of(spot) == position
      expect (position + 1) * cell_bytes <= tiling.page_size()
      expect places.add((piece.tile, position))
      seen.push(spot)
    })
  }

  expect seen.sorted_by(spot => (spot.y, spot.x)) == area.spots()
}

test "the largest chart's last tile ends at its corner" {
  tiling = Tiling { width: max_side, height: max_side }
  last = tiling.tile_at(Spot { x: 65_535, y: 65_535 })
  expect last == 1024 * 1024 - 1
  expect tiling.area_of(last) == Area { left: 65_472, top: 65_472, right: 65_535, bottom: 65_535 }
}

// A checksum can't tell if these change, and old charts would then give wrong answers.
test "saved charts number their tiles and cells row by row, with the low byte first" {
  tiling = Tiling { width: 130, height: 70 }
  spot = Spot { x: 3, y: 66 }
  expect tiling.tile_at(spot) == 3 and tiling.position_of(spot) == 131

  var page = List.filled(tiling.page_size(), u8(0))
  put_cell(edit page, 131, Cell { nearest: Spot { x: 1, y: 66 }, distance: 2, state: :resting })
  put_cell(edit page, 132, Cell { nearest: Spot { x: 1, y: 66 }, distance: 3, state: :clearing })
  expect page[1048..1064] == [9, 0, 0, 0, 1, 0, 66, 0, 15, 0, 0, 0, 1, 0, 66, 0]
}
