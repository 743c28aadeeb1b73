test "an area's pieces hold each of its spots once, each in a place of its own" {
  tiling = Tiling { width: 7, height: 5, tile_side: each(1, 2, 3, 5, 8) }
  area = Area.between(Spot { x: each(0, 2, 3), y: each(0, 3) }, Spot { x: each(3, 6), y: 4 })
  var seen = List<Spot>(), places = Set<(Int, Int)>()
  for piece in tiling.pieces(area) {
    tiling.each_spot(piece.area, (spot, position) => {
      expect tiling.tile_at(spot) == piece.tile and tiling.position_of(spot) == position
      expect (position + 1) * cell_bytes <= tiling.page_size()
      expect places.add((piece.tile, position))
      seen.push(spot)
    })
  }

  expect seen.sorted_by(spot => (spot.y, spot.x)) == area.spots()
}

test "the largest chart's last tile ends at its corner" {
  tiling = Tiling { width: max_side, height: max_side }
  last = tiling.tile_at(Spot { x: 65_535, y: 65_535 })
  expect last == 1024 * 1024 - 1
  expect tiling.area_of(last) == Area { left: 65_472, top: 65_472, right: 65_535, bottom: 65_535 }
}
