test "a block holds its own spots, and no others" {
  marks = [0, 1, 63, 64, 65, 127, 128, 65_471, 65_472, 65_535]
  spots = marks.flat_map(y => marks.map(x => Spot { x, y }))
  for filled in spots {
    var grid = Grid<Spot>.new()
    grid.fill_block(filled, spot => spot)
    for spot in spots {
      is_in_block = spot.x / 64 == filled.x / 64 and spot.y / 64 == filled.y / 64
      expect grid.at(spot) == if is_in_block { spot } else { none }
      expect block_around(filled).has(spot) == is_in_block
    }
  }
}
