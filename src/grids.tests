test "a block holds its own spots, and no others" {
  marks = [0, 1, 63, 64, 65, 127, 128, 2047, 2048, 65_471, 65_472, 65_535]
  spots = marks.flat_map(y => marks.map(x => Spot { x, y }))
  for filled in spots {
    var grid = Grid<Spot>.new()
    grid.fill_block(filled, spot => spot)
    for spot in spots {
      is_in_block = spot.x / 64 == filled.x / 64 and spot.y / 64 == filled.y / 64
      expect grid.at(spot) == if is_in_block { spot } else { none }
      expect block_around(filled).has(spot) == is_in_block
    }
  }
}

test "a grid counts each block once" {
  var grid = Grid<Int>.new()
  for x in [0, 63, 64, 2048, 0] { grid.put(Spot { x, y: 0 }, x, -1) }
  grid.fill_block(Spot { x: 1, y: 1 }, _ => 7)
  expect grid.block_count == 3
}
