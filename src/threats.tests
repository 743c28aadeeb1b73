import system { FakeDisk }
import ./chart
import ./pager { Pager }
import ./voyages { Actions, HarborSpot, SmallTile, play, reopen, settle }

with Fs, Disk, FileInfo, FileControl = FakeDisk.new()

fn row_of(area: Area, y: Coordinate) -> List<Spot> { Area { ..area, top: y, bottom: y }.spots() }

test "any area's rows are sounded as `sound` would, in either order" (
  tile_side: SmallTile,
  actions: Actions,
  a: HarborSpot,
  b: HarborSpot,
) {
  var (sea, _) = play(tile_side, actions)
  area = Area.between(a, b)
  rows = List.filled_by(area.height(), down => area.top + down)
  expected = Map.of(rows, y => (y, sound(edit sea, row_of(area, y))))
  var sounder = Sounder.of(sea, area)
  for y in rows + rows.reversed() { expect sounder.row(y) == expected[y] }
}

// Returns a chart of 24 by 24 cells in tiles of 4, whose last save has damaged the tile that this
// spot's new shoal is in. Its only other shoal is settled, in the northwest corner.
fn damaged_around(spot: Spot) -> Chart {
  chart.create("c", Tiling { width: 24, height: 24, tile_side: 4 })
  var sea = reopen()
  _ = sea.apply(:add, [Area { left: 0, top: 0, right: 0, bottom: 0 }])
  _ = settle(edit sea)
  sea.save()
  _ = sea.apply(:add, [Area.of(spot)])
  sea.save()

  size = Fs.files["c/tiles"].size
  Fs.files["c/tiles"][size - 1] ^= 1
  Chart.of(Pager.open_to_read("c", 2))
}

test "a damaged tile stops only the rows that its wave might threaten" {
  var sounder =
    Sounder.of(damaged_around(Spot { x: 0, y: 12 }), Area { left: 0, top: 0, right: 0, bottom: 23 })

  // Rows 4 to 7 are one band.
  for y in 0..6 { expect sounder.row(y).all(sounding => sounding.is_settled) }
  expect sounder.row(6) fails Damaged.page(18)
}

test "an area has to be on the chart" {
  (sea, _) = play(4, [])
  expect Sounder.of(sea, Area { left: 0, top: 0, right: 11, bottom: 0 }) fails chart.OffChart { .. }
}
