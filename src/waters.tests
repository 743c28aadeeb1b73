import system { FakeDisk }
import ./chart { OffChart }
import ./soundings { nearest_to }
import ./voyages { Actions, HarborSpot, SmallTile, harbor, play }

with Fs, Disk, FileInfo, FileControl = FakeDisk.new()

type Corners = List<(HarborSpot, HarborSpot)> where it.size <= 3

test "a cell's room is the distance that a query gives it, unless it's avoided or off the chart" (
  tile_side: SmallTile,
  actions: Actions,
  corners: Corners,
) {
  var (sea, _) = play(tile_side, actions)
  avoided = corners.map(((a, b)) => Area.between(a, b))
  spots = Area { ..harbor, right: 65, bottom: 7 }.spots()
  expected = spots.map(spot => {
    if not harbor.has(spot) or avoided.any(area => area.has(spot)) { return 0 }
    nearest_to(edit sea, spot)?.distance else open_water
  })

  var waters = Waters.of(sea, avoided)
  expect spots.map(spot => waters.room_at(spot)) == expected
}

test "an avoided area has to be on the chart" {
  (sea, _) = play(4, [])
  expect Waters.of(sea, [harbor, Area { ..harbor, bottom: 7 }]) fails OffChart {
    spot: Spot { x: 10, y: 7 },
    ..,
  }
}
