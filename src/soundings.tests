import system { FakeDisk }
import ./chart
import ./model { fresh_distance, steps_between }
import ./pager { Pager }
import ./tiling { Tiling }
import ./voyages { Actions, HarborSpot, SmallTile, harbor, play, reopen, settle }

with Fs, Disk, FileInfo, FileControl = FakeDisk.new()

test "a settled sounding is right, and the pending work never changes it" (
  tile_side: SmallTile,
  actions: Actions,
) {
  var (sea, shoals) = play(tile_side, actions + [:restart])
  spots = harbor.spots()
  var promised = Map<Spot, Nearest?>()
  loop {
    for index, sounding in sound(edit sea, spots) {
      spot = spots[index]
      if promised.get(spot) is some(promise) { expect sounding.nearest == promise }
      if not sounding.is_settled { continue }

      promised[spot] = sounding.nearest
      expect sounding.nearest?.distance == fresh_distance(shoals, spot)
      if sounding.nearest is some(nearest) {
        expect shoals.has(nearest.shoal) and steps_between(spot, nearest.shoal) == nearest.distance
      }
    }

    if sea.advance(7) == 0 { break }
  }

  expect promised.size == spots.size
}

test "skipping far tiles and edges misses no threat" (tile_side: SmallTile, actions: Actions) {
  var (sea, _) = play(tile_side, actions)
  whole = sea.load(harbor)
  spots = harbor.spots()
  together = sound(edit sea, spots)
  for index, spot in spots {
    expect sound(edit sea, [spot]) == [together[index]]
    cell = whole.at(spot) else continue
    is_threatened = spots.any(other => {
      whole.at(other) is some(edge) and edge.threatens(steps_between(other, spot), cell.distance)
    })

    expect together[index].is_settled == not is_threatened
  }
}

test "a change leaves the answers that it can't reach settled" (
  tile_side: SmallTile,
  actions: Actions,
  changed: HarborSpot,
) {
  var (sea, shoals) = play(tile_side, actions + [:settle])
  _ = sea.apply(if shoals.has(changed) { :dredge } else { :add }, [Area.of(changed)])
  unreachable = harbor.spots().filter(spot => {
    shoals.any(shoal => steps_between(shoal, spot) < steps_between(changed, spot))
  })

  while not sea.is_settled() {
    expect sound(edit sea, unreachable).all(sounding => sounding.is_settled)
    _ = sea.advance(7)
  }
}

fn row_of(area: Area, y: Coordinate) -> List<Spot> { Area { ..area, top: y, bottom: y }.spots() }

test "any area's rows are sounded as `sound` would, in either order" (
  tile_side: SmallTile,
  actions: Actions,
  a: HarborSpot,
  b: HarborSpot,
) {
  var (sea, _) = play(tile_side, actions)
  area = Area.between(a, b)
  rows = List.filled_by(area.height(), down => area.top + down)
  expected = Map.of(rows, y => (y, sound(edit sea, row_of(area, y))))
  var sounder = Sounder.of(sea, area)
  for y in rows + rows.reversed() { expect sounder.row(y) == expected[y] }
}

// Returns a chart of 24 by 24 cells in tiles of 4, whose last save has damaged the tile that this
// spot's new shoal is in. Its only other shoal is settled, in the northwest corner.
fn damaged_around(spot: Spot) -> Chart {
  chart.create("c", Tiling { width: 24, height: 24, tile_side: 4 })
  var sea = reopen()
  _ = sea.apply(:add, [Area { left: 0, top: 0, right: 0, bottom: 0 }])
  _ = settle(edit sea)
  sea.save()
  _ = sea.apply(:add, [Area.of(spot)])
  sea.save()

  size = Fs.files["c/tiles"].size
  Fs.files["c/tiles"][size - 1] ^= 1
  Chart.of(Pager.open_to_read("c", 2))
}

test "a damaged tile stops only the rows that its wave might threaten" {
  var sounder =
    Sounder.of(damaged_around(Spot { x: 0, y: 12 }), Area { left: 0, top: 0, right: 0, bottom: 23 })

  // Rows 4 to 7 are one band.
  for y in 0..6 { expect sounder.row(y).all(sounding => sounding.is_settled) }
  expect sounder.row(6) fails Damaged.page(18)
}

test "an area has to be on the chart" {
  (sea, _) = play(4, [])
  expect Sounder.of(sea, Area { left: 0, top: 0, right: 11, bottom: 0 }) fails chart.OffChart { .. }
}
