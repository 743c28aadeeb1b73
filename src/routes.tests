import system { FakeDisk }
import ./model { fresh_distance, leg_touches, steps_between }
import ./voyages { Actions, HarborSpot, SmallTile, harbor, play }

with Fs, Disk, FileInfo, FileControl = FakeDisk.new()

type Turns = List<HarborSpot> where it.size <= 3

test "a leg has every cell that its line touches, once each and in order" {
  spots = harbor.spots()
  for from in spots {
    for to in spots {
      cells = [from] + cells_of_leg(from, to)
      expect cells.sorted_by(spot => (spot.y, spot.x))
        == spots.filter(spot => leg_touches(from, to, spot))
      expect cells.map(spot => steps_between(from, spot)).is_sorted()
    }
  }
}

test "the longest leg ends at the far corner" {
  cells = cells_of_leg(Spot { x: 65_535, y: 0 }, Spot { x: 0, y: 65_535 })
  expect cells.size == 3 * 65_535 and cells.last() == Spot { x: 0, y: 65_535 }
}

test "a settled clearance is a fresh calculation's, and the pending work never changes it" (
  tile_side: SmallTile,
  actions: Actions,
  start: HarborSpot,
  turns: Turns,
) {
  var (sea, shoals) = play(tile_side, actions + [:restart])
  waypoints: List<Spot> = [start] + turns
  touched = harbor.spots().filter(spot => {
    spot == start
      or (any leg in 1..waypoints.size { leg_touches(waypoints[leg - 1], waypoints[leg], spot) })
  })

  expected = touched.filter_map(spot => fresh_distance(shoals, spot)).min()

  var promised = List<Tightest?>()
  loop {
    found = clearance(edit sea, waypoints)
    if found.is_settled {
      expect found.tightest?.nearest.distance == expected
      promised.push(found.tightest)
      if found.tightest is some(Tightest { spot, nearest, .. }) {
        expect touched.has(spot) and shoals.has(nearest.shoal)
        expect steps_between(spot, nearest.shoal) == nearest.distance
      }
    }

    expect promised.all(promise => promise == found.tightest)
    if sea.advance(5) == 0 { break }
  }

  expect promised.size > 0
}
