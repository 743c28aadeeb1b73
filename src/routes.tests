import system { FakeDisk }
import ./model { fresh_distance, leg_touches, steps_between }
import ./voyages { Actions, HarborSpot, SmallTile, harbor, play }

with Fs, Disk, FileInfo, FileControl = FakeDisk.new()

type Turns = List<HarborSpot> where it.size <= 3

test "a settled clearance is a fresh calculation's, and the pending work never changes it" (
  tile_side: SmallTile,
  actions: Actions,
  start: HarborSpot,
  turns: Turns,
) {
  var (sea, shoals) = play(tile_side, actions + [:restart])
  waypoints: List<Spot> = [start] + turns
  touched = harbor.spots().filter(spot => {
    spot == start
      or (any leg in 1..waypoints.size { leg_touches(waypoints[leg - 1], waypoints[leg], spot) })
  })

  expected = touched.filter_map(spot => fresh_distance(shoals, spot)).min()

  var promised = List<Tightest?>()
  loop {
    found = clearance(edit sea, waypoints)
    if found.is_settled {
      expect found.tightest?.nearest.distance == expected
      promised.push(found.tightest)
      if found.tightest is some(Tightest { spot, nearest, .. }) {
        expect touched.has(spot) and shoals.has(nearest.shoal)
        expect steps_between(spot, nearest.shoal) == nearest.distance
      }
    }

    expect promised.all(promise => promise == found.tightest)
    if sea.advance(5) == 0 { break }
  }

  expect promised.size > 0
}
