import system { FakeDisk }
import ./model { fresh_distance, steps_between }
import ./voyages { Actions, HarborSpot, SmallTile, harbor, play }

with Fs, Disk, FileInfo, FileControl = FakeDisk.new()

test "a settled sounding is right, and the pending work never changes it" (
  tile_side: SmallTile,
  actions: Actions,
) {
  var (sea, shoals) = play(tile_side, actions + [:restart])
  spots = harbor.spots()
  var promised = Map<Spot, Nearest?>()
  loop {
    for index, sounding in sound(edit sea, spots) {
      spot = spots[index]
      if promised.get(spot) is some(promise) { expect sounding.nearest == promise }
      if not sounding.is_settled { continue }

      promised[spot] = sounding.nearest
      expect sounding.nearest?.distance == fresh_distance(shoals, spot)
      if sounding.nearest is some(nearest) {
        expect shoals.has(nearest.shoal) and steps_between(spot, nearest.shoal) == nearest.distance
      }
    }

    if sea.advance(7) == 0 { break }
  }

  expect promised.size == spots.size
}

test "skipping far tiles and edges misses no threat" (tile_side: SmallTile, actions: Actions) {
  var (sea, _) = play(tile_side, actions)
  whole = sea.load(harbor)
  spots = harbor.spots()
  together = sound(edit sea, spots)
  for index, spot in spots {
    expect sound(edit sea, [spot]) == [together[index]]
    cell = whole.at(spot) else continue
    is_threatened = spots.any(other => {
      whole.at(other) is some(edge) and edge.threatens(steps_between(other, spot), cell.distance)
    })

    expect together[index].is_settled == not is_threatened
  }
}

test "a change leaves the answers that it can't reach settled" (
  tile_side: SmallTile,
  actions: Actions,
  changed: HarborSpot,
) {
  var (sea, shoals) = play(tile_side, actions + [:settle])
  _ = sea.apply(if shoals.has(changed) { :dredge } else { :add }, [Area.of(changed)])
  unreachable = harbor.spots().filter(spot => {
    shoals.any(shoal => steps_between(shoal, spot) < steps_between(changed, spot))
  })

  while not sea.is_settled() {
    expect sound(edit sea, unreachable).all(sounding => sounding.is_settled)
    _ = sea.advance(7)
  }
}
