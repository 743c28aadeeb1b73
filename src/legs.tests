import ./model { leg_touches, steps_between }
import ./voyages { harbor }

test "a leg has every cell that its line touches, once each and in order" {
  spots = harbor.spots()
  for from in spots {
    for to in spots {
      cells = [from] + cells_of_leg(from, to)
      expect cells.sorted_by(spot => (spot.y, spot.x))
        == spots.filter(spot => leg_touches(from, to, spot))
      expect cells.map(spot => steps_between(from, spot)).is_sorted()
      for steps in 0..=steps_between(from, to) {
        expect Set.of(cells_after(from, to, steps))
          == Set.of(cells.filter(spot => steps_between(from, spot) == steps))
      }
    }
  }
}

test "the longest leg ends at the far corner" {
  cells = cells_of_leg(Spot { x: 65_535, y: 0 }, Spot { x: 0, y: 65_535 })
  expect cells.size == 3 * 65_535 and cells.last() == Spot { x: 0, y: 65_535 }
}
