// The fresh calculation that tests compare with. It shares no arithmetic with the program.
import ./geometry { Spot }
import ./waves { Patch }

pub fn steps_between(a: Spot, b: Spot) -> Int {
  max(a.x, b.x) - min(a.x, b.x) + max(a.y, b.y) - min(a.y, b.y)
}

pub fn fresh_distance(shoals: [Spot], spot: Spot) -> Int? {
  shoals.map(shoal => steps_between(shoal, spot)).min()
}

pub fn expect_exact(patch: Patch, shoals: [Spot]) {
  for spot in patch.area.spots() {
    expect patch.at(spot)?.distance == fresh_distance(shoals, spot)
    if patch.at(spot) is some(cell) {
      expect cell.state == :resting and shoals.has(cell.nearest)
      expect steps_between(spot, cell.nearest) == cell.distance
    }
  }
}
