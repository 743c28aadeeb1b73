// The fresh calculation that tests compare with. It calls none of the program's code.
import ./geometry { Spot }

pub fn steps_between(a: Spot, b: Spot) -> Int {
  max(a.x, b.x) - min(a.x, b.x) + max(a.y, b.y) - min(a.y, b.y)
}

pub fn fresh_distance(shoals: [Spot], spot: Spot) -> Int? {
  shoals.map(shoal => steps_between(shoal, spot)).min()
}
