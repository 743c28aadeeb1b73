import ./model { fresh_distance, steps_between }

const pond = Area { left: 3, top: 2, right: 9, bottom: 6 }

type PondSpot = Spot where pond.has(it)

fn Patch.settle(edit self) -> Int { @advance(@area, :spreading, 100_000) }

fn expect_exact(patch: Patch, shoals: [Spot]) {
  for spot in patch.area.spots() {
    expect patch.at(spot)?.distance == fresh_distance(shoals, spot)
    if patch.at(spot) is some(cell) {
      expect cell.state == :resting and shoals.has(cell.nearest)
      expect steps_between(spot, cell.nearest) == cell.distance
    }
  }
}

test "shoals that are added during other waves settle exactly" (edits: List<(PondSpot, u8)>) {
  var patch = Patch.empty(pond), shoals = List<Spot>()
  for (spot, steps) in edits {
    expect patch.add_shoal(spot) == not shoals.has(spot)
    shoals.push_unique(spot)
    _ = patch.advance(pond, :spreading, steps % 16)
  }

  _ = patch.settle()
  expect_exact(patch, shoals)
}

test "a new shoal's wave visits just the cells that it improves" (
  shoals: List<PondSpot>,
  added: PondSpot,
) {
  var patch = Patch.empty(pond)
  for shoal in shoals { _ = patch.add_shoal(shoal) }
  _ = patch.settle()
  before = copy patch

  _ = patch.add_shoal(added)
  steps = patch.settle()
  improved = pond.spots().filter(spot => {
    shoals.all(shoal => steps_between(added, spot) < steps_between(shoal, spot))
  })

  expect steps == improved.size
  expect pond.spots().filter(spot => patch.at(spot) != before.at(spot)) == improved
}
