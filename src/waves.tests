import ./model { expect_exact, steps_between }

const pond = Area { left: 3, top: 2, right: 9, bottom: 6 }

type PondSpot = Spot where pond.has(it)

// Dredging picks one of the shoals that there are, since a random spot would seldom be one.
type Action = add(PondSpot) | dredge(u8) | work(u8)

fn Patch.work(edit self, max_steps: Size) -> Int {
  cleared = @advance(@area, :clearing, max_steps)
  cleared + @advance(@area, :spreading, max_steps - cleared)
}

fn Patch.settle(edit self) -> Int { @work(100_000) }

fn settled_pond(shoals: [Spot]) -> Patch {
  var patch = Patch.empty(pond)
  for shoal in shoals { _ = patch.add_shoal(shoal) }
  _ = patch.settle()
  patch
}

test "shoals that come and go during other waves settle exactly" (actions: List<Action>) {
  var patch = Patch.empty(pond), shoals = List<Spot>()
  for action in actions {
    match action {
      :add(spot) => {
        expect patch.add_shoal(spot) == not shoals.has(spot)
        shoals.push_unique(spot)
      }
      :dredge(pick) => if shoals.size > 0 {
        spot = shoals.remove(Int(pick) % shoals.size)
        expect patch.dredge(spot) and not patch.dredge(spot)
      }
      :work(steps) => _ = patch.work(steps % 16)
    }
  }

  _ = patch.settle()
  expect_exact(patch, shoals)
}

test "cells that a short-lived shoal cut off are cleared with their own shoal" {
  first = Spot { x: 0, y: 0 }
  second = Spot { x: 3, y: 0 }
  var patch = Patch.empty(Area.between(first, Spot { x: 8, y: 0 }))
  _ = patch.add_shoal(first)
  _ = patch.settle()

  _ = patch.add_shoal(second)
  _ = patch.work(each(0..4))
  expect patch.dredge(second) and patch.dredge(first)
  _ = patch.settle()
  expect_exact(patch, [])
}

test "a shoal can come back while its cells are being cleared" {
  shoal = Spot { x: 5, y: 4 }
  var patch = settled_pond([shoal])
  _ = patch.dredge(shoal)
  _ = patch.work(each(0..36))
  expect patch.add_shoal(shoal)
  _ = patch.settle()
  expect_exact(patch, [shoal])
}

test "a new shoal's wave visits just the cells that it improves" (
  shoals: List<PondSpot>,
  added: PondSpot,
) {
  var patch = settled_pond(shoals)
  before = copy patch

  _ = patch.add_shoal(added)
  steps = patch.settle()
  improved = pond.spots().filter(spot => {
    shoals.all(shoal => steps_between(added, spot) < steps_between(shoal, spot))
  })

  expect steps == improved.size
  expect pond.spots().filter(spot => patch.at(spot) != before.at(spot)) == improved
}

test "dredging clears and refills just the cells that depended on that shoal" (
  shoals: List<PondSpot>,
  dredged: PondSpot,
) {
  var patch = settled_pond(shoals + [dredged])
  before = copy patch
  dependent = pond.spots().filter(spot => before.at(spot)?.nearest == dredged)

  _ = patch.dredge(dredged)
  expect patch.advance(pond, :clearing, 100_000) == dependent.size
  expect pond.spots().filter(spot => patch.at(spot) is none) == dependent

  _ = patch.settle()
  expect pond.spots().filter(spot => patch.at(spot) != before.at(spot)) == dependent
  expect_exact(patch, shoals.filter(shoal => shoal != dredged))
}
