// A chart that's small enough to check every cell of, for the tests of edits, crashes and overlaps.
import server/scenarios { main_host }
import ../chart
import ../geometry { Area, Spot }
import ../main { output, with_machine }
import ../model { fresh_distance }
import ../tiling { Tiling }

pub const cove = Area { left: 0, top: 0, right: 6, bottom: 2 }
pub const west = Spot { x: 0, y: 0 }
pub const east = Spot { x: 6, y: 2 }

// Runs a test's commands on a settled chart of three small tiles, with shoals at `west` and `east`.
pub fn with_cove(scene: fn()) {
  with_machine(() => {
    main_host().run_function(() => chart.create("c", Tiling { width: 7, height: 3, tile_side: 3 }))
    _ = output("c add {west} {east}")
    scene()
  })
}

// Whether each cell that `show` didn't mark is what a fresh calculation gives.
pub fn agrees(shown: Str, shoals: [Spot]) -> Bool {
  spaced = shown.replace("?", "? ")
  labels = spaced.words().list()
  expected = cove.spots().map(spot => match fresh_distance(shoals, spot) {
    none => "."
    some(0) => "#"
    some(distance) => "{distance}"
  })

  labels.size == expected.size
    and every index, label in labels { label.ends_with("?") or label == expected[index] }
}

pub fn expect_settled(shoals: [Spot]) {
  shown = output("c show")
  expect agrees(shown, shoals) and not shown.contains("?")
}
