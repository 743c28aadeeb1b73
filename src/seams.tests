// Histories of a chart with the 64-cell tiles that users get, aimed at the seams between them.
import system { FakeDisk }
import ./chart { Chart }
import ./geometry { Area, Spot }
import ./model { expect_exact, fresh_distance, leg_touches, steps_between }
import ./routes { clearance }
import ./soundings { sound }
import ./tiling { Tiling }
import ./voyages { add, dredge, expect_backlogs, reopen, settle }

with Fs, Disk, FileInfo, FileControl = FakeDisk.new()

// Three tiles by two. Those at the east and south ends are narrower than a patch's margin.
const bay = Tiling { width: 129, height: 65 }
const columns = [0, 30, 61, 62, 63, 64, 65, 66, 100, 126, 127, 128]
const rows = [0, 30, 61, 62, 63, 64]

// A spot beside a seam or a border, or in the middle of a tile.
data Mark { column: u8, row: u8 }

fn Mark.spot(self) -> Spot {
  Spot { x: columns[Int(@column) % columns.size], y: rows[Int(@row) % rows.size] }
}

fn Mark.bank(self) -> Area { Area.of(@spot()).widened(1, bay.bounds()) }

type Action = add(Mark) | add_bank(Mark) | dredge(u8) | dredge_channel(Mark) | work(u16) | restart
type Actions = List<Action> where it.size <= 8
type Marks = List<Mark> where it.size <= 3

// Returns a settled chart, and its shoals.
fn settled_bay(spots: [Spot]) -> (Chart, List<Spot>) {
  chart.create("c", bay)
  var sea = reopen(), shoals = List<Spot>()
  for spot in spots { add(edit sea, edit shoals, Area.of(spot)) }
  _ = settle(edit sea)
  (sea, shoals)
}

fn restarted(take sea: Chart) -> Chart {
  sea.save()
  _ = take sea
  reopen()
}

// The cells of a route, in no order within each leg.
fn touched_by(waypoints: [Spot]) -> List<Spot> {
  var touched: List<Spot> = [waypoints[0]]
  for leg in 1..waypoints.size {
    (from, to) = (waypoints[leg - 1], waypoints[leg])
    touched.append(Area.between(from, to).spots().filter(spot => leg_touches(from, to, spot)))
  }

  touched
}

// Returns whether the clearance was settled.
fn check_route(edit sea: Chart, shoals: [Spot], waypoints: [Spot], touched: [Spot]) -> Bool {
  found = clearance(edit sea, copy waypoints)
  if not found.is_settled { return false }

  expect found.tightest?.nearest.distance
    == touched.filter_map(spot => fresh_distance(shoals, spot)).min()
  if found.tightest is some(tightest) {
    expect touched.has(tightest.spot) and shoals.has(tightest.nearest.shoal)
    expect steps_between(tightest.spot, tightest.nearest.shoal) == tightest.nearest.distance
  }

  true
}

fn check_soundings(edit sea: Chart, shoals: [Spot], spots: [Spot]) {
  for index, sounding in sound(edit sea, spots) {
    if sounding.is_settled {
      expect sounding.nearest?.distance == fresh_distance(shoals, spots[index])
    }
  }
}

test "across full-size tiles, answers are right or marked at every point of a history" (
  first: Marks,
  actions: Actions,
  start: Mark,
  turns: Marks,
) {
  set_time_limit(120s)
  var (sea, shoals) = settled_bay(first.map(mark => mark.spot()))
  waypoints = ([start] + turns).map(mark => mark.spot())
  touched = touched_by(waypoints)
  for action in actions {
    match action {
      :add(mark) => add(edit sea, edit shoals, Area.of(mark.spot()))
      :add_bank(mark) => add(edit sea, edit shoals, mark.bank())
      :dredge(pick) => if shoals.size > 0 {
        spot = shoals[Int(pick) % shoals.size]
        dredge(edit sea, edit shoals, Area.of(spot))
      }
      :dredge_channel(mark) => dredge(edit sea, edit shoals, mark.bank())
      :work(steps) => _ = sea.advance(steps % 8000)
      :restart => sea = restarted(sea)
    }

    _ = check_route(edit sea, shoals, waypoints, touched)
    check_soundings(edit sea, shoals, touched)
  }

  expect_backlogs(edit sea)
  _ = settle(edit sea)
  expect check_route(edit sea, shoals, waypoints, touched)
  expect_exact(sea.load(bay.bounds()), shoals)
}

test "dredging at a corner of four tiles touches only its own cells, and routes stay right" {
  set_time_limit(120s)
  dredged = Spot { x: each(63, 64), y: each(63, 64) }
  var (sea, shoals) = settled_bay([Spot { x: 2, y: 3 }, dredged, Spot { x: 128, y: 20 }])
  before = sea.load(bay.bounds())
  dependent = bay.bounds().spots().filter(spot => before.at(spot)?.nearest == dredged)

  // Each is several batches long. Only the near one owes its clearance to the dredged shoal.
  near = [Spot { x: 0, y: 64 }, Spot { x: 128, y: 50 }]
  far = [Spot { x: 128, y: 5 }, Spot { x: 0, y: 0 }]
  (near_cells, far_cells) = (touched_by(near), touched_by(far))

  dredge(edit sea, edit shoals, Area.of(dredged))
  expect not check_route(edit sea, shoals, near, near_cells)
  while not sea.is_settled() {
    _ = sea.advance(499)
    sea = restarted(sea)
    _ = check_route(edit sea, shoals, near, near_cells)
    check_soundings(edit sea, shoals, near_cells)
    expect check_route(edit sea, shoals, far, far_cells)
  }

  expect check_route(edit sea, shoals, near, near_cells)
  after = sea.load(bay.bounds())
  expect bay.bounds().spots().filter(spot => after.at(spot) != before.at(spot)) == dependent
  expect_exact(after, shoals)
}

test "a long route is unsettled by a new shoal beside any stretch of it" {
  var (sea, shoals) = settled_bay([Spot { x: 70, y: 33 }])
  waypoints = [Spot { x: 0, y: 30 }, Spot { x: 128, y: 30 }, Spot { x: 128, y: 64 }]
  touched = touched_by(waypoints)
  added = each(
    Spot { x: 0, y: 28 },
    Spot { x: 64, y: 28 },
    Spot { x: 65, y: 28 },
    Spot { x: 128, y: 28 },
    Spot { x: 126, y: 64 },
  )

  add(edit sea, edit shoals, Area.of(added))
  expect not check_route(edit sea, shoals, waypoints, touched)
  _ = settle(edit sea)
  expect check_route(edit sea, shoals, waypoints, touched)
}
