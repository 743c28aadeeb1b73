// Generated histories of a small chart, for the tests of the modules that use one.
import ./chart { Backlog, Chart }
import ./geometry { Area, Spot }
import ./pager { Pager }
import ./tiling { Tiling }

pub const harbor = Area { left: 0, top: 0, right: 10, bottom: 6 }

pub type HarborSpot = Spot where harbor.has(it)
pub type SmallTile = Int where 1 <= it <= 5

// Dredging picks one of the shoals that there are, since a random spot would seldom be one.
pub type Action =
  | add(HarborSpot)
  | add_bank(HarborSpot, HarborSpot)
  | dredge(u8)
  | dredge_channel(HarborSpot, HarborSpot)
  | work(u8)
  | settle
  | restart

pub type Actions = List<Action> where it.size <= 24

// The cache is smaller than a patch's nine tiles, so pages are evicted all the time.
pub fn reopen() -> Chart { Chart.of(Pager.open_to_write("c", 3)) }

pub fn settle(edit sea: Chart) -> Int {
  steps = sea.advance(100_000)
  expect sea.is_settled()
  steps
}

// Returns the chart, with whatever work is left, and the shoals that it should have.
pub fn play(tile_side: SmallTile, actions: [Action]) -> (Chart, List<Spot>) {
  chart.create("c", Tiling { width: harbor.width(), height: harbor.height(), tile_side })
  var sea = reopen(), shoals = List<Spot>()
  for action in actions {
    match action {
      :add(spot) => add(edit sea, edit shoals, Area.of(spot))
      :add_bank(a, b) => add(edit sea, edit shoals, Area.between(a, b))
      :dredge(pick) => if shoals.size > 0 {
        spot = shoals[Int(pick) % shoals.size]
        dredge(edit sea, edit shoals, Area.of(spot))
      }
      :dredge_channel(a, b) => dredge(edit sea, edit shoals, Area.between(a, b))
      :work(steps) => expect sea.advance(steps % 40) == steps % 40 or sea.is_settled()
      :settle => _ = settle(edit sea)
      :restart => {
        sea.save()
        _ = take sea
        sea = reopen()
      }
    }

    expect sea.header.shoals == shoals.size
    expect_backlogs(edit sea)
  }

  (sea, shoals)
}

pub fn add(edit sea: Chart, edit shoals: List<Spot>, area: Area) {
  fresh = area.spots().filter(spot => not shoals.has(spot))
  expect sea.apply(:add, [area, area]) == fresh.size
  shoals.append(fresh)
}

pub fn dredge(edit sea: Chart, edit shoals: List<Spot>, area: Area) {
  expect sea.apply(:dredge, [area]) == shoals.count(spot => area.has(spot))
  shoals.retain(spot => not area.has(spot))
}

// The header has to sum up the edge cells of each tile, and list no other tiles.
pub fn expect_backlogs(edit sea: Chart) {
  Tiling { width, tile_side, .. } = sea.header.tiling
  whole = sea.load(sea.header.tiling.bounds())
  var expected = Map<Int, Backlog>()
  for spot in whole.area.spots() {
    cell = whole.at(spot) else continue
    if cell.state is :resting { continue }

    tile = spot.y / tile_side * width.ceil_div(tile_side) + spot.x / tile_side
    edit backlog = expected.get_or_insert(tile, Backlog {
      clearing: 0,
      spreading: 0,
      least_distance: cell.distance,
    })

    if cell.state is :clearing { backlog.clearing += 1 } else { backlog.spreading += 1 }
    backlog.least_distance = min(backlog.least_distance, cell.distance)
  }

  expect sea.header.backlogs == expected
}
