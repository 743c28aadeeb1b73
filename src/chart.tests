import sim
import system { FakeDisk }
import tasks
import ./model { expect_exact, steps_between }
import ./voyages { Actions, HarborSpot, SmallTile, harbor, play, reopen, settle }

with Fs, Disk, FileInfo, FileControl = FakeDisk.new()

test "any history settles to a fresh calculation" (tile_side: SmallTile, actions: Actions) {
  var (sea, shoals) = play(tile_side, actions)
  _ = settle(edit sea)
  expect_exact(sea.load(harbor), shoals)
}

test "a wave that crosses tiles changes only the cells that it improves or invalidates" (
  tile_side: SmallTile,
  actions: Actions,
  spot: HarborSpot,
) {
  var (sea, shoals) = play(tile_side, actions + [:settle])
  before = sea.load(harbor)
  is_dredged = shoals.has(spot)
  affected = harbor.spots().filter(other => {
    cell = before.at(other) else return true
    if is_dredged { cell.nearest == spot } else { steps_between(spot, other) < cell.distance }
  })

  _ = sea.apply(if is_dredged { :dredge } else { :add }, [Area.of(spot)])
  steps = settle(edit sea)
  after = sea.load(harbor)
  expect harbor.spots().filter(other => after.at(other) != before.at(other)) == affected
  if not is_dredged { expect steps == affected.size }
}

// Within a larger tile, a wave may run ahead of a nearer one that's still outside it.
test "on tiles of one cell, the waves of many new shoals step each cell once" (
  first: HarborSpot,
  others: List<HarborSpot>,
) {
  var (sea, _) = play(1, [])
  _ = sea.apply(:add, ([first] + others).map(Area.of))
  expect settle(edit sea) == harbor.spots().size
}

test "a small wave writes only its own tile" {
  var (sea, _) = play(4, [:add(Spot { x: 2, y: 1 }), :add(Spot { x: 0, y: 2 }), :settle, :restart])
  earlier = Disk.write_at.calls.size

  _ = sea.apply(:add, [Area.of(Spot { x: 0, y: 0 })])
  expect settle(edit sea) == 2
  sea.save()

  // A page that's evicted and then changed again is written twice, to one slot.
  page_writes = Disk.write_at.calls[earlier..].filter(call => call.args.data.size == 4 * 4 * 8)
  expect Set.of(page_writes.map(call => call.args.at)).size == 1
}

test "after any history, compacting keeps every cell, and just the tiles that have one" (
  tile_side: SmallTile,
  actions: Actions,
) {
  var (sea, shoals) = play(tile_side, actions)
  sea.save()
  (header, before) = (copy sea.header, sea.load(harbor))
  in_use = Set.of(harbor.spots().filter_map(spot => {
    _ = try before.at(spot)
    (spot.x / tile_side, spot.y / tile_side)
  }))

  _ = take sea
  usage = compact("c")
  expect usage == Usage { pages: in_use.size, bytes: Fs.files["c/tiles"].size }
  expect usage.bytes.ceil_div(4096) == in_use.size

  sea = reopen()
  expect sea.header == header and sea.load(harbor) == before
  _ = settle(edit sea)
  expect_exact(sea.load(harbor), shoals)
}

test "an area that leaves the chart is refused before anything changes" {
  var (sea, _) = play(4, [])
  outside = Area { ..harbor, right: 11 }
  expect sea.apply(:add, [harbor, outside]) fails OffChart { spot: Spot { x: 11, y: 6 }, .. }
  expect sea.is_settled()
}

test "a manifest that isn't a chart's is reported" {
  header = bytes.encode(Header { tiling: Tiling { width: 5, height: 5, tile_side: 2 } })
  if each(true, false) { pager.create("c", 8, header) } else { pager.create("c", 32, [0xff]) }
  expect Chart.of(Pager.open_to_read("c", 1)) fails Damaged.manifest
  expect compact("c") fails Damaged.manifest
}

test "a header that lists work which isn't there stops the waves, so they can't spin forever" {
  sim.allow_panics(1)
  phantom = Backlog { clearing: each(0, 1), spreading: 1, least_distance: 0 }
  expect tasks.isolated(() => {
    var (sea, _) = play(4, [])
    sea.header.backlogs[0] = phantom
    sea.advance(10)
  }) fails tasks.StopReport { .. }
}
