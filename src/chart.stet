// A chart on disk. It runs the waves a tile at a time, on patches that it copies out of the pages.
//
// A wave's edge is saved in its cells' states. The header lists the tiles that have such cells, and
// is committed together with them.
import bytes { Bytes }
import ./cells { Cell, Distance, State }
import ./geometry { Area, Spot }
import ./locality { is_piece_of, with_piece }
import ./pager { Contents, Damaged, Pager }
import ./tiling { Tiling, cell_in, put_cell, stored_cell }
import ./waves { Patch }

// A step changes a cell's neighbors, and reads theirs.
const step_reach = 2

// The edge cells of one tile: how many there are of each kind, and the least of their distances.
pub data Backlog { clearing: Size, spreading: Size, least_distance: Distance }

pub data Header { tiling: Tiling, shoals: Size = 0, backlogs: Map<Int, Backlog> = Map() }
Header is Bytes { is_saved = true }

pub type Chart { pager: Pager, pub readonly header: Header }

// The whole chart as one patch, which only proofs can afford.
pub spec fn Chart.whole(self) -> Patch { cells_in(@header.tiling, @pager.contents) }

spec fn cells_in(layout: Tiling, contents: Contents) -> Patch {
  opaque

  claim result.area == layout.bounds()
  claim every spot: Spot {
    result.at(spot)
      == if layout.bounds().has(spot) {
        stored_cell(contents.page(layout.tile_at(spot)), layout.position_of(spot))
      } else {
        none
      }
  }

  Patch.of(
    layout.bounds(),
    spot => stored_cell(contents.page(layout.tile_at(spot)), layout.position_of(spot)),
  )
}

// Every page that was read held what had last been put there.
pub spec fn Chart.is_faithful(self) -> Bool { @pager.is_faithful }

// Nothing has happened to the chart but reading.
pub spec fn Chart.is_same_as(self, before: Chart) -> Bool {
  identical(@header, before.header)
    and identical(@pager.contents, before.pager.contents)
    and (before.is_faithful() or not @is_faithful())
}

pub type Change = add | dredge

pub data OffChart { spot: Spot, tiling: Tiling }

pub OffChart is Shown {
  fn text(self) -> LogLine {
    "{@spot.x},{@spot.y} is off the chart, which ends at {@tiling.width - 1},{@tiling.height - 1}"
  }
}

pub fn create(folder: Path, tiling: Tiling) {
  pager.create(folder, tiling.page_size(), bytes.encode(Header { tiling }))
}

pub fn Chart.of(take pages: Pager) -> Chart {
  header = bytes.try_decode<Header>(pages.root()) else fail Damaged.manifest
  if pages.page_size() != header.tiling.page_size() { fail Damaged.manifest }
  Chart { pager: pages, header }
}

pub fn Chart.save(edit self) { @pager.commit(bytes.encode(@header)) }

pub fn Chart.is_settled(self) -> Bool { @header.backlogs.is_empty() }

pub fn Chart.check_has(self, spot: Spot) {
  if not @header.tiling.bounds().has(spot) { fail OffChart { spot, tiling: @header.tiling } }
}

// Adds or dredges every cell of these areas, which starts their waves. Returns how many changed.
pub fn Chart.apply(edit self, change: Change, areas: [Area]) -> Int {
  var by_tile = Map<Int, List<Area>>()
  for area in areas {
    @check_has(Spot { x: area.right, y: area.bottom })
    for piece in @header.tiling.pieces(area) {
      by_tile.get_or_insert(piece.tile, []).push(piece.area)
    }
  }

  var changed = 0
  for tile, parts in by_tile {
    var patch = @load(@header.tiling.area_of(tile))
    for part in parts {
      changed += part.spots().count(spot => match change {
        :add => patch.add_shoal(spot)
        :dredge => patch.dredge(spot)
      })
    }

    _ = @store(patch)
  }

  @header.shoals += if change is :add { changed } else { -changed }
  changed
}

// A tile's place in the queue. All clearing comes before any spreading, as `Patch.advance` asks.
data Turn { is_spreading: Bool, least_distance: Int, tile: Int }
Turn is Ordered

fn Chart.turn_of(self, tile: Int) -> Turn? {
  backlog = try @header.backlogs.get(tile)
  Turn { is_spreading: backlog.clearing == 0, least_distance: backlog.least_distance, tile }
}

// Moves the waves on until they've settled or taken `max_steps`. Returns the number of steps.
pub fn Chart.advance(edit self, max_steps: Int) -> Size {
  var queue = Heap.of(@header.backlogs.filter_map((tile, _) => @turn_of(tile)), (a, b) => a < b)
  var taken = 0
  while taken < max_steps {
    turn = queue.pop((a, b) => a < b) else break

    // A tile is queued again whenever it changes, which leaves its older turns out of date.
    if @turn_of(turn.tile) != turn { continue }

    area = @header.tiling.area_of(turn.tile)
    var patch = @load(area.widened(step_reach, @header.tiling.bounds()))
    state: State = if turn.is_spreading { :spreading } else { :clearing }
    taken += patch.advance(area, state, max_steps - taken)
    for tile in @store(patch) {
      if @turn_of(tile) is some(next) { queue.push(next, (a, b) => a < b) }
    }
  }

  taken
}

pub fn Chart.cell_at(edit self, spot: Spot) -> Cell? {
  claim if succeeds { @is_same_as(old self) and @whole().area.has(spot) }
  claim if succeeds and @is_faithful() { result == @whole().at(spot) }

  @check_has(spot)
  position = @header.tiling.position_of(spot)
  @pager.read_page(@header.tiling.tile_at(spot), page => cell_in(page, position))
}

pub fn Chart.load(edit self, area: Area) -> Patch {
  claim if succeeds { @is_same_as(old self) and result.area == area }
  claim if succeeds and @is_faithful() { is_piece_of(result, @whole()) }

  layout = @header.tiling
  var patch = Patch.empty(area)
  pieces = layout.pieces(area)
  for done, piece in pieces {
    invariant @is_same_as(old self) and patch.area == area
    invariant every spot: Spot {
      if @is_faithful() and pieces[..done].any(earlier => earlier.area.has(spot)) {
        patch.at(spot) == (old self).whole().at(spot)
      }
    }

    @pager.read_page(piece.tile, page => read_cells(layout, page, piece.area, edit patch))
  }

  patch
}

// Writes a patch back, and returns the tiles that this changed. The others stay clean.
fn Chart.store(edit self, patch: Patch) -> List<Int> {
  layout = @header.tiling
  var changed = List<Int>()
  for piece in layout.pieces(patch.area) {
    var differs = false
    @pager.read_page(piece.tile, page => {
      layout.each_spot(piece.area, (spot, position) => {
        differs = differs or cell_in(page, position) != patch.at(spot)
      })
    })

    if not differs { continue }

    @pager.edit_page(piece.tile, (edit page) => {
      layout.each_spot(
        piece.area,
        (spot, position) => put_cell(edit page, position, patch.at(spot)),
      )
    })

    @update_backlog(piece.tile)
    changed.push(piece.tile)
  }

  changed
}

// A cell on the unfinished edge of a wave.
pub data Edge { spot: Spot, cell: Cell }

pub fn Chart.edges_in(edit self, tile: Int) -> List<Edge> {
  layout = @header.tiling
  var edges = List<Edge>()
  @pager.read_page(tile, page => {
    layout.each_spot(layout.area_of(tile), (spot, position) => {
      if cell_in(page, position) is some(cell) and cell.state is not :resting {
        edges.push(Edge { spot, cell })
      }
    })
  })

  edges
}

// The tiles that may have an edge which threatens an answer of up to `distance` in this area.
pub fn Chart.tiles_with_edges_near(self, area: Area, distance: Int) -> List<Int> {
  @header.backlogs.filter_map((tile, backlog) => {
    steps_away = @header.tiling.area_of(tile).steps_to(area)
    if backlog.least_distance + steps_away <= distance { tile } else { none }
  })
}

fn Chart.update_backlog(edit self, tile: Int) {
  edges = @edges_in(tile)
  if edges.map(edge => edge.cell.distance).min() is some(least_distance) {
    clearing = edges.count(edge => edge.cell.state is :clearing)
    @header.backlogs[tile] = Backlog { clearing, spreading: edges.size - clearing, least_distance }
  } else {
    _ = @header.backlogs.swap_remove(tile)
  }
}

fn read_cells(layout: Tiling, page: [u8], area: Area, edit patch: Patch) {
  proved require layout.is_in_one_tile(area)
  claim patch.area == old patch.area
  claim every spot: Spot {
    patch.at(spot)
      == if area.has(spot) {
        stored_cell(page, layout.position_of(spot))
      } else {
        (old patch).at(spot)
      }
  }

  layout.each_spot(area, (spot, position) => {
    invariant every other: Spot {
      is_done = area.has(other) and layout.position_of(other) < position
      patch.at(other)
        == if is_done {
          stored_cell(page, layout.position_of(other))
        } else {
          (old patch).at(other)
        }
    }

    patch.set(spot, cell_in(page, position))
  })
}
