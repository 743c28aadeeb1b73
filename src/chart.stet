// A chart on disk. It runs the waves a tile at a time, on patches that it copies out of the pages.
//
// A wave's edge is saved in its cells' states. The header lists the tiles that have such cells, and
// is committed together with them.
import bytes { Bytes }
import ./cells { Cell, Distance, State }
import ./edits { Change, covers, edit_cells, edited, is_edited }
import ./exactness
import ./geometry { Area, Spot }
import ./locality { has_margin, is_piece_of, with_piece }
import ./pages { Edge, edges_among, has_other_cells, read_cells, write_cells }
import ./pager { Contents, Pager, Usage }
import ./pager/chart_files { Damaged }
import ./soundness { is_sound, steps }
import ./stepping { leads_to }
import ./tiling { Piece, Tiling, cell_in, stored_cell }
import ./waves { Patch }

// A step changes a cell's neighbors, and reads theirs.
const step_reach = 2

// The edge cells of one tile: how many there are of each kind, and the least of their distances.
pub data Backlog { clearing: Size, spreading: Size, least_distance: Distance }

pub data Header { tiling: Tiling, shoals: Size = 0, backlogs: Map<Int, Backlog> = Map() }
Header is Bytes { is_saved = true }

claim every header: Header { bytes.try_decode<Header>(bytes.encode(header)) == header }

pub type Chart { pager: Pager, pub readonly header: Header }
  // A chart that was valid stays so, whatever is done to it. After a failure it has to be dropped.
  claim every pub method {
    if succeeds and @is_faithful() and (old self).is_valid() { @is_valid() }
  }

// The whole chart as one patch, which only proofs can afford.
pub spec fn Chart.whole(self) -> Patch { cells_in(@header.tiling, @pager.contents) }

spec fn cells_in(layout: Tiling, contents: Contents) -> Patch {
  opaque

  claim result.area == layout.bounds()
  claim every spot: Spot {
    result.at(spot)
      == if layout.bounds().has(spot) {
        stored_cell(contents.page(layout.tile_at(spot)), layout.position_of(spot))
      } else {
        none
      }
  }

  Patch.of(
    layout.bounds(),
    spot => stored_cell(contents.page(layout.tile_at(spot)), layout.position_of(spot)),
  )
}

// Every page that was read held what had last been put there.
pub spec fn Chart.is_faithful(self) -> Bool { @pager.is_faithful }

pub spec fn Chart.is_valid(self) -> Bool { is_sound(@whole()) and @lists_edges() }

// The header lists every tile that has an edge cell, with their least distance, and no other tile.
pub spec fn Chart.lists_edges(self) -> Bool {
  every tile: Int {
    sums_up(@header.backlogs.get(tile), @header.tiling, @whole(), tile)
  }
}

spec fn sums_up(listed: Backlog?, layout: Tiling, whole: Patch, tile: Int) -> Bool {
  backlog = listed else return every spot: Spot {
    if layout.is_in(spot, tile) { edge_distance(whole, spot) is none }
  }

  (any spot: Spot {
    layout.is_in(spot, tile) and edge_distance(whole, spot) == backlog.least_distance
  })
    and every spot: Spot {
      if layout.is_in(spot, tile) and edge_distance(whole, spot) is some(distance) {
        backlog.least_distance <= distance
      }
    }
}

spec fn edge_distance(whole: Patch, spot: Spot) -> Distance? {
  if whole.at(spot) is some(cell) and cell.state is not :resting { cell.distance } else { none }
}

// Nothing has happened to the chart but reading.
pub spec fn Chart.is_same_as(self, before: Chart) -> Bool {
  identical(@header, before.header)
    and identical(@pager.contents, before.pager.contents)
    and (before.is_faithful() or not @is_faithful())
}

pub data OffChart { spot: Spot, tiling: Tiling }

pub OffChart is Shown {
  fn text(self) -> LogLine {
    "{@spot.x},{@spot.y} is off the chart, which ends at {@tiling.width - 1},{@tiling.height - 1}"
  }
}

pub fn create(folder: Path, tiling: Tiling) {
  pager.create(folder, tiling.page_size(), bytes.encode(Header { tiling }))
}

// Leaves only the tiles that are in use. One whose spots have no cells is a page of zeros.
pub fn compact(folder: Path) -> Usage {
  // The pager can't tell if the header is damaged.
  checked = Chart.of(Pager.open_to_write(folder, 1))
  (take checked.pager).compact()
}

pub proof fn a_new_chart_is_valid(sea: Chart, layout: Tiling) {
  require sea.header == Header { tiling: layout }, sea.pager.contents.pages.is_empty()
  claim sea.is_valid()

  prove every spot: Spot { sea.whole().at(spot) is none }
}

pub fn Chart.of(take pages: Pager) -> Chart {
  // A restart gets back the header that was saved, with all of its pending work.
  claim every saved: Header {
    if succeeds and bytes.spells(pages.root(), saved) { result.header == saved }
  }

  header = bytes.try_decode<Header>(pages.root()) else fail Damaged.manifest
  if pages.page_size() != header.tiling.page_size() { fail Damaged.manifest }
  Chart { pager: pages, header }
}

pub fn Chart.save(edit self) {
  claim if succeeds { @is_same_as(old self) }
  claim if succeeds {
    any Pager.commit(_, root) returned _ { bytes.spells(root, @header) }
  }

  @pager.commit(bytes.encode(@header))
}

pub fn Chart.is_settled(self) -> Bool {
  claim if @lists_edges() { result == exactness.is_settled(@whole()) }

  prove every spot: Spot {
    if @lists_edges() and @header.backlogs.is_empty() { edge_distance(@whole(), spot) is none }
  } by {
    prove @header.backlogs.get(@header.tiling.tile_at(spot)) is none
  }

  @header.backlogs.is_empty()
}

pub fn Chart.check_has(self, spot: Spot) {
  if not @header.tiling.bounds().has(spot) { fail OffChart { spot, tiling: @header.tiling } }
}

// Adds or dredges every cell of these areas, which starts their waves. Returns how many changed.
pub fn Chart.apply(edit self, change: Change, areas: [Area]) -> Int {
  claim if succeeds and @is_faithful() {
    (old self).is_faithful() and is_edited((old self).whole(), @whole(), change, areas)
  }

  by_tile = @parts_by_tile(areas)
  var changed = 0
  for tile, parts in by_tile {
    invariant @header.tiling == old @header.tiling
    invariant if @is_faithful() {
      (old self).is_faithful() and (@lists_edges() or not (old self).lists_edges())
    }

    invariant every spot: Spot {
      if @is_faithful() {
        was = (old self).whole().at(spot)
        is_done = covers(areas, spot) and not _rest.has(@header.tiling.tile_at(spot))
        @whole().at(spot) == if is_done { edited(was, spot, change) } else { was }
      }
    }

    var patch = @load(@header.tiling.area_of(tile))
    changed += edit_cells(edit patch, change, parts)
    _ = @store(patch)
  }

  @header.shoals += if change is :add { changed } else { -changed }
  proof if @is_faithful() {
    edits.an_edit_keeps_soundness((old self).whole(), @whole(), change, areas)
  }

  changed
}

fn Chart.parts_by_tile(self, areas: [Area]) -> Map<Int, List<Area>> {
  claim if succeeds { is_split(@header.tiling, areas, result) }

  var by_tile = Map<Int, List<Area>>()
  for done, area in areas {
    invariant is_split(@header.tiling, areas[..done], by_tile)

    @check_has(Spot { x: area.right, y: area.bottom })
    pieces = @header.tiling.pieces(area)
    for placed, piece in pieces {
      invariant every tile: Int, spot: Spot {
        covers(by_tile.get(tile) else [], spot)
          == (@header.tiling.is_in(spot, tile)
            and (covers(areas[..done], spot)
              or pieces[..placed].any(earlier => earlier.area.has(spot))))
      }

      by_tile.get_or_insert(piece.tile, []).push(piece.area)
    }
  }

  by_tile
}

// The areas are on the chart, and each tile has just its own part of them.
spec fn is_split(layout: Tiling, areas: [Area], by_tile: Map<Int, List<Area>>) -> Bool {
  (every spot: Spot {
    if covers(areas, spot) { layout.bounds().has(spot) }
  })
    and every tile: Int, spot: Spot {
      covers(by_tile.get(tile) else [], spot) == (layout.is_in(spot, tile) and covers(areas, spot))
    }
}

// A tile's place in the queue. All clearing comes before any spreading, as `Patch.advance` asks.
data Turn { is_spreading: Bool, least_distance: Int, tile: Int }
Turn is Ordered

fn Chart.turn_of(self, tile: Int) -> Turn? {
  backlog = try @header.backlogs.get(tile)
  Turn { is_spreading: backlog.clearing == 0, least_distance: backlog.least_distance, tile }
}

// Moves the waves on until they've settled or taken `max_steps`. Returns the number of steps.
pub fn Chart.advance(edit self, max_steps: Int) -> Size {
  // Going a tile at a time is taking that many steps on the whole chart.
  claim if succeeds and @is_faithful() {
    (old self).is_faithful() and leads_to((old self).whole(), @whole(), @whole().area, result)
  }

  claim if succeeds { result <= max(max_steps, 0) }

  var queue = Heap.of(@header.backlogs.filter_map((tile, _) => @turn_of(tile)), (a, b) => a < b)
  var taken = 0
  while taken < max_steps {
    invariant if @is_faithful() {
      (old self).is_faithful()
        and leads_to((old self).whole(), @whole(), @whole().area, taken)
        and (@lists_edges() or not (old self).lists_edges())
    }

    turn = queue.pop((a, b) => a < b) else break

    // A tile is queued again whenever it changes, which leaves its older turns out of date.
    if @turn_of(turn.tile) != turn { continue }

    area = @header.tiling.area_of(turn.tile)
    var patch = @load(area.widened(step_reach, @header.tiling.bounds()))
    state: State = if turn.is_spreading { :spreading } else { :clearing }
    spec before = @whole()

    // The margin is what makes the patch's steps those of the whole chart.
    prove has_margin(patch.area, area, before.area)
    count = patch.advance(area, state, max_steps - taken)
    if count == 0 { panic("a tile that the header lists has an edge to step") }

    changed = @store(patch)
    proof if @is_faithful() {
      stepping.runs_of_steps_join((old self).whole(), before, @whole(), before.area, taken, count)
    }

    taken += count
    for tile in changed {
      if @turn_of(tile) is some(next) { queue.push(next, (a, b) => a < b) }
    }
  }

  proof if @is_faithful() {
    stepping.steps_keep_soundness((old self).whole(), @whole(), @whole().area, taken)
  }

  taken
}

pub fn Chart.cell_at(edit self, spot: Spot) -> Cell? {
  claim @is_same_as(old self)
  claim if succeeds { @whole().area.has(spot) }
  claim if succeeds and @is_faithful() { result == @whole().at(spot) }

  @check_has(spot)
  position = @header.tiling.position_of(spot)
  @pager.read_page(@header.tiling.tile_at(spot), page => cell_in(page, position))
}

pub fn Chart.load(edit self, area: Area) -> Patch {
  claim @is_same_as(old self)
  claim if succeeds { result.area == area }
  claim if succeeds and @is_faithful() { is_piece_of(result, @whole()) }

  layout = @header.tiling
  var patch = Patch.empty(area)
  pieces = layout.pieces(area)
  for done, piece in pieces {
    invariant every spot: Spot {
      if @is_faithful() and pieces[..done].any(earlier => earlier.area.has(spot)) {
        patch.at(spot) == (old self).whole().at(spot)
      }
    }

    @pager.read_page(piece.tile, page => read_cells(layout, page, piece.area, edit patch))
  }

  patch
}

// Writes a patch back, and returns the tiles that this changed. The others stay clean.
fn Chart.store(edit self, patch: Patch) -> List<Int> {
  claim if succeeds { @header.tiling == old @header.tiling }
  claim if succeeds and @is_faithful() {
    (old self).is_faithful()
      and @whole() == with_piece((old self).whole(), patch)
      and (@lists_edges() or not (old self).lists_edges())
  }

  var changed = List<Int>()
  pieces = @header.tiling.pieces(patch.area)
  for done, piece in pieces {
    invariant every spot: Spot {
      if @is_faithful() {
        is_done = pieces[..done].any(earlier => earlier.area.has(spot))
        @whole().at(spot) == if is_done { patch.at(spot) } else { (old self).whole().at(spot) }
      }
    }

    if @store_piece(patch, piece) { changed.push(piece.tile) }
  }

  proof if @is_faithful() {
    waves.same_cells_make_the_same_patch(@whole(), with_piece((old self).whole(), patch))
  }

  changed
}

// Returns whether that changed the tile.
fn Chart.store_piece(edit self, patch: Patch, piece: Piece) -> Bool {
  proved require @header.tiling.is_in_one_tile(piece.area)
  proved require every spot: Spot {
    if piece.area.has(spot) { @header.tiling.is_in(spot, piece.tile) }
  }

  claim if succeeds { @header.tiling == old @header.tiling }
  claim if succeeds and @is_faithful() {
    (old self).is_faithful() and every spot: Spot {
      @whole().at(spot)
        == if piece.area.has(spot) { patch.at(spot) } else { (old self).whole().at(spot) }
    }
  }

  claim if succeeds and @is_faithful() and (old self).lists_edges() { @lists_edges() }

  layout = @header.tiling
  if not @pager.read_page(piece.tile, page => has_other_cells(layout, page, piece.area, patch)) {
    return false
  }

  @pager.edit_page(piece.tile, (edit page) => write_cells(layout, edit page, piece.area, patch))

  prove every spot: Spot {
    if layout.is_in(spot, piece.tile) { layout.is_in_one_tile(piece.area.including(spot)) }
  } by {
    tiling.a_tile_is_one_square(layout, piece.area, spot, piece.tile)
  }

  @update_backlog(piece.tile)
  true
}

pub fn Chart.edges_in(edit self, tile: Int) -> List<Edge> {
  claim @is_same_as(old self)
  claim if succeeds and @is_faithful() {
    every edge: Edge {
      result.has(edge)
        == (@header.tiling.is_in(edge.spot, tile)
          and @whole().at(edge.spot) == edge.cell
          and edge.cell.state is not :resting)
    }
  }

  layout = @header.tiling
  @pager.read_page(tile, page => edges_among(layout, page, layout.area_of(tile)))
}

// The tiles that may have an edge which threatens an answer of up to `distance` in this area.
pub fn Chart.tiles_with_edges_near(self, area: Area, distance: Int) -> List<Int> {
  claim every edge: Spot, spot: Spot {
    if @lists_edges()
        and area.has(spot)
        and @whole().at(edge) is some(cell)
        and cell.threatens(steps(edge, spot), distance) {
      result.has(@header.tiling.tile_at(edge))
    }
  }

  var near = List<Int>()
  for tile, backlog in @header.backlogs {
    invariant every edge: Spot, spot: Spot {
      listed = @header.tiling.tile_at(edge)
      if @header.tiling.bounds().has(edge)
          and area.has(spot)
          and @header.backlogs.get(listed) is some(held)
          and not _rest.has(listed) {
        near.has(listed) or held.least_distance + steps(edge, spot) > distance
      }
    }

    steps_away = @header.tiling.area_of(tile).steps_to(area)
    if backlog.least_distance + steps_away <= distance { near.push(tile) }
  }

  near
}

fn Chart.update_backlog(edit self, tile: Int) {
  claim if succeeds {
    @header.tiling == old @header.tiling and identical(@pager.contents, old @pager.contents)
  }

  claim if succeeds and @is_faithful() {
    (old self).is_faithful() and sums_up(@header.backlogs.get(tile), @header.tiling, @whole(), tile)
  }

  claim every other: Int {
    if succeeds and other != tile {
      @header.backlogs.get(other) == (old @header).backlogs.get(other)
    }
  }

  edges = @edges_in(tile)
  prove every spot: Spot {
    if @is_faithful() and @header.tiling.is_in(spot, tile) and @whole().at(spot) is some(cell) {
      cell.state is :resting or edges.has(Edge { spot, cell })
    }
  }

  if edges.map(edge => edge.cell.distance).min() is some(least_distance) {
    clearing = edges.count(edge => edge.cell.state is :clearing)
    @header.backlogs[tile] = Backlog { clearing, spreading: edges.size - clearing, least_distance }
  } else {
    _ = @header.backlogs.swap_remove(tile)
  }
}
