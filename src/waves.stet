// The rules of the waves, on a rectangle of cells in memory.
import ./cells { Cell, State }
import ./geometry { Area, Spot }
import ./locality { has_margin, is_piece_of, with_piece }
import ./soundness { has_same_shoals, is_sound, is_supported_in }
import ./sparing
import ./stepping { is_cleared, is_spread, is_step, leads_to }

pub type Patch { pub readonly area: Area, rows: List<List<Cell?>> }
  where rows.size == area.height() and every row in rows { row.size == area.width() }

pub fn Patch.empty(area: Area) -> Patch {
  claim result.area == area and is_sound(result)
  claim every spot: Spot { result.at(spot) is none }

  Patch { area, rows: List.filled(area.height(), List<Cell?>.filled(area.width(), none)) }
}

pub fn Patch.at(self, spot: Spot) -> Cell? {
  if @area.has(spot) { @rows[spot.y - @area.top][spot.x - @area.left] } else { none }
}

// A patch for proofs, which may be as large as the whole chart.
pub spec fn Patch.of(area: Area, cell_at: fn(Spot) -> Cell?) -> Patch {
  opaque

  claim result.area == area
  claim every spot: Spot {
    result.at(spot) == if area.has(spot) { cell_at(spot) } else { none }
  }

  rows = range_list(area.top, area.bottom + 1).map(y => {
    range_list(area.left, area.right + 1).map(x => cell_at(Spot { x, y }))
  })

  Patch { area, rows }
}

pub proof fn same_cells_make_the_same_patch(a: Patch, b: Patch) {
  require a.area == b.area, every spot: Spot { a.at(spot) == b.at(spot) }
  claim a == b

  prove every row in 0..a.rows.size { a.rows[row] == b.rows[row] } by {
    prove every column in 0..a.area.width() { a.rows[row][column] == b.rows[row][column] } by {
      spot = Spot { x: a.area.left + column, y: a.area.top + row }
      prove a.at(spot) == b.at(spot)
    }
  }
}

// For filling a patch from the chart. Unlike the changes below, it may leave the patch unsound.
pub fn Patch.set(edit self, spot: Spot, cell: Cell?) {
  require @area.has(spot)
  claim @area == old @area
  claim every other: Spot {
    @at(other) == if other == spot { cell } else { (old self).at(other) }
  }

  @rows[spot.y - @area.top][spot.x - @area.left] = cell
}

pub fn Patch.is_shoal(self, spot: Spot) -> Bool { @at(spot) is some(cell) and cell.is_shoal() }

// Starts a wave of smaller distances. Returns false if the spot was a shoal already.
pub fn Patch.add_shoal(edit self, spot: Spot) -> Bool {
  require @area.has(spot)
  claim @area == old @area and result == not (old self).is_shoal(spot)
  claim every other: Spot {
    @is_shoal(other) == (other == spot or (old self).is_shoal(other))
  }

  claim if is_sound(old self) { is_sound(self) }

  if @is_shoal(spot) { return false }
  @set(spot, Cell { nearest: spot, distance: 0, state: :spreading })
  true
}

// Starts a wave that clears the cells that depended on this shoal. Returns false if there was none.
pub fn Patch.dredge(edit self, spot: Spot) -> Bool {
  require @area.has(spot)
  claim @area == old @area and result == (old self).is_shoal(spot)
  claim every other: Spot {
    @is_shoal(other) == (other != spot and (old self).is_shoal(other))
  }

  claim sparing.is_dredged(old self, self)
  claim if is_sound(old self) { is_sound(self) }

  if not @is_shoal(spot) { return false }
  @set(spot, Cell { nearest: spot, distance: 0, state: :clearing })
  true
}

// Offers a cell's shoal to its neighbors. The wave stops at those that it wouldn't bring closer.
fn Patch.spread(edit self, spot: Spot, cell: Cell) {
  proved require @at(spot) == cell and cell.state is :spreading
  claim @area == old @area and is_spread(old self, self, spot, cell)

  offer = Cell { ..cell, distance: cell.distance + 1 }
  for side in @area.neighbors(spot) {
    neighbor = side else continue
    if @at(neighbor) is some(held) and held.distance <= offer.distance { continue }
    @set(neighbor, offer)
  }

  @set(spot, Cell { ..cell, state: :resting })
}

// Whether a neighbor still leads from this cell to its shoal.
fn Patch.is_supported(self, spot: Spot, cell: Cell) -> Bool {
  proved require @area.has(spot)
  claim result == is_supported_in(self, spot, cell)

  @area.neighbors(spot).any(side => {
    side is some(neighbor)
      and @at(neighbor) is some(held)
      and held.state is not :clearing
      and held.nearest == cell.nearest
      and held.distance + 1 == cell.distance
  })
}

// What a spot holds once a neighbor at `lost_distance` has been cleared. If it depended on that
// neighbor it's cleared next, and otherwise it will spread back into the gap.
//
// This asks whether it's supported, and not whether it names the same shoal. A short-lived shoal
// may have taken the neighbor, and so cut off cells that still name an older one.
fn Patch.after_loss(self, spot: Spot, lost_distance: Int) -> Cell? {
  cell = try @at(spot)
  is_lost =
    cell.state is :clearing or (cell.distance > lost_distance and not @is_supported(spot, cell))
  Cell { ..cell, state: if is_lost { :clearing } else { :spreading } }
}

// Empties a cell, and tells its neighbors.
fn Patch.clear(edit self, spot: Spot, cell: Cell) {
  proved require @at(spot) == cell and cell.state is :clearing
  claim @area == old @area and is_cleared(old self, self, spot, cell)

  sides = @area.neighbors(spot)
  var outcomes: [Cell?; 4] = [none; 4]
  for index, side in sides {
    if side is some(neighbor) { outcomes[index] = @after_loss(neighbor, cell.distance) }
  }

  for index, side in sides {
    if side is some(neighbor) { @set(neighbor, outcomes[index]) }
  }

  @set(spot, none)
}

// Moves a wave's edge past one cell.
fn Patch.step(edit self, spot: Spot) {
  proved require @at(spot) is some(edge) and edge.state is not :resting
  claim is_step(old self, self, spot)

  cell = @at(spot) else return
  match cell.state {
    :resting => {}
    :spreading => @spread(spot, cell)
    :clearing => @clear(spot, cell)
  }
}

data Waiting { spot: Spot, distance: Int }

// The cells that are waiting, nearest to their shoals first. Those that the steps reach come in
// that order by themselves, so only the first ones need sorting. The order only saves repeated
// work.
type Queue { first: Deque<Waiting>, reached: Deque<Waiting> = Deque() }

fn Queue.of(take waiting: List<Waiting>) -> Queue {
  waiting.sort_by_int(entry => entry.distance)
  Queue { first: Deque.of(waiting) }
}

fn Queue.pop(edit self) -> Waiting? {
  first = @first.first() else return @reached.pop_front()
  is_overtaken = @reached.first() is some(reached) and reached.distance < first.distance
  if is_overtaken { @reached.pop_front() } else { @first.pop_front() }
}

// Steps the cells of `within` that are in `state`, nearest to their shoals first, until there are
// no more or it has taken `max_steps`. Returns the number of steps. A wave that leaves `within`
// waits just outside it.
//
// Finish all clearing before any spreading, or a dredged shoal's distances could keep running
// ahead of the wave that clears them.
pub fn Patch.advance(edit self, within: Area, state: State, max_steps: Int) -> Size {
  proved require state is not :resting
  claim @area == old @area and has_same_shoals(self, old self)
  claim if is_sound(old self) { is_sound(self) }
  claim leads_to(old self, self, within, result) and result <= max(max_steps, 0)

  // On a piece with a margin of two cells, these are steps of the whole chart.
  claim every whole: Patch {
    if is_piece_of(old self, whole) and has_margin(@area, within, whole.area) {
      leads_to(whole, with_piece(whole, self), whole.area, result)
    }
  } by {
    locality.steps_of_a_piece_step_the_whole(whole, old self, self, within, result)
  }

  var queue = Queue.of(within.spots().filter_map(spot => {
    cell = try @at(spot)
    if cell.state == state { Waiting { spot, distance: cell.distance } } else { none }
  }))

  var taken = 0
  while taken < max_steps {
    // Whatever order the queue gives, the patch only ever moves by whole steps.
    invariant leads_to(old self, self, within, taken)
    invariant every entry in queue.first.items() { within.has(entry.spot) }
    invariant every entry in queue.reached.items() { within.has(entry.spot) }

    Waiting { spot, distance } = queue.pop() else break

    // A cell can be queued more than once.
    if not (@at(spot) is some(cell) and cell.state == state) { continue }
    @step(spot)
    taken += 1

    for side in within.neighbors(spot) {
      if side is some(neighbor) and @at(neighbor) is some(next) {
        if next.state == state and next.distance > distance {
          queue.reached.push_back(Waiting { spot: neighbor, distance: next.distance })
        }
      }
    }
  }

  proof stepping.steps_keep_soundness(old self, self, within, taken)
  taken
}
