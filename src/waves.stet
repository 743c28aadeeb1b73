// The rules of the waves, on a rectangle of cells in memory.
import ./cells { Cell, State }
import ./geometry { Area, Spot }

pub type Patch { pub readonly area: Area, rows: List<List<Cell?>> }
  where rows.size == area.height() and every row in rows { row.size == area.width() }

pub fn Patch.empty(area: Area) -> Patch {
  Patch { area, rows: List.filled(area.height(), List<Cell?>.filled(area.width(), none)) }
}

pub fn Patch.at(self, spot: Spot) -> Cell? {
  if @area.has(spot) { @rows[spot.y - @area.top][spot.x - @area.left] } else { none }
}

fn Patch.set(edit self, spot: Spot, cell: Cell?) {
  require @area.has(spot)

  @rows[spot.y - @area.top][spot.x - @area.left] = cell
}

pub fn Patch.is_shoal(self, spot: Spot) -> Bool { @at(spot) is some(cell) and cell.is_shoal() }

// Starts a wave of smaller distances. Returns false if the spot was a shoal already.
pub fn Patch.add_shoal(edit self, spot: Spot) -> Bool {
  require @area.has(spot)

  if @is_shoal(spot) { return false }
  @set(spot, Cell { nearest: spot, distance: 0, state: :spreading })
  true
}

// Starts a wave that clears the cells that depended on this shoal. Returns false if there was none.
pub fn Patch.dredge(edit self, spot: Spot) -> Bool {
  require @area.has(spot)

  if not @is_shoal(spot) { return false }
  @set(spot, Cell { nearest: spot, distance: 0, state: :clearing })
  true
}

// Offers a cell's shoal to its neighbors. The wave stops at those that it wouldn't bring closer.
fn Patch.spread(edit self, spot: Spot, cell: Cell) {
  offer = Cell { ..cell, distance: cell.distance + 1 }
  for side in @area.neighbors(spot) {
    neighbor = side else continue
    if @at(neighbor) is some(held) and held.distance <= offer.distance { continue }
    @set(neighbor, offer)
  }

  @set(spot, Cell { ..cell, state: :resting })
}

// Whether a neighbor still leads from this cell to its shoal.
fn Patch.is_supported(self, spot: Spot, cell: Cell) -> Bool {
  @area.neighbors(spot).any(side => {
    side is some(neighbor)
      and @at(neighbor) is some(held)
      and held.state is not :clearing
      and held.nearest == cell.nearest
      and held.distance + 1 == cell.distance
  })
}

// Empties a cell. The wave goes on to the neighbors that depended on it, and stops at the others,
// which will spread back into the gap.
//
// It asks whether a neighbor is supported, and not whether it names the same shoal. A short-lived
// shoal may have taken this cell, and so cut off cells that still name an older one.
fn Patch.clear(edit self, spot: Spot, cell: Cell) {
  @set(spot, none)
  for side in @area.neighbors(spot) {
    neighbor = side else continue
    held = @at(neighbor) else continue
    if held.state is :clearing { continue }
    is_lost = held.distance > cell.distance and not @is_supported(neighbor, held)
    @set(neighbor, Cell { ..held, state: if is_lost { :clearing } else { :spreading } })
  }
}

// Moves a wave's edge past one cell.
fn Patch.step(edit self, spot: Spot) {
  cell = @at(spot) else return
  match cell.state {
    :resting => {}
    :spreading => @spread(spot, cell)
    :clearing => @clear(spot, cell)
  }
}

data Waiting { spot: Spot, distance: Int }

fn is_sooner(a: Waiting, b: Waiting) -> Bool { a.distance < b.distance }

// Steps the cells of `within` that are in `state`, nearest to their shoals first, until there are
// no more or it has taken `max_steps`. Returns the number of steps. A wave that leaves `within`
// waits just outside it.
//
// Finish all clearing before any spreading, or a dredged shoal's distances could keep running
// ahead of the wave that clears them.
pub fn Patch.advance(edit self, within: Area, state: State, max_steps: Size) -> Size {
  var queue = Heap<Waiting>(), steps = 0
  for spot in within.spots() {
    if @at(spot) is some(cell) and cell.state == state {
      queue.push(Waiting { spot, distance: cell.distance }, is_sooner)
    }
  }

  while steps < max_steps {
    Waiting { spot, distance } = queue.pop(is_sooner) else break

    // A cell can be queued more than once.
    if not (@at(spot) is some(cell) and cell.state == state) { continue }
    @step(spot)
    steps += 1

    for side in within.neighbors(spot) {
      if side is some(neighbor) and @at(neighbor) is some(next) {
        if next.state == state and next.distance > distance {
          queue.push(Waiting { spot: neighbor, distance: next.distance }, is_sooner)
        }
      }
    }
  }

  steps
}
