// Which cells a straight line between two cells' centers touches.
import ./geometry { Spot }

// The cell lies between the two ends, and its corners aren't all to one side of the line.
pub spec fn touches(from: Spot, to: Spot, cell: Spot) -> Bool {
  opaque
  (run, rise) = (to.x - from.x, to.y - from.y)
  offset = (cell.x - from.x) * rise - (cell.y - from.y) * run
  is_between(from, to, cell) and 2 * size_of(offset) <= size_of(run) + size_of(rise)
}

spec fn size_of(n: Int) -> Int { max(n, -n) }

spec fn is_between(from: Spot, to: Spot, cell: Spot) -> Bool {
  min(from.x, to.x) <= cell.x <= max(from.x, to.x)
    and min(from.y, to.y) <= cell.y <= max(from.y, to.y)
}

// A ship that has sailed any fraction `sailed / length` of a leg is in a cell that the leg touches.
// On a cell's side or corner, it counts as in each of the cells that meet there.
pub proof fn a_ship_is_only_in_touched_cells(
  from: Spot,
  to: Spot,
  sailed: Int,
  length: Int,
  cell: Spot,
) {
  require 0 <= sailed <= length, length > 0
  require 2 * size_of((from.x - cell.x) * length + (to.x - from.x) * sailed) <= length
  require 2 * size_of((from.y - cell.y) * length + (to.y - from.y) * sailed) <= length
  claim touches(from, to, cell)

  // The same holds of both directions.
  a_ship_is_between_the_ends(from.x, to.x, sailed, length, cell.x)
  a_ship_is_between_the_ends(from.y, to.y, sailed, length, cell.y)

  (run, rise) = (to.x - from.x, to.y - from.y)
  across = (from.x - cell.x) * length + run * sailed
  down = (from.y - cell.y) * length + rise * sailed

  // The cell's offset from the line comes only from where the ship is within the cell.
  prove ((cell.x - from.x) * rise - (cell.y - from.y) * run) * length == down * run - across * rise
  a_product_is_small(across, rise, length)
  a_product_is_small(down, run, length)
}

proof fn a_ship_is_between_the_ends(from: Int, to: Int, sailed: Int, length: Int, at: Int) {
  require 0 <= sailed <= length, length > 0
  require 2 * size_of((from - at) * length + (to - from) * sailed) <= length
  claim min(from, to) <= at <= max(from, to)
}

proof fn a_product_is_small(a: Int, b: Int, limit: Int) {
  require 2 * size_of(a) <= limit
  claim 2 * size_of(a * b) <= limit * size_of(b)
}

// The cells after `from` that the line touches, in order. Where it passes exactly through a corner,
// it touches the cells on both sides.
pub fn cells_of_leg(from: Spot, to: Spot) -> List<Spot> {
  claim never panics
  claim terminates
  claim every cell: Spot {
    result.has(cell) == (cell != from and touches(from, to, cell))
  } by {
    touching_by_turns(from, to, cell)
  }

  (run, rise) = ((to.x - from.x).abs(), (to.y - from.y).abs())
  (east, south) = ((to.x - from.x).sign(), (to.y - from.y).sign())
  var cells = List<Spot>(), x = from.x, y = from.y
  while x != to.x or y != to.y {
    spec across = size_of(x - from.x)
    spec down = size_of(y - from.y)

    invariant min(from.x, to.x) <= x <= max(from.x, to.x)
      and min(from.y, to.y) <= y <= max(from.y, to.y)
    invariant cells.size <= 2 * (across + down)
    invariant from == to
      or (leaves(across - 1, rise) < leaves(down, run)
        and leaves(down - 1, run) < leaves(across, rise))
    invariant every cell: Spot {
      cells.has(cell)
        == (cell != from
          and is_passed(from, to, cell)
          and size_of(cell.x - from.x) <= across
          and size_of(cell.y - from.y) <= down)
    }

    decreases run + rise - across - down

    // When the line leaves this column and this row, as fractions of the leg times 2 * run * rise.
    leaves_column = (2 * (x - from.x).abs() + 1) * rise
    leaves_row = (2 * (y - from.y).abs() + 1) * run
    prove leaves_column == leaves(across, rise) and leaves_row == leaves(down, run)
    prove if x == to.x { leaves_row < leaves_column }
    prove if y == to.y { leaves_column < leaves_row }
    if leaves_column == leaves_row {
      cells.push(Spot { x: x + east, y })
      cells.push(Spot { x, y: y + south })
    }

    if leaves_column <= leaves_row { x += east }
    if leaves_row <= leaves_column { y += south }
    cells.push(Spot { x, y })
  }

  cells
}

// The touched cells that are this many steps from `from`. They differ only where the line passes
// exactly through a corner.
pub fn cells_after(from: Spot, to: Spot, steps: Int) -> [Spot; 2] {
  claim every cell: Spot {
    if touches(from, to, cell) and from.steps_to(cell) == steps { result.has(cell) }
  }

  length = from.steps_to(to)
  if length == 0 { return [from, from] }

  // By then the line has gone `steps * run / length` across, which may round either way.
  run = (to.x - from.x).abs()
  (east, south) = ((to.x - from.x).sign(), (to.y - from.y).sign())
  fewer = (2 * steps * run + length - 1) / (2 * length)
  more = (2 * steps * run + length) / (2 * length)
  prove every cell: Spot {
    if touches(from, to, cell) and from.steps_to(cell) == steps {
      is_between(from, to, cell)
        and (size_of(cell.x - from.x) == fewer or size_of(cell.x - from.x) == more)
    }
  } by {
    touching_by_steps(from, to, cell)
    there_are_two_roundings(size_of(cell.x - from.x), steps * run, length)
  }

  [
    Spot { x: from.x + east * fewer, y: from.y + south * (steps - fewer) },
    Spot { x: from.x + east * more, y: from.y + south * (steps - more) },
  ]
}

// The cell is a step from another touched one, which is nearer to the start.
pub spec fn follows(from: Spot, to: Spot, before: Spot, cell: Spot) -> Bool {
  touches(from, to, before)
    and before.steps_to(cell) == 1
    and from.steps_to(before) == from.steps_to(cell) - 1
}

pub proof fn a_leg_is_a_chain(from: Spot, to: Spot, cell: Spot) {
  require touches(from, to, cell), cell != from
  claim any before: Spot { follows(from, to, before, cell) }

  (run, rise) = (size_of(to.x - from.x), size_of(to.y - from.y))
  (across, down) = (size_of(cell.x - from.x), size_of(cell.y - from.y))
  touching_by_turns(from, to, cell)

  // The line came in by whichever side it crossed last.
  if across > 0 and (down == 0 or leaves(down - 1, run) <= leaves(across - 1, rise)) {
    before = Spot { ..cell, x: if from.x < cell.x { cell.x - 1 } else { cell.x + 1 } }
    prove size_of(before.x - from.x) == across - 1
    touching_by_turns(from, to, before)
    prove follows(from, to, before, cell)
  } else {
    before = Spot { ..cell, y: if from.y < cell.y { cell.y - 1 } else { cell.y + 1 } }
    prove size_of(before.y - from.y) == down - 1
    touching_by_turns(from, to, before)
    prove follows(from, to, before, cell)
  }
}

proof fn touching_by_steps(from: Spot, to: Spot, cell: Spot) {
  (run, length) = (size_of(to.x - from.x), from.steps_to(to))
  (across, steps) = (size_of(cell.x - from.x), from.steps_to(cell))
  claim touches(from, to, cell)
    == (is_between(from, to, cell) and 2 * size_of(across * length - steps * run) <= length)
}

proof fn there_are_two_roundings(rounded: Int, part: Int, whole: Int) {
  require whole > 0, part >= 0, 2 * size_of(rounded * whole - part) <= whole
  claim rounded == (2 * part + whole - 1) / (2 * whole)
    or rounded == (2 * part + whole) / (2 * whole)
}

// When the line leaves its nth column or row, given the leg's extent in the other direction.
spec fn leaves(n: Int, extent: Int) -> Int { (2 * n + 1) * extent }

// The line is in this cell's column at some time when it's in its row.
spec fn is_passed(from: Spot, to: Spot, cell: Spot) -> Bool {
  (run, rise) = (size_of(to.x - from.x), size_of(to.y - from.y))
  (across, down) = (size_of(cell.x - from.x), size_of(cell.y - from.y))
  is_between(from, to, cell)
    and leaves(across - 1, rise) <= leaves(down, run)
    and leaves(down - 1, run) <= leaves(across, rise)
}

proof fn touching_by_turns(from: Spot, to: Spot, cell: Spot) {
  claim touches(from, to, cell) == is_passed(from, to, cell)

  cases from.x <= to.x, from.y <= to.y
}
