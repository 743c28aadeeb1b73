// Why a coast that leads all the way around parts two spots. Nothing here is built into the
// program.
//
// Count how often the coast winds around each cell. That number only changes across the coast, so
// it's the same all along any walk. It does change between the spot where the coast began and the
// cell that blocked it. And it doesn't from there to the other spot, as the coast got no nearer.
import ./coasts { Shore }
import ./fairways { Fairway }
import ./geometry { Spot }
import ./soundness { steps }
import ./walks { Count, joins, reaches }

pub spec fn is_shore(way: Fairway, shore: Shore) -> Bool {
  way.has(shore.spot) and way.step(shore.spot, shore.side) is none
}

// The point on the grid's lines where a shore's side begins, going clockwise around its cell. It's
// named for the cell that has it as its northwest corner.
pub spec data Corner { x: Int, y: Int }

pub spec fn first_corner(shore: Shore) -> Corner {
  Corner {
    x: shore.spot.x + if shore.side is :east | :south { 1 } else { 0 },
    y: shore.spot.y + if shore.side is :south | :west { 1 } else { 0 },
  }
}

pub spec fn last_corner(shore: Shore) -> Corner {
  first_corner(Shore { ..shore, side: shore.side.turned(true) })
}

// Each shore begins where the last one ended, and none is nearer to `target` than the first.
pub spec fn is_coast(way: Fairway, shores: [Shore], target: Spot) -> Bool {
  last = shores.size - 1
  if last < 0 { return false }
  is_shore(way, shores[last])
    and steps(shores[last].spot, target) >= steps(shores[0].spot, target)
    and (last == 0
      or (first_corner(shores[last]) == last_corner(shores[last - 1])
        and is_coast(way, shores[..last], target)))
}

// Counts the shores that cross the cell's row to the west of it.
spec fn winding(shores: [Shore], cell: Spot) -> Int {
  shore = shores.last() else return 0
  is_crossing = shore.spot.y == cell.y and first_corner(shore).x <= cell.x
  turn = if not is_crossing {
    0
  } else if shore.side is :west {
    1
  } else if shore.side is :east {
    -1
  } else {
    0
  }

  winding(shores[..shores.size - 1], cell) + turn
}

// Until a coast closes, the count also changes to the east of its loose ends.
spec fn slack(end: Corner, a: Spot, b: Spot) -> Int {
  if end.x <= a.x and end.y == max(a.y, b.y) { b.y - a.y } else { 0 }
}

spec fn change(shores: [Shore], a: Spot, b: Spot) -> Int {
  if shores.is_empty() { return 0 }
  winding(shores, a)
    - winding(shores, b)
    + slack(last_corner(shores[shores.size - 1]), a, b)
    - slack(first_corner(shores[0]), a, b)
}

spec fn lies_between(shore: Shore, a: Spot, b: Spot) -> Bool {
  shore.spot == a and a.next(shore.side) == b
}

proof fn only_a_shore_changes_the_count(
  way: Fairway,
  shores: [Shore],
  target: Spot,
  a: Spot,
  b: Spot,
) {
  require is_coast(way, shores, target), steps(a, b) == 1
  claim if (way.has(a) and way.has(b))
      or max(steps(a, target), steps(b, target)) < steps(shores[0].spot, target) {
    change(shores, a, b) == 0
  }

  claim if lies_between(shores[0], a, b) { change(shores, a, b) > 0 }
  decreases shores.size

  last = shores.size - 1
  if last > 0 {
    only_a_shore_changes_the_count(way, shores[..last], target, a, b)
  }

  prove change(shores, a, b) - change(shores[..last], a, b)
    == Int(lies_between(shores[last], a, b)) - Int(lies_between(shores[last], b, a))
}

pub spec fn is_closed_coast(way: Fairway, shores: [Shore], target: Spot) -> Bool {
  is_coast(way, shores, target) and last_corner(shores[shores.size - 1]) == first_corner(shores[0])
}

proof fn a_walk_keeps_the_count(
  way: Fairway,
  shores: [Shore],
  target: Spot,
  from: Spot,
  to: Spot,
  count: Int,
) {
  require is_closed_coast(way, shores, target), reaches(way, from, to, count)
  claim winding(shores, to) == winding(shores, from)
  decreases count

  prove every before: Spot {
    if count > 0 and steps(before, to) == 1 and reaches(way, from, before, count - 1) {
      winding(shores, to) == winding(shores, from)
    }
  } by {
    a_walk_keeps_the_count(way, shores, target, from, before, count - 1)
    only_a_shore_changes_the_count(way, shores, target, before, to)
  }
}

proof fn nearer_cells_have_one_count(way: Fairway, shores: [Shore], target: Spot, cell: Spot) {
  require is_closed_coast(way, shores, target), steps(cell, target) < steps(shores[0].spot, target)
  claim winding(shores, cell) == winding(shores, target)
  decreases steps(cell, target)

  if cell != target and cell.next(cell.heading_to(target)) is some(next) {
    nearer_cells_have_one_count(way, shores, target, next)
    only_a_shore_changes_the_count(way, shores, target, cell, next)
  }
}

pub proof fn a_closed_coast_parts(way: Fairway, shores: [Shore], from: Spot, target: Spot) {
  require is_closed_coast(way, shores, target), from != target
  require shores[0] == Shore { spot: from, side: from.heading_to(target) }
  claim not joins(way, from, target)

  if from.next(from.heading_to(target)) is some(blocked) {
    only_a_shore_changes_the_count(way, shores, target, from, blocked)
    nearer_cells_have_one_count(way, shores, target, blocked)
  }

  // The two spots are on different sides of the coast, and a walk stays on one.
  prove winding(shores, from) != winding(shores, target)
  prove every count: Count { not reaches(way, from, target, count.value) } by {
    if reaches(way, from, target, count.value) {
      a_walk_keeps_the_count(way, shores, target, from, target, count.value)
    }
  }
}
