// What a sound patch's answers are worth. Nothing here is built into the program.
import ./cells { Cell }
import ./geometry { Area, Spot }
import ./soundness { is_sound, leans_on, steps }
import ./stepping { is_step, leads_to, steps_keep_soundness }
import ./waves { Patch }

// The spot holds what a fresh calculation gives: a nearest shoal and the steps to it, or nothing
// if there are no shoals.
pub spec fn is_exact(patch: Patch, spot: Spot) -> Bool {
  cell = patch.at(spot) else return every other: Spot { not patch.is_shoal(other) }
  patch.is_shoal(cell.nearest)
    and steps(spot, cell.nearest) == cell.distance
    and every other: Spot {
      if patch.is_shoal(other) { steps(spot, other) >= cell.distance }
    }
}

pub spec fn is_out_of_reach(patch: Patch, spot: Spot, distance: Int) -> Bool {
  every edge: Spot {
    if patch.at(edge) is some(cell) { not cell.threatens(steps(edge, spot), distance) }
  }
}

pub spec fn is_settled(patch: Patch) -> Bool {
  every spot: Spot {
    if patch.at(spot) is some(cell) { cell.state is :resting }
  }
}

// A query of this spot would answer with the same shoal and distance as `cell` has.
pub spec fn gives(patch: Patch, spot: Spot, cell: Cell) -> Bool {
  patch.at(spot) is some(held)
    and held.state is not :clearing
    and held.nearest == cell.nearest
    and held.distance == cell.distance
}

pub proof fn a_settled_patch_is_exact(patch: Patch, spot: Spot) {
  require is_sound(patch), patch.area.has(spot), is_settled(patch)
  claim is_exact(patch, spot)

  if patch.at(spot) is some(cell) {
    an_unthreatened_answer_is_exact(patch, spot, cell)
  } else {
    prove every other: Spot {
      if patch.is_shoal(other) { patch.at(spot) is not none }
    } by {
      a_shoal_is_noticed(patch, other, spot, steps(other, spot) + 1)
    }
  }
}

pub proof fn a_settled_patch_stays_so(patch: Patch, later: Patch, within: Area, count: Int) {
  require is_settled(patch), leads_to(patch, later, within, count)
  claim count == 0 and later == patch
  decreases count

  prove every before: Patch, edge: Spot {
    if count > 0 and leads_to(patch, before, within, count - 1) { not is_step(before, later, edge) }
  } by {
    a_settled_patch_stays_so(patch, before, within, count - 1)
  }
}

// This holds while waves are under way elsewhere.
pub proof fn an_unthreatened_answer_is_exact(patch: Patch, spot: Spot, cell: Cell) {
  require is_sound(patch), patch.at(spot) == cell, is_out_of_reach(patch, spot, cell.distance)
  claim is_exact(patch, spot)

  the_named_shoal_is_there(patch, spot, cell)
  prove every other: Spot {
    if patch.is_shoal(other) { steps(spot, other) >= cell.distance }
  } by {
    if steps(other, spot) < cell.distance { a_shoal_is_noticed(patch, other, spot, cell.distance) }
  }
}

// If no wave threatens `distance` at a spot, then any shoal that's closer than that already shows
// in its cell. So a route's other cells hide nothing tighter than its clearance.
pub proof fn a_shoal_is_noticed(patch: Patch, shoal: Spot, spot: Spot, distance: Int) {
  require is_sound(patch), patch.is_shoal(shoal), patch.area.has(spot)
  require steps(shoal, spot) < distance, is_out_of_reach(patch, spot, distance)
  claim patch.at(spot) is some(cell) and cell.distance <= steps(shoal, spot)

  if patch.at(shoal) is some(source) { a_cell_is_noticed(patch, shoal, source, spot, distance) }
}

// The same goes for the distance that any other cell could pass on.
proof fn a_cell_is_noticed(patch: Patch, from: Spot, source: Cell, spot: Spot, distance: Int) {
  require is_sound(patch), patch.at(from) == source, patch.area.has(spot)
  require source.distance + steps(from, spot) < distance, is_out_of_reach(patch, spot, distance)
  claim patch.at(spot) is some(cell) and cell.distance <= source.distance + steps(from, spot)
  decreases steps(from, spot)

  if spot != from {
    closer = if spot.x != from.x {
      Spot { x: if spot.x < from.x { spot.x + 1 } else { spot.x - 1 }, y: spot.y }
    } else {
      Spot { x: spot.x, y: if spot.y < from.y { spot.y + 1 } else { spot.y - 1 } }
    }

    a_cell_is_noticed(patch, from, source, closer, distance - 1)
  }
}

// Follows the cells that this one leans on, down to the shoal.
proof fn the_named_shoal_is_there(patch: Patch, spot: Spot, cell: Cell) {
  require is_sound(patch), patch.at(spot) == cell, is_out_of_reach(patch, spot, cell.distance)
  claim patch.is_shoal(cell.nearest) and steps(spot, cell.nearest) <= cell.distance
  decreases cell.distance

  prove every next: Spot {
    if steps(spot, next) == 1 and leans_on(cell, patch.at(next)) {
      patch.is_shoal(cell.nearest) and steps(spot, cell.nearest) <= cell.distance
    }
  } by {
    if patch.at(next) is some(held) { the_named_shoal_is_there(patch, next, held) }
  }
}

// The spot has nothing smaller than `distance`, and no wave could bring it that.
pub spec fn stays_at_least(patch: Patch, spot: Spot, distance: Int) -> Bool {
  patch.area.has(spot)
    and is_out_of_reach(patch, spot, distance)
    and not (patch.at(spot) is some(cell) and cell.distance < distance)
}

// However the pending work goes on, the answer keeps its shoal and distance, and stays
// unthreatened.
pub proof fn an_unthreatened_answer_lasts(
  patch: Patch,
  later: Patch,
  within: Area,
  count: Int,
  spot: Spot,
  cell: Cell,
) {
  require is_sound(patch), patch.at(spot) == cell, is_out_of_reach(patch, spot, cell.distance)
  require leads_to(patch, later, within, count)
  claim gives(later, spot, cell) and is_out_of_reach(later, spot, cell.distance)
  decreases count

  a_lower_bound_lasts(patch, later, within, count, spot, cell.distance)
  prove every before: Patch, edge: Spot {
    if count > 0 and is_step(before, later, edge) and leads_to(patch, before, within, count - 1) {
      gives(later, spot, cell)
    }
  } by {
    an_unthreatened_answer_lasts(patch, before, within, count - 1, spot, cell)
  }
}

pub proof fn a_lower_bound_lasts(
  patch: Patch,
  later: Patch,
  within: Area,
  count: Int,
  spot: Spot,
  distance: Int,
) {
  require is_sound(patch),
    stays_at_least(patch, spot, distance),
    leads_to(patch, later, within, count)
  claim stays_at_least(later, spot, distance)
  decreases count

  prove every before: Patch, edge: Spot {
    if count > 0 and is_step(before, later, edge) and leads_to(patch, before, within, count - 1) {
      stays_at_least(later, spot, distance)
    }
  } by {
    a_lower_bound_lasts(patch, before, within, count - 1, spot, distance)
    steps_keep_soundness(patch, before, within, count - 1)
    a_step_keeps_a_lower_bound(before, later, edge, spot, distance)
  }
}

proof fn a_step_keeps_a_lower_bound(
  before: Patch,
  after: Patch,
  edge: Spot,
  spot: Spot,
  distance: Int,
) {
  require is_sound(before), is_step(before, after, edge), stays_at_least(before, spot, distance)
  claim stays_at_least(after, spot, distance)

  // A clearing step sets resting cells spreading again, but none of them could improve this one.
  prove every from: Spot {
    if before.at(from) is some(source) { source.distance + steps(from, spot) >= distance }
  } by {
    if before.at(from) is some(source) and source.distance + steps(from, spot) < distance {
      a_cell_is_noticed(before, from, source, spot, distance)
    }
  }
}
