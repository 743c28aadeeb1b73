// Why the waves give true distances. Nothing here is built into the program.
//
// A patch is *sound* if each cell agrees with its neighbors, or a wave's edge is there to mend the
// difference. Every change in waves.stet keeps that, in whatever order the steps are taken.
import ./cells { Cell }
import ./geometry { Spot }
import ./waves { Patch }

pub spec fn steps(a: Spot, b: Spot) -> Int { max(a.x - b.x, b.x - a.x) + max(a.y - b.y, b.y - a.y) }

// The neighbor is the next cell on the way to this cell's shoal, or it's an edge whose wave is
// about to replace this cell.
pub spec fn leans_on(cell: Cell, neighbor: Cell?) -> Bool {
  neighbor is some(held)
    and ((held.nearest == cell.nearest and held.distance + 1 == cell.distance)
      or (held.state is not :resting and held.distance + 1 < cell.distance))
}

// No distance is too small, unless a wave is on its way.
pub spec fn is_anchored(patch: Patch) -> Bool {
  every spot: Spot {
    if patch.at(spot) is some(cell) { is_anchored_at(patch, spot, cell) }
  }
}

pub spec fn is_anchored_at(patch: Patch, spot: Spot, cell: Cell) -> Bool {
  if cell.distance == 0 { return cell.nearest == spot }
  cell.state is :clearing or any neighbor: Spot {
    steps(spot, neighbor) == 1 and leans_on(cell, patch.at(neighbor))
  }
}

// No distance is too large, unless a wave is on its way.
pub spec fn is_smooth(patch: Patch) -> Bool {
  every spot: Spot, neighbor: Spot {
    if patch.at(spot) is some(cell) and cell.state is :resting {
      if steps(spot, neighbor) == 1 and patch.area.has(neighbor) {
        patch.at(neighbor) is some(held) and held.distance <= cell.distance + 1
      }
    }
  }
}

pub spec fn is_sound(patch: Patch) -> Bool { is_anchored(patch) and is_smooth(patch) }

pub spec fn has_same_shoals(a: Patch, b: Patch) -> Bool {
  every spot: Spot { a.is_shoal(spot) == b.is_shoal(spot) }
}

pub spec fn is_supported_in(patch: Patch, spot: Spot, cell: Cell) -> Bool {
  any neighbor: Spot {
    steps(spot, neighbor) == 1
      and patch.at(neighbor) is some(held)
      and held.state is not :clearing
      and held.nearest == cell.nearest
      and held.distance + 1 == cell.distance
  }
}
