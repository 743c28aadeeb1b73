// Why the waves give true distances. Nothing here is built into the program.
//
// A patch is *sound* if each cell agrees with its neighbors, or a wave's edge is there to mend the
// difference. Every change in waves.stet keeps that, in whatever order the steps are taken.
import ./cells { Cell }
import ./geometry { Spot }
import ./waves { Patch }

pub spec fn steps(a: Spot, b: Spot) -> Int { max(a.x - b.x, b.x - a.x) + max(a.y - b.y, b.y - a.y) }

// The neighbor is the next cell on the way to this cell's shoal, or it's an edge whose wave is
// about to replace this cell.
pub spec fn leans_on(cell: Cell, neighbor: Cell?) -> Bool {
  neighbor is some(held)
    and ((held.nearest == cell.nearest and held.distance + 1 == cell.distance)
      or (held.state is not :resting and held.distance + 1 < cell.distance))
}

// No distance is too small, unless a wave is on its way.
pub spec fn is_anchored(patch: Patch) -> Bool {
  every spot: Spot {
    if patch.at(spot) is some(cell) { is_anchored_at(patch, spot, cell) }
  }
}

pub spec fn is_anchored_at(patch: Patch, spot: Spot, cell: Cell) -> Bool {
  if cell.distance == 0 { return cell.nearest == spot }
  cell.state is :clearing or any neighbor: Spot {
    steps(spot, neighbor) == 1 and leans_on(cell, patch.at(neighbor))
  }
}

// No distance is too large, unless a wave is on its way.
pub spec fn is_smooth(patch: Patch) -> Bool {
  every spot: Spot, neighbor: Spot {
    if patch.at(spot) is some(cell) and cell.state is :resting {
      if steps(spot, neighbor) == 1 and patch.area.has(neighbor) {
        patch.at(neighbor) is some(held) and held.distance <= cell.distance + 1
      }
    }
  }
}

pub spec fn is_sound(patch: Patch) -> Bool { is_anchored(patch) and is_smooth(patch) }

pub spec fn has_same_shoals(a: Patch, b: Patch) -> Bool {
  every spot: Spot { a.is_shoal(spot) == b.is_shoal(spot) }
}

pub spec fn is_supported_in(patch: Patch, spot: Spot, cell: Cell) -> Bool {
  any neighbor: Spot {
    steps(spot, neighbor) == 1
      and patch.at(neighbor) is some(held)
      and held.state is not :clearing
      and held.nearest == cell.nearest
      and held.distance + 1 == cell.distance
  }
}

// What emptying the cell `lost` at `gap` does to a patch.
pub spec fn is_cleared(before: Patch, after: Patch, gap: Spot, lost: Cell) -> Bool {
  after.at(gap) is none and every spot: Spot {
    if steps(gap, spot) == 1 and before.at(spot) is some(was) {
      after.at(spot) is some(now)
        and now.nearest == was.nearest
        and now.distance == was.distance
        and now.state is not :resting
        and (was.state is not :clearing or now.state is :clearing)
        and (was.distance > 0 or now.is_shoal() == was.is_shoal())
        and (now.state is :clearing
          or was.distance <= lost.distance
          or is_supported_in(before, spot, was))
    } else {
      spot == gap or after.at(spot) == before.at(spot)
    }
  }
}
