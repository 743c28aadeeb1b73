// Why dredging leaves alone every cell that belongs to another shoal. Nothing here is built into
// the program.
import ./cells { Cell }
import ./exactness { gives, is_settled }
import ./geometry { Area, Spot }
import ./soundness { is_sound, is_supported_in }
import ./stepping { is_step, leads_to }
import ./waves { Patch }

// Any number of shoals have been dredged, and their waves haven't moved yet.
pub spec fn is_dredged(before: Patch, after: Patch) -> Bool {
  after.area == before.area and every spot: Spot {
    after.at(spot) == before.at(spot)
      or (before.is_shoal(spot)
        and after.at(spot) == Cell { nearest: spot, distance: 0, state: :clearing })
  }
}

// Dredge any shoals of a settled patch, and take any steps. A cell whose shoal is still there is
// never cleared or changed, even for a while, and even if it's just as near to a dredged one.
pub proof fn dredging_spares_other_cells(
  settled: Patch,
  dredged: Patch,
  later: Patch,
  within: Area,
  count: Int,
) {
  require is_sound(settled), is_settled(settled), is_dredged(settled, dredged)
  require leads_to(dredged, later, within, count)
  claim every spot: Spot {
    if settled.at(spot) is some(cell) and dredged.is_shoal(cell.nearest) {
      gives(later, spot, cell)
    }
  }

  steps_spare_other_cells(settled, dredged, later, within, count)
  stepping.steps_keep_soundness(dredged, later, within, count)
}

// No distance has shrunk, and the cells of the shoals that are left are as they were.
spec fn is_spared(settled: Patch, now: Patch) -> Bool {
  now.area == settled.area and every spot: Spot {
    if settled.at(spot) is some(was) {
      if now.is_shoal(was.nearest) {
        gives(now, spot, was)
      } else {
        not (now.at(spot) is some(held) and held.distance < was.distance)
      }
    } else {
      now.at(spot) is none
    }
  }
}

proof fn a_step_spares_other_cells(settled: Patch, before: Patch, after: Patch, edge: Spot) {
  require is_sound(settled), is_settled(settled)
  require is_spared(settled, before), is_step(before, after, edge)
  claim is_spared(settled, after)

  prove every spot: Spot {
    if settled.at(spot) is some(cell) and before.is_shoal(cell.nearest) and cell.distance > 0 {
      is_supported_in(before, spot, cell)
    }
  }
}

proof fn steps_spare_other_cells(
  settled: Patch,
  dredged: Patch,
  later: Patch,
  within: Area,
  count: Int,
) {
  require is_sound(settled), is_settled(settled), is_dredged(settled, dredged)
  require leads_to(dredged, later, within, count)
  claim is_spared(settled, later)
  decreases count

  prove every before: Patch, edge: Spot {
    if count > 0 and is_step(before, later, edge) and leads_to(dredged, before, within, count - 1) {
      is_spared(settled, later)
    }
  } by {
    steps_spare_other_cells(settled, dredged, before, within, count - 1)
    a_step_spares_other_cells(settled, before, later, edge)
  }
}
