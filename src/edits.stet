// Adding or dredging whole areas.
import ./cells { Cell }
import ./geometry { Area, Spot }
import ./soundness { is_sound }
import ./sparing { is_dredged }
import ./waves { Patch }

pub type Change = add | dredge

pub spec fn covers(areas: [Area], spot: Spot) -> Bool { areas.any(area => area.has(spot)) }

// What a change leaves in one of the cells that it names.
pub spec fn edited(was: Cell?, spot: Spot, change: Change) -> Cell? {
  was_shoal = was is some(cell) and cell.is_shoal()
  match change {
    :add if not was_shoal => Cell { nearest: spot, distance: 0, state: :spreading }
    :dredge if was_shoal => Cell { nearest: spot, distance: 0, state: :clearing }
    else => was
  }
}

pub spec fn is_edited(before: Patch, after: Patch, change: Change, areas: [Area]) -> Bool {
  after.area == before.area and every spot: Spot {
    after.at(spot)
      == if covers(areas, spot) { edited(before.at(spot), spot, change) } else { before.at(spot) }
  }
}

// Returns how many cells changed.
pub fn edit_cells(edit patch: Patch, change: Change, areas: [Area]) -> Int {
  claim is_edited(old patch, patch, change, areas)

  var changed = 0
  for area in areas {
    spec before = patch
    spots = area.spots()
    for visited, spot in spots {
      invariant patch.area == before.area and every other: Spot {
        patch.at(other)
          == if spots[..visited].has(other) {
            edited(before.at(other), other, change)
          } else {
            before.at(other)
          }
      }

      changed += Int(match change {
        :add => patch.add_shoal(spot)
        :dredge => patch.dredge(spot)
      })
    }
  }

  changed
}

// An edit makes or removes just the shoals that it names.
pub proof fn an_edit_keeps_soundness(before: Patch, after: Patch, change: Change, areas: [Area]) {
  require is_edited(before, after, change, areas)
  claim every spot: Spot {
    after.is_shoal(spot) == if covers(areas, spot) { change is :add } else { before.is_shoal(spot) }
  }

  claim if is_sound(before) { is_sound(after) }
  claim if change is :dredge { is_dredged(before, after) }
}
