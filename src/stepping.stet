// Exactly what a step of a wave does, and what any run of steps keeps. Nothing here is built into
// the program.
import ./cells { Cell }
import ./geometry { Area, Spot }
import ./soundness { has_same_shoals, is_sound, is_supported_in, steps }
import ./waves { Patch }

// The cell at `edge` has come to rest, and given its shoal to just the neighbors that it improves.
pub spec fn is_spread(before: Patch, after: Patch, edge: Spot, cell: Cell) -> Bool {
  after.at(edge) == Cell { ..cell, state: :resting } and every spot: Spot {
    is_improved = steps(edge, spot) == 1
      and before.area.has(spot)
      and not (before.at(spot) is some(was) and was.distance <= cell.distance + 1)
    if is_improved {
      after.at(spot) is some(now)
        and now.nearest == cell.nearest
        and now.distance == cell.distance + 1
        and now.state is :spreading
    } else {
      spot == edge or after.at(spot) == before.at(spot)
    }
  }
}

// The cell `lost` at `gap` has been emptied. Its neighbors keep their shoals and distances. Just
// those that were farther out, and have no other way to their shoal, are newly marked for clearing.
pub spec fn is_cleared(before: Patch, after: Patch, gap: Spot, lost: Cell) -> Bool {
  after.at(gap) is none and every spot: Spot {
    if steps(gap, spot) == 1 and before.at(spot) is some(was) {
      is_lost = was.state is :clearing
        or (was.distance > lost.distance and not is_supported_in(before, spot, was))
      after.at(spot) == Cell { ..was, state: if is_lost { :clearing } else { :spreading } }
    } else {
      spot == gap or after.at(spot) == before.at(spot)
    }
  }
}

pub spec fn is_step(before: Patch, after: Patch, edge: Spot) -> Bool {
  cell = before.at(edge) else return false
  after.area == before.area and match cell.state {
    :resting => false
    :spreading => is_spread(before, after, edge, cell)
    :clearing => is_cleared(before, after, edge, cell)
  }
}

// `count` steps, each at a spot of `within`, turn `first` into `last`.
pub spec fn leads_to(first: Patch, last: Patch, within: Area, count: Int) -> Bool {
  decreases count

  if count <= 0 { return count == 0 and last == first }
  any before: Patch, edge: Spot {
    within.has(edge) and is_step(before, last, edge) and leads_to(first, before, within, count - 1)
  }
}

pub proof fn runs_of_steps_join(
  first: Patch,
  middle: Patch,
  last: Patch,
  within: Area,
  count: Int,
  more: Int,
) {
  require leads_to(first, middle, within, count), leads_to(middle, last, within, more)
  claim leads_to(first, last, within, count + more)
  decreases more

  prove every before: Patch, edge: Spot {
    if more > 0
        and within.has(edge)
        and is_step(before, last, edge)
        and leads_to(middle, before, within, more - 1) {
      leads_to(first, last, within, count + more)
    }
  } by {
    runs_of_steps_join(first, middle, before, within, count, more - 1)
  }
}

pub proof fn a_step_keeps_soundness(before: Patch, after: Patch, edge: Spot) {
  require is_step(before, after, edge)
  claim has_same_shoals(after, before)
  claim if is_sound(before) { is_sound(after) }
}

pub proof fn steps_keep_soundness(first: Patch, last: Patch, within: Area, count: Int) {
  require leads_to(first, last, within, count)

  spec is_kept = last.area == first.area
    and has_same_shoals(last, first)
    and (not is_sound(first) or is_sound(last))
  claim is_kept

  decreases count

  prove every before: Patch, edge: Spot {
    if count > 0 and is_step(before, last, edge) and leads_to(first, before, within, count - 1) {
      is_kept
    }
  } by {
    steps_keep_soundness(first, before, within, count - 1)
    a_step_keeps_soundness(before, last, edge)
  }
}
