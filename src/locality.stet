// Why the waves can run on one tile and its margin, and not on the whole chart. Nothing here is
// built into the program.
import ./geometry { Area, Spot }
import ./soundness { steps }
import ./stepping { is_step, leads_to }
import ./waves { Patch, same_cells_make_the_same_patch }

// The piece is a copy of part of the whole.
pub spec fn is_piece_of(piece: Patch, whole: Patch) -> Bool {
  every spot: Spot {
    if piece.area.has(spot) { whole.area.has(spot) and piece.at(spot) == whole.at(spot) }
  }
}

// The whole, once the piece has been written back.
pub spec fn with_piece(whole: Patch, piece: Patch) -> Patch {
  opaque

  claim result.area == whole.area
  claim every spot: Spot {
    result.at(spot)
      == if whole.area.has(spot) and piece.area.has(spot) { piece.at(spot) } else { whole.at(spot) }
  }

  Patch.of(whole.area, spot => if piece.area.has(spot) { piece.at(spot) } else { whole.at(spot) })
}

// `outer` lies in `bounds`, and has all of its spots that are up to two steps from `inner`.
pub spec fn has_margin(outer: Area, inner: Area, bounds: Area) -> Bool {
  (every spot: Spot {
    if outer.has(spot) { bounds.has(spot) }
  })
    and every edge: Spot, spot: Spot {
      if inner.has(edge) and bounds.has(spot) and steps(edge, spot) <= 2 { outer.has(spot) }
    }
}

// A step changes no cell that's more than one step away.
pub proof fn a_step_changes_only_neighbors(before: Patch, after: Patch, edge: Spot, spot: Spot) {
  require is_step(before, after, edge), steps(edge, spot) > 1
  claim after.at(spot) == before.at(spot)
}

// A step has one outcome, so `is_step` leaves the code no choice.
pub proof fn a_step_has_one_outcome(before: Patch, a: Patch, b: Patch, edge: Spot) {
  require is_step(before, a, edge), is_step(before, b, edge)
  claim a == b

  same_cells_make_the_same_patch(a, b)
}

// A step reads no cell that's more than two steps away, so it's the same whatever lies around the
// piece.
proof fn a_step_of_a_piece_steps_the_whole(
  whole: Patch,
  before: Patch,
  after: Patch,
  within: Area,
  edge: Spot,
) {
  require has_margin(before.area, within, whole.area), within.has(edge)
  require is_step(before, after, edge)
  claim is_step(with_piece(whole, before), with_piece(whole, after), edge)
}

// To copy a piece out, step it and write it back is to take those steps on the whole.
pub proof fn steps_of_a_piece_step_the_whole(
  whole: Patch,
  piece: Patch,
  stepped: Patch,
  within: Area,
  count: Int,
) {
  require is_piece_of(piece, whole), has_margin(piece.area, within, whole.area)
  require leads_to(piece, stepped, within, count)
  claim leads_to(whole, with_piece(whole, stepped), whole.area, count)
  decreases count

  if count == 0 {
    same_cells_make_the_same_patch(with_piece(whole, stepped), whole)
  }

  prove every before: Patch, edge: Spot {
    if count > 0
        and within.has(edge)
        and is_step(before, stepped, edge)
        and leads_to(piece, before, within, count - 1) {
      leads_to(whole, with_piece(whole, stepped), whole.area, count)
    }
  } by {
    steps_of_a_piece_step_the_whole(whole, piece, before, within, count - 1)
    stepping.steps_keep_soundness(piece, before, within, count - 1)
    a_step_of_a_piece_steps_the_whole(whole, before, stepped, within, edge)
  }
}
