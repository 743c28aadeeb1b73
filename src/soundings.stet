// Reads cells, and decides whether the work that's pending could still change them.
//
// An answer is settled if no cell on a wave's edge threatens it. exactness.stet proves that such an
// answer is exact.
import ./chart { Chart }
import ./exactness { is_out_of_reach }
import ./geometry { Area, Spot }
import ./pages { Edge }
import ./soundness { is_sound, steps }
import ./stepping { leads_to }
import ./waves { Patch }

// Threats are looked for near this many spots at a time.
pub const batch_size = 64

pub data Nearest { shoal: Spot, distance: Int }

// A settled sounding with no nearest shoal means that the chart has none.
pub data Sounding { nearest: Nearest?, is_settled: Bool }

// A distance that has been found for a spot, which a wave might yet overturn.
pub data Probe { spot: Spot, distance: Int }

// A cell that's being cleared has lost its shoal, so it gives no answer.
pub spec fn answer_at(whole: Patch, spot: Spot) -> Nearest? {
  if whole.at(spot) is some(cell) and cell.state is not :clearing {
    Nearest { shoal: cell.nearest, distance: cell.distance }
  } else {
    none
  }
}

pub fn nearest_to(edit sea: Chart, spot: Spot) -> Nearest? {
  claim sea.is_same_as(old sea)
  claim if succeeds { sea.whole().area.has(spot) }
  claim if succeeds and sea.is_faithful() { result == answer_at(sea.whole(), spot) }

  cell = try sea.cell_at(spot)
  Nearest { shoal: cell.nearest, distance: try cell.known_distance() }
}

// What a query of this spot has to say.
pub spec fn sounding_at(whole: Patch, spot: Spot) -> Sounding {
  nearest = answer_at(whole, spot)
    else return Sounding { nearest: none, is_settled: exactness.is_settled(whole) }
  Sounding { nearest, is_settled: is_out_of_reach(whole, spot, nearest.distance) }
}

// This is what a fresh calculation gives. It depends only on where the shoals are.
pub spec fn is_right(whole: Patch, spot: Spot, answer: Nearest?) -> Bool {
  nearest = answer else return every other: Spot { not whole.is_shoal(other) }
  whole.is_shoal(nearest.shoal)
    and steps(spot, nearest.shoal) == nearest.distance
    and every other: Spot {
      if whole.is_shoal(other) { steps(spot, other) >= nearest.distance }
    }
}

// This is quickest if spots that are near each other in the list are near on the chart.
pub fn sound(edit sea: Chart, spots: [Spot]) -> List<Sounding> {
  claim sea.is_same_as(old sea)
  claim if succeeds { result.size == spots.size }
  claim every index, spot in spots {
    if succeeds and sea.is_faithful() and sea.lists_edges() {
      result[index] == sounding_at(sea.whole(), spot)
    }
  }

  // A pilot is never told that a wrong answer is settled.
  claim every index, spot in spots {
    if succeeds and sea.is_faithful() and sea.is_valid() and result[index].is_settled {
      is_right(sea.whole(), spot, result[index].nearest)
    }
  } by {
    a_settled_sounding_is_right(sea.whole(), spot)
  }

  // Once no wave is left, every answer is settled.
  claim if succeeds and sea.is_faithful() and sea.lists_edges() and sea.is_settled() {
    every sounding in result { sounding.is_settled }
  }

  var soundings = List<Sounding>()
  for start in 0..spots.size by batch_size {
    invariant sea.is_same_as(old sea) and soundings.size == min(start, spots.size)

    soundings.append(sound_batch(edit sea, spots[start..].first_items(batch_size)))
  }

  soundings
}

spec fn are_soundings(sea: Chart, spots: [Spot], soundings: [Sounding]) -> Bool {
  soundings.size == spots.size and every index, spot in spots {
    sea.whole().area.has(spot)
      and (not (sea.is_faithful() and sea.lists_edges())
        or soundings[index] == sounding_at(sea.whole(), spot))
  }
}

fn sound_batch(edit sea: Chart, spots: [Spot]) -> List<Sounding> {
  claim sea.is_same_as(old sea)
  claim if succeeds { are_soundings(sea, spots, result) }

  var found = List<Nearest?>(), probes = List<Probe>()
  for done, spot in spots {
    invariant sea.is_same_as(old sea) and found.size == done
    invariant every index in 0..done {
      sea.whole().area.has(spots[index])
        and (not sea.is_faithful() or found[index] == answer_at(sea.whole(), spots[index]))
    }

    invariant every index in 0..done {
      if found[index] is some(nearest) {
        probes.has(Probe { spot: spots[index], distance: nearest.distance })
      }
    }

    answer = nearest_to(edit sea, spot)
    found.push(answer)
    if answer is some(nearest) { probes.push(Probe { spot, distance: nearest.distance }) }
  }

  safe = safe_among(edit sea, probes)
  List.filled_by(spots.size, index => {
    // Any wave may reach a spot that has no distance yet.
    nearest = found[index] else return Sounding { nearest: none, is_settled: sea.is_settled() }
    probe = Probe { spot: spots[index], distance: nearest.distance }
    Sounding { nearest, is_settled: safe.size == probes.size or safe.has(probe) }
  })
}

proof fn a_settled_sounding_is_right(whole: Patch, spot: Spot) {
  require is_sound(whole), whole.area.has(spot), sounding_at(whole, spot).is_settled
  claim is_right(whole, spot, sounding_at(whole, spot).nearest)

  if exactness.is_settled(whole) {
    exactness.a_settled_patch_is_exact(whole, spot)
  } else if whole.at(spot) is some(cell) {
    exactness.an_unthreatened_answer_is_exact(whole, spot, cell)
  }
}

// After any more steps of the waves, the same query gives the same settled answer.
pub proof fn a_settled_sounding_lasts(whole: Patch, later: Patch, count: Int, spot: Spot) {
  require is_sound(whole), leads_to(whole, later, whole.area, count)
  require sounding_at(whole, spot).is_settled
  claim sounding_at(later, spot) == sounding_at(whole, spot)

  if exactness.is_settled(whole) {
    exactness.a_settled_patch_stays_so(whole, later, whole.area, count)
  } else if whole.at(spot) is some(cell) {
    exactness.an_unthreatened_answer_lasts(whole, later, whole.area, count, spot, cell)
  }
}

// The probes that no edge threatens. Reads only the tiles whose edges are near enough to matter.
pub fn safe_among(edit sea: Chart, probes: [Probe]) -> List<Probe> {
  claim sea.is_same_as(old sea)
  claim if succeeds { is_selection(result, probes) }

  // It finds just what a search of the whole chart would.
  claim every probe in probes {
    if succeeds and sea.is_faithful() and sea.lists_edges() {
      result.has(probe) == is_out_of_reach(sea.whole(), probe.spot, probe.distance)
    }
  }

  first = probes.first() else return []
  var around = Area.of(first.spot), farthest = 0
  for done, probe in probes {
    invariant every seen in probes[..done] { around.has(seen.spot) and seen.distance <= farthest }

    (around, farthest) = (around.including(probe.spot), max(farthest, probe.distance))
  }

  spec whole = sea.whole()
  var safe = copy probes
  tiles = sea.tiles_with_edges_near(around, farthest)
  for searched, tile in tiles {
    invariant sea.is_same_as(old sea) and is_selection(safe, probes)
    invariant every probe in probes {
      if sea.is_faithful() and is_out_of_reach(whole, probe.spot, probe.distance) {
        safe.has(probe)
      }
    }

    invariant every probe: Probe, spot: Spot {
      if sea.is_faithful()
          and safe.has(probe)
          and whole.at(spot) is some(cell)
          and tiles[..searched].has(sea.header.tiling.tile_at(spot)) {
        not cell.threatens(steps(spot, probe.spot), probe.distance)
      }
    }

    edges = sea.edges_in(tile)
    prove every spot: Spot {
      if sea.is_faithful()
          and sea.header.tiling.tile_at(spot) == tile
          and whole.at(spot) is some(cell) {
        cell.state is :resting or edges.has(Edge { spot, cell })
      }
    }

    prove every edge in edges { not sea.is_faithful() or whole.at(edge.spot) == edge.cell }
    prove every probe in probes {
      if sea.is_faithful() and is_out_of_reach(whole, probe.spot, probe.distance) {
        not edges.any(edge => is_threat(edge, probe))
      }
    }

    drop_threatened(edit safe, edges, around, farthest)
    if safe.is_empty() { break }
  }

  safe
}

// `kept` has only probes of `all`, and is as long only if it has every one.
pub spec fn is_selection(kept: [Probe], all: [Probe]) -> Bool {
  kept.size <= all.size
    and (every probe in kept { all.has(probe) })
    and (kept.size == all.size) == every probe in all { kept.has(probe) }
}

fn is_threat(edge: Edge, probe: Probe) -> Bool {
  edge.cell.threatens(edge.spot.steps_to(probe.spot), probe.distance)
}

// The probes all lie in `around`, and none has a distance over `farthest`, which rules out most
// edges at a glance.
fn drop_threatened(edit probes: List<Probe>, edges: [Edge], around: Area, farthest: Int) {
  proved require every probe in probes { around.has(probe.spot) and probe.distance <= farthest }
  claim is_selection(probes, old probes)
  claim every probe in old probes {
    probes.has(probe) == not edges.any(edge => is_threat(edge, probe))
  }

  for done, edge in edges {
    invariant every probe in old probes {
      probes.has(probe) == not edges[..done].any(earlier => is_threat(earlier, probe))
    }

    if not edge.cell.threatens(around.steps_to(Area.of(edge.spot)), farthest) { continue }

    probes.retain(probe => not is_threat(edge, probe))
    if probes.is_empty() { return }
  }
}
