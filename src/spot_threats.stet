// Finds the threats to a few spots, for `at` and `route`, by trying each edge that's near enough
// against each spot. band_threats.stet finds those to a whole area.
import ./chart { Chart }
import ./exactness { is_out_of_reach }
import ./geometry { Area, Spot }
import ./pages { Edge }
import ./soundness { steps }

// Threats are looked for near this many spots at a time.
pub const batch_size = 64

// A distance that has been found for a spot, which a wave might yet overturn.
pub data Probe { spot: Spot, distance: Int }

// The probes that no edge threatens. Reads only the tiles whose edges are near enough to matter.
pub fn safe_among(edit sea: Chart, probes: [Probe]) -> List<Probe> {
  claim sea.is_same_as(old sea)
  claim if succeeds { is_selection(result, probes) }

  // It finds just what a search of the whole chart would.
  claim every probe in probes {
    if succeeds and sea.is_faithful() and sea.lists_edges() {
      result.has(probe) == is_out_of_reach(sea.whole(), probe.spot, probe.distance)
    }
  }

  first = probes.first() else return []
  var around = Area.of(first.spot), farthest = 0
  for done, probe in probes {
    invariant every seen in probes[..done] { around.has(seen.spot) and seen.distance <= farthest }

    (around, farthest) = (around.including(probe.spot), max(farthest, probe.distance))
  }

  spec whole = sea.whole()
  var safe = copy probes
  tiles = sea.tiles_with_edges_near(around, farthest)
  for searched, tile in tiles {
    invariant sea.is_same_as(old sea) and is_selection(safe, probes)
    invariant every probe in probes {
      if sea.is_faithful() and is_out_of_reach(whole, probe.spot, probe.distance) {
        safe.has(probe)
      }
    }

    invariant every probe: Probe, spot: Spot {
      if sea.is_faithful()
          and safe.has(probe)
          and whole.at(spot) is some(cell)
          and tiles[..searched].has(sea.header.tiling.tile_at(spot)) {
        not cell.threatens(steps(spot, probe.spot), probe.distance)
      }
    }

    edges = sea.edges_in(tile)
    prove every spot: Spot {
      if sea.is_faithful()
          and sea.header.tiling.tile_at(spot) == tile
          and whole.at(spot) is some(cell) {
        cell.state is :resting or edges.has(Edge { spot, cell })
      }
    }

    prove every edge in edges { not sea.is_faithful() or whole.at(edge.spot) == edge.cell }
    prove every probe in probes {
      if sea.is_faithful() and is_out_of_reach(whole, probe.spot, probe.distance) {
        not edges.any(edge => is_threat(edge, probe))
      }
    }

    drop_threatened(edit safe, edges, around, farthest)
    if safe.is_empty() { break }
  }

  safe
}

// `kept` has only probes of `all`, and is as long only if it has every one.
pub spec fn is_selection(kept: [Probe], all: [Probe]) -> Bool {
  kept.size <= all.size
    and (every probe in kept { all.has(probe) })
    and (kept.size == all.size) == every probe in all { kept.has(probe) }
}

fn is_threat(edge: Edge, probe: Probe) -> Bool {
  edge.cell.threatens(edge.spot.steps_to(probe.spot), probe.distance)
}

// The probes all lie in `around`, and none has a distance over `farthest`, which rules out most
// edges at a glance.
fn drop_threatened(edit probes: List<Probe>, edges: [Edge], around: Area, farthest: Int) {
  proved require every probe in probes { around.has(probe.spot) and probe.distance <= farthest }
  claim is_selection(probes, old probes)
  claim every probe in old probes {
    probes.has(probe) == not edges.any(edge => is_threat(edge, probe))
  }

  for done, edge in edges {
    invariant every probe in old probes {
      probes.has(probe) == not edges[..done].any(earlier => is_threat(earlier, probe))
    }

    if not edge.cell.threatens(around.steps_to(Area.of(edge.spot)), farthest) { continue }

    probes.retain(probe => not is_threat(edge, probe))
    if probes.is_empty() { return }
  }
}
