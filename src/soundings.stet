// Reads cells, and decides whether the work that's pending could still change them.
//
// An answer is settled if no cell on a wave's edge threatens it. exactness.stet proves that such an
// answer is exact.
import ./chart { Chart }
import ./geometry { Area, Spot }

// Threats are looked for near this many spots at a time.
pub const batch_size = 64

pub data Nearest { shoal: Spot, distance: Int }

// A settled sounding with no nearest shoal means that the chart has none.
pub data Sounding { nearest: Nearest?, is_settled: Bool }

// A distance that has been found for a spot, which a wave might yet overturn.
pub data Probe { spot: Spot, distance: Int }

// A cell that's being cleared has lost its shoal, so it gives no answer.
pub fn nearest_to(edit sea: Chart, spot: Spot) -> Nearest? {
  cell = try sea.cell_at(spot)
  if cell.state is :clearing {
    none
  } else {
    Nearest { shoal: cell.nearest, distance: cell.distance }
  }
}

// This is quickest if spots that are near each other in the list are near on the chart.
pub fn sound(edit sea: Chart, spots: [Spot]) -> List<Sounding> {
  var soundings = List<Sounding>()
  for batch in spots.chunks(batch_size) {
    found = batch.map(spot => nearest_to(edit sea, spot))
    var probes = List<Probe>()
    for index, spot in batch {
      if found[index] is some(nearest) { probes.push(Probe { spot, distance: nearest.distance }) }
    }

    threatened = Set.of(threatened_among(edit sea, probes).map(probe => probe.spot))
    for index, nearest in found {
      // Any wave may reach a spot that has no distance yet.
      is_settled = if nearest is none { sea.is_settled() } else { not threatened.has(batch[index]) }
      soundings.push(Sounding { nearest, is_settled })
    }
  }

  soundings
}

// Reads only the tiles whose edges are near enough to matter.
pub fn threatened_among(edit sea: Chart, probes: [Probe]) -> List<Probe> {
  first = probes.first() else return []
  var around = Area.between(first.spot, first.spot), farthest = 0
  for probe in probes {
    (around, farthest) = (around.including(probe.spot), max(farthest, probe.distance))
  }

  var safe = copy probes, threatened = List<Probe>()
  for tile in sea.tiles_with_edges_near(around, farthest) {
    for edge in sea.edges_in(tile) {
      if not edge.cell.threatens(around.steps_to(Area.between(edge.spot, edge.spot)), farthest) {
        continue
      }

      safe.retain(probe => {
        is_threat = edge.cell.threatens(edge.spot.steps_to(probe.spot), probe.distance)
        if is_threat { threatened.push(probe) }
        not is_threat
      })

      if safe.is_empty() { return threatened }
    }
  }

  threatened
}
