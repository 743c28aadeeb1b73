// Finds the threats to a whole area at once, for `show`. spot_threats.stet finds those to a few
// spots.
//
// A *band* is the area's part of one row of tiles. Each of its spots gets a *level*, the least
// distance that some edge threatens there, so an answer is settled just if it's below its level.
import ./cells { Cell, Distance }
import ./chart { Chart }
import ./distances { Distances }
import ./exactness { is_out_of_reach }
import ./geometry { Area, Spot }
import ./levels { Level, Levels, calm }
import ./pages { Edge }
import ./soundings { answer_at }
import ./soundness { steps }
import ./tiling { Tiling }
import ./waves { Patch }

// The search for edges widens in rounds, and these two choose only how much work it does. The first
// reaches this many tiles' sides, enough for the waves in and around the band, which are the
// likeliest to decide it.
const first_reach_in_tiles = 2

// A round that finds edges has to go over the whole band again, so the rounds have to be few. At
// this rate, the fifth reaches across the largest chart.
const reach_growth = 8

// The least distance that an edge threatens at its own spot. That grows by one with each step away.
fn level_of(cell: Cell) -> Level {
  claim every steps_away: Distance, distance: Distance {
    if cell.state is not :resting {
      cell.threatens(steps_away, distance) == (result + steps_away <= distance)
    }
  }

  cell.distance + Int(cell.state is :spreading)
}

// Takes in the nearest edges first. Those often threaten so much that the rest needn't be read.
pub fn levels_in(edit sea: Chart, edit rims: Map<Int, Levels>, band: Area) -> Levels {
  spec whole = (old sea).whole()
  proved require if sea.is_faithful() { are_rims(sea, rims) }
  claim sea.is_same_as(old sea) and (are_rims(sea, rims) or not sea.is_faithful())
  claim if succeeds { result.area == band }
  claim if succeeds and sea.is_faithful() and sea.lists_edges() { decides(whole, result) }

  distances = distances_in(edit sea, band)
  var levels = Levels.new(band), noted = Set<Int>()
  var reach = first_reach_in_tiles * sea.header.tiling.tile_side
  var farthest = farthest_unthreatened(distances, levels)
  loop {
    invariant if sea.is_faithful() { are_distances(distances, whole) }
    invariant bounds_unthreatened(farthest, distances, levels)

    invariant if sea.is_faithful() {
      are_rims(sea, rims)
        and is_founded(whole, levels)
        and allows_for(levels, whole, sea.header.tiling, noted)
    }

    radius = min(reach, farthest)
    near = sea.tiles_with_edges_near(band, radius)
    if not near.all(tile => noted.has(tile)) {
      take_in(edit sea, edit rims, edit levels, edit noted, near)
      farthest = farthest_unthreatened(distances, levels)
    }

    if farthest <= radius {
      proof if sea.is_faithful() and sea.lists_edges() {
        the_rest_are_too_far(levels, distances, whole, sea.header.tiling, noted, radius)
      }

      return levels
    }

    reach *= reach_growth
  }
}

fn take_in(
  edit sea: Chart,
  edit rims: Map<Int, Levels>,
  edit levels: Levels,
  edit noted: Set<Int>,
  tiles: [Int],
) {
  spec whole = (old sea).whole()
  spec layout = (old sea).header.tiling
  proved require if sea.is_faithful() {
    are_rims(sea, rims)
      and is_founded(sea.whole(), levels)
      and allows_for(levels, sea.whole(), sea.header.tiling, noted)
  }

  claim sea.is_same_as(old sea) and (are_rims(sea, rims) or not sea.is_faithful())
  claim if succeeds {
    is_no_higher(levels, old levels) and every tile in tiles { noted.has(tile) }
  }

  claim if succeeds and sea.is_faithful() {
    is_founded(whole, levels) and allows_for(levels, whole, layout, noted)
  }

  for tile in tiles {
    invariant if sea.is_faithful() { are_rims(sea, rims) and is_founded(whole, levels) }

    if noted.add(tile) { note_tile(edit sea, edit rims, edit levels, tile) }
  }

  spec unspread = levels
  levels.spread()
  proof if sea.is_faithful() {
    spreading_allows_for_them(unspread, levels, whole, layout, noted)
  }
}

fn distances_in(edit sea: Chart, band: Area) -> Distances {
  spec whole = (old sea).whole()
  claim sea.is_same_as(old sea)
  claim if succeeds { result.area == band }
  claim if succeeds and sea.is_faithful() { are_distances(result, whole) }

  var distances = Distances.new(band)
  pieces = sea.header.tiling.pieces(band)
  for done, piece in pieces {
    invariant sea.is_same_as(old sea) and distances.area == band
    invariant every spot: Spot {
      if sea.is_faithful()
          and answer_at(whole, spot) is some(nearest)
          and pieces[..done].any(earlier => earlier.area.has(spot)) {
        distances.at(spot) == nearest.distance
      }
    }

    patch = sea.load(piece.area)
    spots = piece.area.spots()
    spec before = distances
    for seen, spot in spots {
      invariant every other: Spot {
        distances.at(other)
          == if spots[..seen].has(other) and answer_at(patch, other) is some(nearest) {
            nearest.distance
          } else {
            before.at(other)
          }
      }

      if patch.at(spot)?.known_distance() is some(distance) { distances.set(spot, distance) }
    }
  }

  distances
}

// The largest distance that's below its level, or -1.
fn farthest_unthreatened(distances: Distances, levels: Levels) -> Int {
  proved require distances.area == levels.area
  claim bounds_unthreatened(result, distances, levels)

  var farthest = -1
  for y in levels.area.top..=levels.area.bottom {
    for x in levels.area.left..=levels.area.right {
      invariant every spot: Spot {
        if (spot.y, spot.x) < (y, x)
            and distances.at(spot) is some(distance)
            and distance < levels.at(spot) {
          distance <= farthest
        }
      }

      distance = distances.at(Spot { x, y }) else continue
      if distance < levels.at(Spot { x, y }) { farthest = max(farthest, distance) }
    }
  }

  farthest
}

fn note_tile(edit sea: Chart, edit rims: Map<Int, Levels>, edit levels: Levels, tile: Int) {
  spec whole = (old sea).whole()
  proved require if sea.is_faithful() { are_rims(sea, rims) and is_founded(sea.whole(), levels) }
  claim sea.is_same_as(old sea) and (are_rims(sea, rims) or not sea.is_faithful())
  claim if succeeds { is_no_higher(levels, old levels) }
  claim if succeeds and sea.is_faithful() {
    is_founded(whole, levels) and has_edges_of(levels, whole, sea.header.tiling, tile)
  }

  area = sea.header.tiling.area_of(tile)
  y = if area.bottom < levels.area.top {
    area.bottom
  } else if area.top > levels.area.bottom {
    area.top
  } else {
    return note_edges(edit sea, edit levels, tile)
  }

  row = Area { ..area, top: y, bottom: y }
  if rims.get(tile)?.area != row {
    var rim = Levels.new(row)
    note_edges(edit sea, edit rim, tile)
    rims[tile] = rim
  }

  rim = rims[tile]
  for x in row.left..row.right + 1 {
    invariant is_no_higher(levels, old levels)
      and (is_founded(whole, levels) or not sea.is_faithful())
    invariant every spot: Spot {
      if row.has(spot) and spot.x < x { levels.has_noted(spot, rim.at(spot)) }
    }

    levels.note(Spot { x, y }, rim.at(Spot { x, y }))
  }

  // The rim lies between the tile's edges and the band.
  prove every edge: Spot, level: Int {
    if area.has(edge) and rim.has_noted(edge, level) { levels.has_noted(edge, level) }
  } by {
    prove levels.has_noted(row.nearest_to(edge), rim.at(row.nearest_to(edge)))
  }
}

fn note_edges(edit sea: Chart, edit levels: Levels, tile: Int) {
  spec whole = (old sea).whole()
  proved require if sea.is_faithful() { is_founded(sea.whole(), levels) }
  claim sea.is_same_as(old sea)
  claim if succeeds { is_no_higher(levels, old levels) }
  claim if succeeds and sea.is_faithful() {
    is_founded(whole, levels) and has_edges_of(levels, whole, sea.header.tiling, tile)
  }

  edges = sea.edges_in(tile)
  prove every spot: Spot {
    if sea.is_faithful() and sea.header.tiling.is_in(spot, tile) and whole.at(spot) is some(cell) {
      cell.state is :resting or edges.has(Edge { spot, cell })
    }
  }

  for done, edge in edges {
    invariant is_no_higher(levels, old levels)
      and (is_founded(whole, levels) or not sea.is_faithful())
    invariant every earlier in edges[..done] {
      levels.has_noted(earlier.spot, level_of(earlier.cell))
    }

    levels.note(edge.spot, level_of(edge.cell))
  }
}

// An answer is below its level just if no edge threatens it.
pub spec fn decides(whole: Patch, levels: Levels) -> Bool {
  every spot: Spot {
    if levels.area.has(spot) and answer_at(whole, spot) is some(nearest) {
      (nearest.distance < levels.at(spot)) == is_out_of_reach(whole, spot, nearest.distance)
    }
  }
}

spec fn are_distances(distances: Distances, whole: Patch) -> Bool {
  every spot: Spot {
    if distances.area.has(spot) and answer_at(whole, spot) is some(nearest) {
      distances.at(spot) == nearest.distance
    }
  }
}

// No distance that's below its level is more than `limit`.
spec fn bounds_unthreatened(limit: Int, distances: Distances, levels: Levels) -> Bool {
  every spot: Spot {
    if distances.at(spot) is some(distance) and distance < levels.at(spot) { distance <= limit }
  }
}

// Some edge really threatens each level that isn't calm.
spec fn is_founded(whole: Patch, levels: Levels) -> Bool {
  every spot: Spot {
    levels.at(spot) == calm or not is_out_of_reach(whole, spot, levels.at(spot))
  }
}

spec fn has_edges_of(levels: Levels, whole: Patch, layout: Tiling, tile: Int) -> Bool {
  every edge: Spot {
    if layout.is_in(edge, tile) and whole.at(edge) is some(cell) and cell.state is not :resting {
      levels.has_noted(edge, level_of(cell))
    }
  }
}

pub spec fn are_rims(sea: Chart, rims: Map<Int, Levels>) -> Bool {
  every tile, rim in rims {
    is_founded(sea.whole(), rim) and has_edges_of(rim, sea.whole(), sea.header.tiling, tile)
  }
}

spec fn is_no_higher(levels: Levels, before: Levels) -> Bool {
  levels.area == before.area and every spot: Spot { levels.at(spot) <= before.at(spot) }
}

// No edge in these tiles threatens less than a spot's level.
spec fn allows_for(levels: Levels, whole: Patch, layout: Tiling, tiles: Set<Int>) -> Bool {
  every edge: Spot, spot: Spot {
    if tiles.has(layout.tile_at(edge))
        and levels.area.has(spot)
        and whole.at(edge) is some(cell)
        and cell.state is not :resting {
      levels.at(spot) <= level_of(cell) + steps(edge, spot)
    }
  }
}

proof fn spreading_allows_for_them(
  unspread: Levels,
  levels: Levels,
  whole: Patch,
  layout: Tiling,
  tiles: Set<Int>,
) {
  require whole.area == layout.bounds(), levels.is_spread_from(unspread)
  require every tile: Int {
    if tiles.has(tile) { has_edges_of(unspread, whole, layout, tile) }
  }

  claim allows_for(levels, whole, layout, tiles)

  prove every edge: Spot, spot: Spot, level: Int {
    if levels.area.has(spot) and unspread.has_noted(edge, level) {
      levels.at(spot) <= level + steps(edge, spot)
    }
  }
}

proof fn the_rest_are_too_far(
  levels: Levels,
  distances: Distances,
  whole: Patch,
  layout: Tiling,
  tiles: Set<Int>,
  radius: Int,
) {
  require is_founded(whole, levels), allows_for(levels, whole, layout, tiles)
  require distances.area == levels.area, are_distances(distances, whole)
  require bounds_unthreatened(radius, distances, levels)
  require every edge: Spot, spot: Spot {
    if levels.area.has(spot)
        and whole.at(edge) is some(cell)
        and cell.threatens(steps(edge, spot), radius) {
      tiles.has(layout.tile_at(edge))
    }
  }

  claim decides(whole, levels)
}
