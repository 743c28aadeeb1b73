// Reads cells, and decides whether the work that's pending could still change them.
//
// An answer is settled if no cell on a wave's edge threatens it. exactness.stet proves that such an
// answer is exact. There are two ways to look for threats, which give the same answers:
// - `sound` searches near each few spots, by spot_threats.stet. `at` uses it, and `route` makes the
//   same search. It's slow for millions of spots.
// - A `Sounder` works out the threats to a whole row of tiles at once, by band_threats.stet. `show`
//   uses it.
import ./band_threats { are_rims, decides, levels_in }
import ./chart { Chart }
import ./exactness { is_out_of_reach }
import ./geometry { Area, Coordinate, Spot }
import ./levels { Levels }
import ./pager/chart_files { Damaged }
import ./soundness { is_sound, steps }
import ./spot_threats { Probe, batch_size, safe_among }
import ./stepping { leads_to }
import ./waves { Patch }

pub data Nearest { shoal: Spot, distance: Int }

// A settled sounding with no nearest shoal means that the chart has none.
pub data Sounding { nearest: Nearest?, is_settled: Bool }

// A cell that's being cleared has lost its shoal, so it gives no answer.
pub spec fn answer_at(whole: Patch, spot: Spot) -> Nearest? {
  if whole.at(spot) is some(cell) and cell.state is not :clearing {
    Nearest { shoal: cell.nearest, distance: cell.distance }
  } else {
    none
  }
}

pub fn nearest_to(edit sea: Chart, spot: Spot) -> Nearest? {
  claim sea.is_same_as(old sea)
  claim if succeeds { sea.whole().area.has(spot) }
  claim if succeeds and sea.is_faithful() { result == answer_at(sea.whole(), spot) }

  cell = try sea.cell_at(spot)
  Nearest { shoal: cell.nearest, distance: try cell.known_distance() }
}

// What a query of this spot has to say.
pub spec fn sounding_at(whole: Patch, spot: Spot) -> Sounding {
  nearest = answer_at(whole, spot)
    else return Sounding { nearest: none, is_settled: exactness.is_settled(whole) }
  Sounding { nearest, is_settled: is_out_of_reach(whole, spot, nearest.distance) }
}

// This is what a fresh calculation gives. It depends only on where the shoals are.
pub spec fn is_right(whole: Patch, spot: Spot, answer: Nearest?) -> Bool {
  nearest = answer else return every other: Spot { not whole.is_shoal(other) }
  whole.is_shoal(nearest.shoal)
    and steps(spot, nearest.shoal) == nearest.distance
    and every other: Spot {
      if whole.is_shoal(other) { steps(spot, other) >= nearest.distance }
    }
}

// This is quickest if spots that are near each other in the list are near on the chart.
pub fn sound(edit sea: Chart, spots: [Spot]) -> List<Sounding> {
  claim sea.is_same_as(old sea)
  claim if succeeds { result.size == spots.size }
  claim every index, spot in spots {
    if succeeds and sea.is_faithful() and sea.lists_edges() {
      result[index] == sounding_at(sea.whole(), spot)
    }
  }

  // A pilot is never told that a wrong answer is settled.
  claim every index, spot in spots {
    if succeeds and sea.is_faithful() and sea.is_valid() and result[index].is_settled {
      is_right(sea.whole(), spot, result[index].nearest)
    }
  } by {
    a_settled_sounding_is_right(sea.whole(), spot)
  }

  // Once no wave is left, every answer is settled.
  claim if succeeds and sea.is_faithful() and sea.lists_edges() and sea.is_settled() {
    every sounding in result { sounding.is_settled }
  }

  var soundings = List<Sounding>()
  for start in 0..spots.size by batch_size {
    invariant sea.is_same_as(old sea) and soundings.size == min(start, spots.size)

    soundings.append(sound_batch(edit sea, spots[start..].first_items(batch_size)))
  }

  soundings
}

spec fn are_soundings(sea: Chart, spots: [Spot], soundings: [Sounding]) -> Bool {
  soundings.size == spots.size and every index, spot in spots {
    sea.whole().area.has(spot)
      and (not (sea.is_faithful() and sea.lists_edges())
        or soundings[index] == sounding_at(sea.whole(), spot))
  }
}

fn sound_batch(edit sea: Chart, spots: [Spot]) -> List<Sounding> {
  claim sea.is_same_as(old sea)
  claim if succeeds { are_soundings(sea, spots, result) }

  var found = List<Nearest?>(), probes = List<Probe>()
  for done, spot in spots {
    invariant sea.is_same_as(old sea) and found.size == done
    invariant every index in 0..done {
      sea.whole().area.has(spots[index])
        and (not sea.is_faithful() or found[index] == answer_at(sea.whole(), spots[index]))
    }

    invariant every index in 0..done {
      if found[index] is some(nearest) {
        probes.has(Probe { spot: spots[index], distance: nearest.distance })
      }
    }

    answer = nearest_to(edit sea, spot)
    found.push(answer)
    if answer is some(nearest) { probes.push(Probe { spot, distance: nearest.distance }) }
  }

  safe = safe_among(edit sea, probes)
  List.filled_by(spots.size, index => {
    // Any wave may reach a spot that has no distance yet.
    nearest = found[index] else return Sounding { nearest: none, is_settled: sea.is_settled() }
    probe = Probe { spot: spots[index], distance: nearest.distance }
    Sounding { nearest, is_settled: safe.size == probes.size or safe.has(probe) }
  })
}

// What came of looking for a band's threats.
type Survey = done(Levels) | met_damage(band: Area)

fn Survey.band(self) -> Area {
  match self {
    :done(levels) => levels.area
    :met_damage(band) => band
  }
}

// Sounds a whole area a row at a time.
pub type Sounder {
  pub readonly sea: Chart,
  pub readonly area: Area,
  // That of the last row's band. A settled chart needs none.
  survey: Survey? = none,
  // For a tile that's north or south of a band, its edges as noted on the row that faces it. So a
  // tile isn't read again for each band that it may threaten.
  rims: Map<Int, Levels> = Map(),
}
  // What's kept is never out of date.
  claim if @sea.is_faithful() { are_rims(@sea, @rims) }
  claim if @survey is some(:done(levels)) {
    not @sea.is_settled()
      and (not (@sea.is_faithful() and @sea.lists_edges()) or decides(@sea.whole(), levels))
  }

pub fn Sounder.of(take sea: Chart, area: Area) -> Sounder {
  claim if succeeds { result.sea.is_same_as(old sea) and result.area == area }

  sea.check_has(Spot { x: area.right, y: area.bottom })
  Sounder { sea, area }
}

// This is quickest if the rows come in order.
pub fn Sounder.row(edit self, y: Coordinate) -> List<Sounding> {
  require @area.top <= y <= @area.bottom
  claim if succeeds {
    @sea.is_same_as(old @sea) and @area == old @area and result.size == @area.width()
  }

  claim every index in 0..@area.width() {
    if succeeds and @sea.is_faithful() and @sea.lists_edges() {
      result[index] == sounding_at(@sea.whole(), Spot { x: @area.left + index, y })
    }
  }

  spots = List.filled_by(@area.width(), index => Spot { x: @area.left + index, y })
  if @sea.is_settled() { return sound(edit @sea, spots) }

  side = @sea.header.tiling.tile_side
  top = y / side * side
  band = Area { ..@area, top: max(top, @area.top), bottom: min(top + side - 1, @area.bottom) }
  if @survey?.band() != band {
    @survey = Survey.done(levels_in(edit @sea, edit @rims, band)) catch Damaged(_) {
      Survey.met_damage(band)
    }
  }

  // A survey may read tiles that this row doesn't need. If it needs a damaged one, `sound` says so.
  some(:done(levels)) = @survey else return sound(edit @sea, spots)
  var soundings = List<Sounding>()
  for done, spot in spots {
    invariant @sea.is_same_as(old @sea) and soundings.size == done
    invariant every index in 0..done {
      if @sea.is_faithful() and @sea.lists_edges() {
        soundings[index] == sounding_at(@sea.whole(), spots[index])
      }
    }

    nearest = nearest_to(edit @sea, spot)
    is_settled = nearest is some(found) and found.distance < levels.at(spot)
    soundings.push(Sounding { nearest, is_settled })
  }

  soundings
}

proof fn a_settled_sounding_is_right(whole: Patch, spot: Spot) {
  require is_sound(whole), whole.area.has(spot), sounding_at(whole, spot).is_settled
  claim is_right(whole, spot, sounding_at(whole, spot).nearest)

  if exactness.is_settled(whole) {
    exactness.a_settled_patch_is_exact(whole, spot)
  } else if whole.at(spot) is some(cell) {
    exactness.an_unthreatened_answer_is_exact(whole, spot, cell)
  }
}

// After any more steps of the waves, the same query gives the same settled answer.
pub proof fn a_settled_sounding_lasts(whole: Patch, later: Patch, count: Int, spot: Spot) {
  require is_sound(whole), leads_to(whole, later, whole.area, count)
  require sounding_at(whole, spot).is_settled
  claim sounding_at(later, spot) == sounding_at(whole, spot)

  if exactness.is_settled(whole) {
    exactness.a_settled_patch_stays_so(whole, later, whole.area, count)
  } else if whole.at(spot) is some(cell) {
    exactness.an_unthreatened_answer_lasts(whole, later, whole.area, count, spot, cell)
  }
}
