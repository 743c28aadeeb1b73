// For each spot of an area, the least of some sources' levels, each plus the steps from there.
import ./cells { distance_limit }
import ./geometry { Area, Spot }
import ./soundness { steps }

// The level where no source has been noted. It's more than any distance.
pub const calm = distance_limit

pub type Level = Int where 0 <= it <= calm

pub type Levels { pub readonly area: Area, rows: List<List<u32>> }
  claim @rows.size == @area.height() and every row in @rows { row.size == @area.width() }
  claim every row in @rows {
    every level in row { level <= calm }
  }

pub fn Levels.new(area: Area) -> Levels {
  claim result.area == area and every spot: Spot { result.at(spot) == calm }

  Levels { area, rows: List.filled(area.height(), List.filled(area.width(), u32(calm))) }
}

pub fn Levels.at(self, spot: Spot) -> Level {
  if @area.has(spot) { @rows[spot.y - @area.top][spot.x - @area.left] } else { calm }
}

// Any shortest way from a source into the area can go by the area's nearest spot to it, so that's
// where it's noted.
pub spec fn Levels.has_noted(self, source: Spot, level: Int) -> Bool {
  @at(@area.nearest_to(source)) <= level + steps(source, @area.nearest_to(source))
}

// This changes one spot. The others only hear of it from `spread`.
pub fn Levels.note(edit self, source: Spot, level: Level) {
  claim @area == old @area
  claim every spot: Spot {
    @at(spot)
      == if spot == @area.nearest_to(source) {
        min((old self).at(spot), level + steps(source, spot))
      } else {
        (old self).at(spot)
      }
  }

  spot = @area.nearest_to(source)
  @lower(spot, level + source.steps_to(spot))
}

fn Levels.lower(edit self, spot: Spot, level: Size) {
  proved require @area.has(spot)
  claim @area == old @area
  claim every other: Spot {
    @at(other) == if other == spot { min((old self).at(spot), level) } else { (old self).at(other) }
  }

  if level < @at(spot) { @rows[spot.y - @area.top][spot.x - @area.left] = u32(level) }
}

// Lowers each spot to the least of all their levels, each plus the steps from there.
pub fn Levels.spread(edit self) {
  claim @is_spread_from(old self) and @comes_from(old self)

  @sweep(is_southeast: true)
  spec halfway = self
  @sweep(is_southeast: false)

  prove every from: Spot, spot: Spot {
    if @area.has(from) and @area.has(spot) { @at(spot) <= (old self).at(from) + steps(from, spot) }
  } by {
    // There's a shortest way that goes south and east first, and then north and west.
    turn = Spot { x: max(from.x, spot.x), y: max(from.y, spot.y) }
    prove @at(spot) <= halfway.at(turn) + steps(turn, spot)
  }
}

pub spec fn Levels.is_spread_from(self, before: Levels) -> Bool {
  @area == before.area and every from: Spot, spot: Spot {
    if @area.has(spot) { @at(spot) <= before.at(from) + steps(from, spot) }
  }
}

// No level is lower than one of `before` makes it.
pub spec fn Levels.comes_from(self, before: Levels) -> Bool {
  every spot: Spot {
    any from: Spot { before.at(from) + steps(from, spot) <= @at(spot) }
  }
}

spec fn leads(from: Spot, to: Spot, is_southeast: Bool) -> Bool {
  if is_southeast { from.x <= to.x and from.y <= to.y } else { from.x >= to.x and from.y >= to.y }
}

// Passes levels on to the south and east, or to the north and west.
fn Levels.sweep(edit self, is_southeast: Bool) {
  claim @area == old @area and @comes_from(old self)
  claim every from: Spot, spot: Spot {
    if @area.has(spot) and leads(from, spot, is_southeast) {
      @at(spot) <= (old self).at(from) + steps(from, spot)
    }
  }

  (x, y, way) = if is_southeast {
    (@area.left, @area.top, 1)
  } else {
    (@area.right, @area.bottom, -1)
  }

  for down in 0..@area.height() {
    for across in 0..@area.width() {
      invariant @area == old @area and @comes_from(old self)
      invariant every spot: Spot { @at(spot) <= (old self).at(spot) }
      invariant every from: Spot, spot: Spot {
        is_done = ((spot.y - y).abs(), (spot.x - x).abs()) < (down, across)
        if @area.has(spot) and is_done and leads(from, spot, is_southeast) {
          @at(spot) <= (old self).at(from) + steps(from, spot)
        }
      }

      spot = Spot { x: x + way * across, y: y + way * down }
      if across > 0 { @lower(spot, @at(Spot { ..spot, x: spot.x - way }) + 1) }
      if down > 0 { @lower(spot, @at(Spot { ..spot, y: spot.y - way }) + 1) }

      prove every from: Spot {
        if @area.has(from) and leads(from, spot, is_southeast) {
          @at(spot) <= (old self).at(from) + steps(from, spot)
        }
      } by {
        if from.x != spot.x {
          prove leads(from, Spot { ..spot, x: spot.x - way }, is_southeast)
          prove @at(Spot { ..spot, x: spot.x - way }) < (old self).at(from) + steps(from, spot)
        } else if from.y != spot.y {
          prove leads(from, Spot { ..spot, y: spot.y - way }, is_southeast)
          prove @at(Spot { ..spot, y: spot.y - way }) < (old self).at(from) + steps(from, spot)
        }
      }
    }
  }
}
