import random
import system { FakeDisk }
import ./chart { Chart }
import ./geometry { Area }
import ./mazes { Maze, tiles_read }
import ./model { expect_steerable, flood, fresh_distance, is_leg_open, length_of, shortest_length }
import ./pager { Pager }
import ./routes
import ./soundings { nearest_to }
import ./tiling { Tiling }
import ./voyages { Actions, HarborSpot, SmallTile, harbor, play, settle }

with Fs, Disk, FileInfo, FileControl = FakeDisk.new()

fn reader() -> Chart { Chart.of(Pager.open_to_read("c", 2)) }

// What the rules go by. A cell that has no distance is left out of `distances`.
data Survey { area: Area, distances: Map<Spot, Int>, avoided: List<Area>, is_settled: Bool }

fn Survey.cells_keeping(self, clearance: Int) -> Set<Spot> {
  Set.of(@area.spots().filter(spot => {
    not @avoided.any(area => area.has(spot))
      and not (@distances.get(spot) is some(distance) and distance < clearance)
  }))
}

// Judges a plan by the rules' own words. `measure` finds the shortest route through some cells.
fn Survey.check(
  self,
  edit waters: Waters,
  from: Spot,
  to: Spot,
  least: LeastClearance?,
  measure: fn(Set<Spot>) -> Int?,
) {
  found = plan(edit waters, from, to, least)
  match found {
    :no_way(is_settled) => {
      expect is_settled == @is_settled and measure(@cells_keeping(1)) is none
    }
    :too_tight(widest) => {
      expect least is some(asked) and measure(@cells_keeping(asked)) is none
      expect plan(edit waters, from, to, none) is :route(_, clearance) and clearance == widest
    }
    :route(waypoints, clearance) => {
      var sea = reader()
      expect clearance.tightest == routes.clearance(edit sea, waypoints).tightest
      expect clearance.is_settled == @is_settled
      expect waypoints.first() == from and waypoints.last() == to

      width = clearance.tightest?.nearest.distance
      if least is none and width is some(widest) {
        expect widest >= 1 and measure(@cells_keeping(widest + 1)) is none
      }

      open = @cells_keeping(least else width else Int.max_value())
      expect_steerable(open, waypoints)
      expect length_of(waypoints) == measure(open)
    }
  }
}

type Corners = List<(HarborSpot, HarborSpot)> where it.size <= 2
type Scatter = List<HarborSpot> where it.size <= 12
type Asked = Int where 1 <= it <= 4

test "at any point of a history, a plan is the best of all routes by what the cells hold" (
  tile_side: SmallTile,
  actions: Actions,
  settles: Bool,
  banks: Corners,
  buoys: Scatter,
  from: HarborSpot,
  to: HarborSpot,
  asked: Asked,
) {
  var (sea, shoals) = play(tile_side, actions)
  if settles { _ = settle(edit sea) }
  sea.save()

  avoided = banks.map(((a, b)) => Area.between(a, b)) + buoys.map(Area.of)
  distances = Map.of_pairs(harbor.spots().filter_map(spot => {
    distance = if settles {
      fresh_distance(shoals, spot)
    } else {
      nearest_to(edit sea, spot)?.distance
    }

    (spot, try distance)
  }))

  survey = Survey { area: harbor, distances, avoided, is_settled: sea.is_settled() }
  _ = take sea
  var waters = Waters.of(reader(), avoided)
  requests: [LeastClearance?] = [none, asked, Int.max_value()]
  for least in requests {
    survey.check(edit waters, from, to, least, open => shortest_length(open, from, to))
    if plan(edit waters, from, to, least) is :route(waypoints, _) {
      deep = Set.of(harbor.spots().filter(spot => not shoals.has(spot)))
      expect every leg in 1..waypoints.size {
        is_leg_open(deep, waypoints[leg - 1], waypoints[leg])
      }
    }
  }
}

test "in a maze, a route runs from the first stop, whichever end it was found from" (
  maze: Maze,
  pick: u8,
) {
  var (waters, open) = maze.build()
  from = maze.spot(pick)
  for to, fewest_steps in flood(open, from) {
    :route(waypoints, _) = plan(edit waters, from, to, none) else panic("the flood got there")
    expect waypoints.first() == from and waypoints.last() == to
    expect length_of(waypoints) == fewest_steps
    expect_steerable(open, waypoints)
  }
}

// Two tiles across, and long enough for the widest way to lead well away from the straight one.
const sound = Area { left: 0, top: 0, right: 79, bottom: 19 }

fn any_spot(edit rng: random.Rng) -> Spot {
  Spot { x: rng.below(sound.width()), y: rng.below(sound.height()) }
}

fn settled_sound(folder: Path, tile_side: Int, shoals: [Spot], dredged: [Spot]) -> Chart {
  chart.create(folder, Tiling { width: sound.width(), height: sound.height(), tile_side })
  var sea = Chart.of(Pager.open_to_write(folder, 16))
  _ = sea.apply(:add, (dredged + shoals).map(Area.of))
  _ = settle(edit sea)
  _ = sea.apply(:dredge, dredged.filter(spot => not shoals.has(spot)).map(Area.of))
  _ = settle(edit sea)
  sea.save()
  sea
}

test "among scattered shoals, a plan is the best, and the same after another history" (
  seed: u32,
  count: u8,
  asked: Asked,
) {
  set_time_limit(120s)
  var rng = random.new(seed)
  shoals = List.filled_by(1 + count % 64, _ => any_spot(edit rng))
  dredged = List.filled_by(20, _ => any_spot(edit rng))
  avoided = List.filled_by(3, _ => {
    corner = any_spot(edit rng)
    Area.between(corner, Spot { ..corner, y: rng.below(sound.height()) })
  })

  distances =
    Map.of_pairs(sound.spots().filter_map(spot => (spot, try fresh_distance(shoals, spot))))
  survey = Survey { area: sound, distances, avoided, is_settled: true }
  var waters = Waters.of(settled_sound("c", 64, shoals, []), avoided)
  var other = Waters.of(settled_sound("d", 9, shoals.reversed(), dredged), avoided)
  for _ in 0..4 {
    (from, to) = (any_spot(edit rng), any_spot(edit rng))
    requests: [LeastClearance?] = [none, asked]
    for least in requests {
      survey.check(edit waters, from, to, least, open => flood(open, from).get(to))
      if plan(edit waters, from, to, least) is :route(waypoints, _) {
        expect plan(edit other, from, to, least) is :route(same, _) and same == waypoints
      }
    }
  }
}

const gulf = Area { left: 0, top: 0, right: 2047, bottom: 2047 }

type Quarter = northwest | northeast | southwest | southeast

test "however a berth is sheltered, a stage to it or from it keeps near the straight way" (
  seed: u32,
  quarter: Quarter,
  has_shoals: Bool,
  has_clearance: Bool,
) {
  set_time_limit(120s)
  var rng = random.new(seed)
  berth = Spot {
    x: rng.below(100) + if quarter is :northwest | :southwest { 50 } else { 1900 },
    y: rng.below(100) + if quarter is :northwest | :northeast { 50 } else { 1900 },
  }

  outside = Spot { x: gulf.right - berth.x, y: gulf.bottom - berth.y }

  // Each wall runs from one corner of a square around the berth to another, or stops short.
  radius = 1 + rng.below(20)
  walls = [(1, 0), (-1, 0), (0, 1), (0, -1)].map(((across, down)) => {
    middle = Spot { x: berth.x + across * radius, y: berth.y + down * radius }
    [back, ahead] = [rng.below(2 * radius), rng.below(2 * radius)].map(n => min(n, radius))
      else panic("there are two")
    Area.between(
      Spot { x: middle.x - down * back, y: middle.y - across * back },
      Spot { x: middle.x + down * ahead, y: middle.y + across * ahead },
    )
  })

  chart.create("c", Tiling { width: gulf.width(), height: gulf.height() })
  var sea = Chart.of(Pager.open_to_write("c", 16))
  if has_shoals { _ = sea.apply(:add, walls) }

  // The straight way crosses some 60 of the 1,024 tiles.
  var waters = Waters.of(sea, if has_shoals { [] } else { walls })
  for (from, to) in [(outside, berth), (berth, outside)] {
    _ = plan(edit waters, from, to, if has_clearance { 1 } else { none })
    expect tiles_read(waters) <= 256
  }
}
