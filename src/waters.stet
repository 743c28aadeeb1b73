// A chart as a plan sees it: how much room a ship has in each cell.
import ./cells { distance_limit }
import ./chart { Chart }
import ./clearances { is_tightest, route_cells }
import ./fairways { Fairway, room_of }
import ./geometry { Area, Heading, Spot }
import ./grids { Grid }
import ./races { Effort }
import ./routes { Clearance, Waypoints, find_tightest }
import ./waves { Patch }

// The room in a cell that has no distance. It's more than any distance.
pub const open_water = distance_limit

// A cell's distance, except that a cell which is avoided or off the chart has none to spare, just
// as a shoal hasn't.
pub type Room = Int where 0 <= it <= open_water

// A search comes back to the same tiles again and again, so this keeps the rooms of each one that
// it has read. Otherwise a small `--cache` would have a tile read for nearly every cell.
pub type Waters { pub readonly sea: Chart, pub readonly avoided: List<Area>, rooms: Grid<u32> }
  // What's kept is never out of date.
  claim every spot: Spot {
    if @sea.is_faithful() and @rooms.at(spot) is some(room) {
      room == room_of(@sea.whole(), @avoided, spot)
    }
  }

pub spec fn Waters.fairway(self, kept: Int) -> Fairway {
  Fairway { whole: @sea.whole(), avoided: @avoided, kept }
}

// Nothing has happened but reading.
pub spec fn Waters.is_same_as(self, before: Waters) -> Bool {
  @sea.is_same_as(before.sea) and @avoided == before.avoided
}

pub fn Waters.of(take sea: Chart, take avoided: List<Area>) -> Waters {
  claim if succeeds {
    result.sea.is_same_as(old sea) and result.avoided == old avoided
  }

  for area in avoided { sea.check_has(Spot { x: area.right, y: area.bottom }) }
  Waters { sea, avoided, rooms: Grid.new() }
}

// A distant wave may open a better way, so a plan is only settled once the whole chart is.
pub fn Waters.is_settled(self) -> Bool { @sea.is_settled() }

// The tightest spot is the one that `route` finds.
pub fn Waters.clearance(edit self, waypoints: Waypoints) -> Clearance {
  spec route = route_cells(waypoints)
  claim if succeeds {
    @is_same_as(old self) and result.is_settled == @sea.is_settled()
  }

  claim if succeeds and @sea.is_faithful() {
    is_tightest(@sea.whole(), route, route.size, result.tightest)
  }

  Clearance { tightest: find_tightest(edit @sea, waypoints), is_settled: @is_settled() }
}

// So that a trip needs no more memory than its largest stage.
pub fn Waters.forget_rooms(edit self) { @rooms = Grid.new() }

// This is none until `room_at` has needed the spot's tile.
pub fn Waters.known_room(self, spot: Spot) -> Room? { Int(try @rooms.at(spot)) }

pub fn Waters.room_at(edit self, spot: Spot) -> Room {
  claim if succeeds { @is_same_as(old self) }
  claim if succeeds and @sea.is_faithful() { result == room_of(@sea.whole(), @avoided, spot) }

  if @known_room(spot) is some(room) { return room }

  // Asking about such a cell mustn't read its tile, which may be damaged.
  if @bars(spot) { return 0 }
  @read_block(spot)
}

// The next cell on this heading, if it has at least the room that's being kept. A block that has to
// be read for that is added to `effort`. This is inline since following a coast does little else.
pub inline fn Waters.step(
  edit self,
  from: Spot,
  heading: Heading,
  kept: Room,
  edit effort: Effort,
) -> Spot? {
  claim if succeeds { @is_same_as(old self) }
  claim if succeeds and @sea.is_faithful() { result == @fairway(kept).step(from, heading) }

  next = try from.next(heading)
  room = @known_room(next) else {
    if not @bars(next) { effort.blocks += 1 }
    @room_at(next)
  }

  if room >= kept { next } else { none }
}

// Whether the spot is avoided or off the chart.
pub fn Waters.bars(self, spot: Spot) -> Bool {
  not @sea.header.tiling.bounds().has(spot) or @avoided.any(area => area.has(spot))
}

// Keeps the rooms of a spot's block, and returns the spot's own.
fn Waters.read_block(edit self, spot: Spot) -> Room {
  claim if succeeds { @is_same_as(old self) }
  claim if succeeds and @sea.is_faithful() { result == room_of(@sea.whole(), @avoided, spot) }

  block = grids.block_around(spot).overlap(@sea.header.tiling.bounds())
    else panic("the spot is on the chart")
  patch = @sea.load(block)
  avoided = @avoided.filter(area => area.overlap(block) is not none)
  prove every other: Spot {
    if @sea.is_faithful() and grids.block_around(spot).has(other) {
      room_in(patch, avoided, other) == room_of(@sea.whole(), @avoided, other)
    }
  }

  @rooms.fill_block(spot, other => u32(room_in(patch, avoided, other)))
  room_in(patch, avoided, spot)
}

fn room_in(patch: Patch, avoided: [Area], spot: Spot) -> Room {
  if not patch.area.has(spot) or avoided.any(area => area.has(spot)) { return 0 }
  patch.at(spot)?.known_distance() else open_water
}
