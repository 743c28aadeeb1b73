// What the chart knows about one spot. A spot that no wave has reached has no Cell.
import ./geometry { Spot }

// The file keeps a distance in 30 bits. A true distance needs only 17.
pub const distance_limit = 1 << 30

pub type Distance = Int where 0 <= it < distance_limit

// A cell that isn't resting is on the unfinished edge of a wave.
pub type State =
  | resting
  | spreading  // It has yet to offer its shoal to its neighbors.
  | clearing   // It has lost its shoal, and has yet to tell its neighbors.

pub data Cell { nearest: Spot, distance: Distance, state: State }

pub fn Cell.is_shoal(self) -> Bool { @distance == 0 and @state is not :clearing }

// A cell that's being cleared has lost its shoal, so it has no distance to give.
pub fn Cell.known_distance(self) -> Distance? {
  if @state is :clearing { none } else { @distance }
}

// Whether this cell's wave could change an answer of `distance`, at a spot `steps_away` from it.
// A spreading wave has to beat that distance. A clearing one only has to tie with it, since the
// answer may then have come from the shoal that's gone.
pub fn Cell.threatens(self, steps_away: Distance, distance: Int) -> Bool {
  match @state {
    :resting => false
    :spreading => @distance + steps_away < distance
    :clearing => @distance + steps_away <= distance
  }
}

// A cell as the file keeps it. From the low bits up: 2 for the state, 30 for the distance, and 16
// each for the shoal's x and y. A spot with no cell is 0, so an unwritten tile is empty.
pub fn pack(slot: Cell?) -> u64 {
  claim unpack(result) == slot

  cell = slot else return 0
  state: u64 = match cell.state {
    :resting => 1
    :spreading => 2
    :clearing => 3
  }

  state | (u64(cell.distance) << 2) | (u64(cell.nearest.x) << 32) | (u64(cell.nearest.y) << 48)
}

pub fn unpack(word: u64) -> Cell? {
  state: State = match word & 3 {
    0 => return none
    1 => :resting
    2 => :spreading
    else => :clearing
  }

  nearest = Spot { x: Int((word >> 32) & 0xffff), y: Int(word >> 48) }
  Cell { nearest, distance: Int((word >> 2) & 0x3fff_ffff), state }
}

// Saved charts depend on this layout.
expect pack(Cell { nearest: Spot { x: 3, y: 65_535 }, distance: 4, state: :spreading })
  == 0xffff_0003_0000_0012

expect unpack(0) is none
