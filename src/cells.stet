// What the chart knows about one spot. A spot that no wave has reached has no Cell.
import ./geometry { Spot }

// The file keeps a distance in 30 bits. A true distance needs only 17.
pub type Distance = Int where 0 <= it < 1 << 30

// A cell that isn't resting is on the unfinished edge of a wave.
pub type State =
  | resting
  | spreading  // It has yet to offer its shoal to its neighbors.
  | clearing   // It has lost its shoal, and has yet to tell its neighbors.

pub data Cell { nearest: Spot, distance: Distance, state: State }

pub fn Cell.is_shoal(self) -> Bool { @distance == 0 and @state is not :clearing }

// Whether this cell's wave could change an answer of `distance`, at a spot `steps_away` from it.
// A spreading wave has to beat that distance. A clearing one only has to tie with it, since the
// answer may then have come from the shoal that's gone.
pub fn Cell.threatens(self, steps_away: Distance, distance: Int) -> Bool {
  match @state {
    :resting => false
    :spreading => @distance + steps_away < distance
    :clearing => @distance + steps_away <= distance
  }
}
