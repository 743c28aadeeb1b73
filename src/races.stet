// Shares the work between two searches for one answer, which start from opposite stops. Either may
// cost a thousand times what the other does, and there's no telling which until one has finished.
import ./grids { block_side }

// Coming to a new block takes about as long as this many steps of a search.
const block_effort = 1024

// This doesn't go by the clock or the cache, so that a plan's waypoints don't depend on them.
pub fn effort(steps: Size, blocks: Size) -> Int { steps + blocks * block_effort }

// Most stages take less than twice the effort of a straight run, and so need only one search. The
// rest take up to 1.7 times the effort of the forward one, or 2.5 times that of the backward one.
pub fn is_backward_turn(forward: Int, backward: Int, steps_apart: Size) -> Bool {
  forward > 2 * effort(steps_apart, steps_apart / block_side + 1) and 2 * forward > 3 * backward
}
