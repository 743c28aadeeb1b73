// Shares the work between two searches for one answer, which start from opposite stops. Either may
// cost a thousand times what the other does, and there's no telling which until one has finished.
import ./grids { block_side }

// Coming to a new block takes about as long as this many steps of a search.
const steps_per_block = 2048

// What a search has done so far. This doesn't go by the clock or the cache, so that a plan's
// waypoints don't depend on them.
pub data Effort { steps: Size = 0, blocks: Size = 0 }

fn Effort.total(self) -> Int { @steps + @blocks * steps_per_block }

// A search keeps count of its own effort.
pub trait Racer { effort(self) -> Effort }

pub data Race<S> { forward: S, backward: S, steps_apart: Size }

// The search that's to take the next step.
pub fn Race.next_up<S: Racer>(self) -> edit S {
  if is_backward_turn(@forward.effort(), @backward.effort(), @steps_apart) {
    @backward
  } else {
    @forward
  }
}

// Most stages take less than twice the effort of a straight run, and so need only one search. The
// rest take up to 1.7 times the effort of the forward one, or 2.5 times that of the backward one.
fn is_backward_turn(forward: Effort, backward: Effort, steps_apart: Size) -> Bool {
  // A run has no new blocks if an earlier search has read them all.
  straight = Effort {
    steps: steps_apart,
    blocks: min(steps_apart / block_side + 1, forward.blocks),
  }

  forward.total() > 2 * straight.total() and 2 * forward.total() > 3 * backward.total()
}
