// A helper for the tests of a caller's mistakes.

import sim
import tasks

// Runs `action` in a task of its own, and returns whether it panicked.
pub fn panics<E: Copy>(action: concurrent fn() fails E) -> Bool {
  sim.allow_panics(1)
  tasks.isolated(action) catch tasks.StopReport(_) { return true }
  false
}
