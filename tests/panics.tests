// Catches a panic that a test expects.
import sim
import tasks

// Returns the call's result, or none if it panics.
pub fn unless_it_panics<R: Copy + Owned, E: Copy>(call: concurrent fn() -> R fails E) -> R? {
  sim.allow_panics(1)
  tasks.isolated(() => some(call())) catch tasks.StopReport { reason: :panic, .. } { none }
}

pub fn panics<R: Copy + Owned, E: Copy>(call: concurrent fn() -> R fails E) -> Bool {
  unless_it_panics(call) is none
}
