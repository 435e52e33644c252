// Limits the work of a call. A test counts CPU time in steps, so it doesn't depend on the machine.

import sim
import tasks

pub fn run_within<T: Copy + Owned, E: Copy>(
  limit: Duration,
  work: concurrent fn() -> T fails E,
) -> T {
  tasks.isolated(limits: tasks.Limits { cpu: :total(limit) }, () => work())
}

// Returns a limit that's enough for a call, and at most half as much again as it needs.
pub fn enough_for<T: Copy + Owned, E: Copy>(work: concurrent fn() -> T fails E) -> Duration {
  sim.allow_panics(1000)
  var limit = 100us
  loop {
    _ = run_within(limit, () => work()) catch tasks.StopReport(_) {
      limit += limit / 2
      continue
    }

    return limit
  }
}
