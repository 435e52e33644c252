// Limits the work of a call. A test counts CPU time in steps, so it doesn't depend on the machine.

import tasks

pub fn run_within<T: Copy + Owned, E: Copy>(limit: Duration, work: concurrent fn() -> T fails E) -> T {
  tasks.isolated(limits: tasks.Limits { cpu: :total(limit) }, () => work())
}
