// Holds a script's work to a time limit. It counts CPU time, so scripts can run side by side.

import smoothlabels { Problem, Solution }
import tasks

data Stopped { name: Text, why: Text }

// Fails with this name if the work panics or goes over the limit.
pub fn run<R: Copy + Owned>(
  name: Str,
  limit: Duration,
  work: fn() -> R fails smoothlabels.ProblemError,
) -> R {
  limits = tasks.Limits { cpu: :total(limit) }
  tasks.isolated(limits, () => work()) catch tasks.StopReport(report) {
    fail Stopped { name, why: "{report}" }
  }
}

pub fn solve(name: Str, limit: Duration, problem: Problem) -> Solution {
  run(name, limit, () => smoothlabels.solve(problem))
}
