// With a fee on each label, the depth map in bench/fees.stet has one label for each of its
// surfaces.

import smoothlabels
import tasks
import /bench/fees { depth_map }

// It takes about 20 s in the gate, which doesn't optimize.
const time_limit = 90s

data WrongLabels { used: List<Int> }

data Stopped { why: Text }

fn main() {
  var problem = depth_map()
  for label in 0..problem.label_count() { _ = problem.add_fee([label], 1_000) }

  limits = tasks.Limits { cpu: :total(time_limit) }
  solution = tasks.isolated(limits, () => smoothlabels.solve(problem)) catch report {
    fail Stopped { why: "{report}" }
  }

  used = Set.of(solution.labels).keys().sorted()
  depths = List.filled_by(15, surface => 2 * surface + 1)
  if used != depths or solution.cost.fee_total != 15_000 { fail WrongLabels { used } }
}
