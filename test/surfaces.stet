// With a fee on each label, the depth map in bench/surfaces.stet has one label for each of its
// surfaces.

import /bench/surfaces { depth_map }
import ./support/timed

// It takes about 20 s in the gate, which doesn't optimize.
const time_limit = 90s

data WrongLabels { used: List<Int> }

fn main() {
  var problem = depth_map()
  for label in 0..problem.label_count() { _ = problem.add_fee([label], 1_000) }

  solution = timed.solve("depth map", time_limit, problem)
  used = Set.of(solution.labels).keys().sorted()
  depths = List.filled_by(15, surface => 2 * surface + 1)
  if used != depths or solution.cost.fee_total != 15_000 { fail WrongLabels { used } }
}
