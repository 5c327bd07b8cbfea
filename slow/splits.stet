// Splits the picture and the volume in bench/splits.stet, whose least totals are known.

import smoothlabels
import tasks
import /bench/splits { noisy_grid }

// Each takes about 10 s in an optimized build.
const time_limit = 150s

data WrongTotal { axes: Int, total: Int }

data Stopped { axes: Int, why: Text }

fn main() {
  check(side: 1_000, axes: 2, optimum: 986_670)
  check(side: 100, axes: 3, optimum: 512_812_468)
}

fn check(side: Int, axes: Int, optimum: Int) {
  problem = noisy_grid(side, axes)
  limits = tasks.Limits { cpu: :total(time_limit) }
  total = tasks.isolated(limits, () => smoothlabels.solve(problem).cost.total) catch report {
    fail Stopped { axes, why: "{report}" }
  }

  if total != optimum { fail WrongTotal { axes, total } }
}
