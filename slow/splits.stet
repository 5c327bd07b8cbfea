// Splits the picture and the volume in bench/splits.stet, whose least totals are known.

import /bench/splits { noisy_grid }
import /test/support/timed

// Each takes about 10 s in an optimized build.
const time_limit = 150s

data WrongTotal { axes: Int, total: Int }

fn main() {
  check(side: 1_000, axes: 2, optimum: 986_670)
  check(side: 100, axes: 3, optimum: 512_812_468)
}

fn check(side: Int, axes: Int, optimum: Int) {
  problem = noisy_grid(side, axes)
  total = timed.solve("{axes} axes", time_limit, problem).cost.total
  if total != optimum { fail WrongTotal { axes, total } }
}
