// Solves problems of a million nodes whose optimum can be found in another way.

import random
import smoothlabels { Penalties, Problem }

const node_count = 1_000_000

data WrongTotal { name: Text, total: Int, optimum: Int }

fn main() {
  // The heaviest chain would take hours if each node's excess had to find its own path.
  for weight in [50, 5_000, 100_000_000] { check_stripes(width: 1, weight) }
  check_stripes(width: 1_000, weight: 50)
}

// Every node in a row has the same costs, so the best picture is `width` copies of the best chain.
fn check_stripes(width: Int, weight: Int) {
  var rng = random.new(weight), problem = Problem.new(Penalties.uniform(2))

  // The least that the chain so far can cost, if it ends in each label.
  var best = [0, 0]
  for y in 0..node_count / width {
    costs = [rng.below(100) + 20 * (y / 50_000 % 2), rng.below(100) + 10]
    best = [min(best[0], best[1] + weight) + costs[0], min(best[1], best[0] + weight) + costs[1]]
    for x in 0..width {
      node = problem.add_node(costs)
      if x > 0 { problem.add_edge(node - 1, node, weight) }
      if y > 0 { problem.add_edge(node - width, node, weight) }
    }
  }

  total = smoothlabels.solve(problem).cost.total
  optimum = width * min(best[0], best[1])
  if total != optimum {
    fail WrongTotal { name: "width {width}, weight {weight}", total, optimum }
  }
}
