// Solves problems of a million nodes whose optimum can be found in another way.

import random
import smoothlabels { Penalties, Problem }

const node_count = 1_000_000

data WrongTotal { name: Text, total: Int, optimum: Int }

fn main() {
  // The heaviest chain would take hours if each node's excess had to find its own path.
  for weight in [50, 5_000, 100_000_000] { check_stripes(width: 1, weight) }
  check_stripes(width: 1_000, weight: 50)

  // Each of these once took time in proportion to the square of its size.
  check_hub(spacing: node_count - 1, weight: 1_000_000, spoke_weight: 1_000_000)
  check_hub(spacing: 1, weight: 30, spoke_weight: 5)
}

// Every node in a row has the same costs, so the best picture is `width` copies of the best chain.
fn check_stripes(width: Int, weight: Int) {
  var rng = random.new(weight), problem = Problem.new(Penalties.uniform(2))
  var best = [0, 0]
  for y in 0..node_count / width {
    costs = [rng.below(100) + 20 * (y / 50_000 % 2), rng.below(100) + 10]
    best = extended(best, costs, weight)
    for x in 0..width {
      node = problem.add_node(costs)
      if x > 0 { problem.add_edge(node - 1, node, weight) }
      if y > 0 { problem.add_edge(node - width, node, weight) }
    }
  }

  total = smoothlabels.solve(problem).cost.total
  optimum = width * min(best[0], best[1])
  if total != optimum {
    fail WrongTotal { name: "width {width}, weight {weight}", total, optimum }
  }
}

// A chain, and a hub that's joined to its nodes at this spacing. Joining just the ends makes a
// ring.
fn check_hub(spacing: Int, weight: Int, spoke_weight: Int) {
  var rng = random.new(weight), problem = Problem.new(Penalties.uniform(2))
  var best_by_hub_label = [[0, 0], [0, 0]]
  hub = problem.add_node([0, 0])
  for at in 0..node_count {
    costs = [rng.below(100) + 60 * (at * 4 / node_count % 2), rng.below(100) + 30]
    node = problem.add_node(costs)
    spoke = if at % spacing == 0 { spoke_weight } else { 0 }
    if spoke > 0 { problem.add_edge(hub, node, spoke) }
    if at > 0 { problem.add_edge(node - 1, node, weight) }
    best_by_hub_label = [
      extended(best_by_hub_label[0], [costs[0], costs[1] + spoke], weight),
      extended(best_by_hub_label[1], [costs[0] + spoke, costs[1]], weight),
    ]
  }

  total = smoothlabels.solve(problem).cost.total
  [zero, one] = best_by_hub_label
  optimum = min(min(zero[0], zero[1]), min(one[0], one[1]))
  if total != optimum {
    fail WrongTotal { name: "hub, spacing {spacing}", total, optimum }
  }
}

// `best` is the least that a chain can cost if it ends in each label. This adds one more node.
fn extended(best: [Int; 2], costs: [Int; 2], weight: Int) -> [Int; 2] {
  [min(best[0], best[1] + weight) + costs[0], min(best[1], best[0] + weight) + costs[1]]
}
