// Solves problems of a million nodes whose optimum can be found in another way.

import random
import smoothlabels { Penalties, Problem }
import ./support/timed

const node_count = 1_000_000

// The slowest of these takes about 2 s.
const time_limit = 30s

data WrongTotal { name: Text, total: Int, optimum: Int }

fn main() {
  // The heaviest chain would take hours if each node's excess had to find its own path.
  for weight in [50, 5_000, 100_000_000] { check_stripes(width: 1, weight) }
  check_stripes(width: 1_000, weight: 50)

  // Each of these once took time in proportion to the square of its size.
  check_hub(spacing: node_count - 1, weight: 1_000_000, spoke_weight: 1_000_000)
  check_hub(spacing: 1, weight: 30, spoke_weight: 5)

  var rng = random.new(7)
  check_band("quarters", List.filled_by(node_count, at => noisy_quarters(edit rng, at)))

  var ends = List.filled(node_count, [0, 0])
  ends[0] = [1_000_000_000, 0]
  ends[node_count - 1] = [0, 1_000_000_000]
  check_band("ends", ends)
}

fn check_total(name: Str, problem: Problem, optimum: Int) {
  total = timed.solve(name, time_limit, problem).cost.total
  if total != optimum { fail WrongTotal { name, total, optimum } }
}

// Every node in a row has the same costs, so the best picture is `width` copies of the best chain.
fn check_stripes(width: Int, weight: Int) {
  var rng = random.new(weight), problem = Problem.new(Penalties.uniform(2))
  var best = [0, 0]
  for y in 0..node_count / width {
    costs = [rng.below(100) + 20 * (y / 50_000 % 2), rng.below(100) + 10]
    best = extended(best, costs, weight)
    for x in 0..width {
      node = problem.add_node(costs)
      if x > 0 { problem.add_edge(node - 1, node, weight) }
      if y > 0 { problem.add_edge(node - width, node, weight) }
    }
  }

  check_total("width {width}, weight {weight}", problem, width * min(best[0], best[1]))
}

// A chain, and a hub that's joined to its nodes at this spacing. Joining just the ends makes a
// ring.
fn check_hub(spacing: Int, weight: Int, spoke_weight: Int) {
  var rng = random.new(weight), problem = Problem.new(Penalties.uniform(2))
  var best_by_hub_label = [[0, 0], [0, 0]]
  hub = problem.add_node([0, 0])
  for at in 0..node_count {
    costs = noisy_quarters(edit rng, at)
    node = problem.add_node(costs)
    spoke = if at % spacing == 0 { spoke_weight } else { 0 }
    if spoke > 0 { problem.add_edge(hub, node, spoke) }
    if at > 0 { problem.add_edge(node - 1, node, weight) }
    best_by_hub_label = [
      extended(best_by_hub_label[0], [costs[0], costs[1] + spoke], weight),
      extended(best_by_hub_label[1], [costs[0] + spoke, costs[1]], weight),
    ]
  }

  [zero, one] = best_by_hub_label
  optimum = min(min(zero[0], zero[1]), min(one[0], one[1]))
  check_total("hub, spacing {spacing}", problem, optimum)
}

// Each node is joined to the three before it.
fn check_band(name: Str, all_costs: [[Int; 2]]) {
  weight = 1_000_000
  var problem = Problem.new(Penalties.uniform(2))

  // The least that the nodes so far can cost, by the last three labels, which are the index's bits.
  var best = [0; 8]
  for costs in all_costs {
    node = problem.add_node(costs)
    reach = min(node, 3)
    for back in 1..=reach { problem.add_edge(node - back, node, weight) }

    var next = [Int.max_value(); 8]
    for before, total in best {
      for label in 0..2 {
        var cost = total + costs[label]
        for back in 0..reach { cost += weight * (((before >> back) & 1) ^ label) }
        after = (2 * before + label) % 8
        next[after] = min(next[after], cost)
      }
    }

    best = next
  }

  check_total("band, {name}", problem, best.min() else 0)
}

// The first and third quarters of the nodes lean to label 0, and the others to label 1.
fn noisy_quarters(edit rng: random.Rng, at: Int) -> [Int; 2] {
  [rng.below(100) + 60 * (at * 4 / node_count % 2), rng.below(100) + 30]
}

// `best` is the least that a chain can cost if it ends in each label. This adds one more node.
fn extended(best: [Int; 2], costs: [Int; 2], weight: Int) -> [Int; 2] {
  [min(best[0], best[1] + weight) + costs[0], min(best[1], best[0] + weight) + costs[1]]
}
