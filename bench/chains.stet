// Times the search on heavy chains with light edges that skip along them.

import random
import smoothlabels { Penalties, Problem }
import ./orders { Order }
import ./timing { report }

fn main() {
  report_orders("sensor, weight 1,000,000", sensor(1_000_000, weight: 1_000_000))
  report_orders("sensor, weight 100,000", sensor(1_000_000, weight: 100_000))
  report_orders("chain between pins", pinned_chain(400_000))
  report_orders("chain with two hubs", chain_with_hubs(200_000))
}

fn report_orders(name: Str, problem: Problem) {
  for order in Order.all { report("{name}, {order}", order.apply(problem), :total) }
}

// A sensor is off and then on, and one reading in five is wrong. It's read every minute, and each
// reading is tied strongly to the last, and weakly to those an hour, a day and a week before.
pub fn sensor(count: Int, weight: Int) -> Problem {
  var problem = Problem.new(Penalties.uniform(2))
  for node in 0..count {
    reads_on = (node >= count / 2) != (node % 5 == 0)
    _ = problem.add_node(if reads_on { [1, 0] } else { [0, 1] })
    if node > 0 { problem.add_edge(node - 1, node, weight) }
    for lag in [60, 1_440, 10_080] {
      if node >= lag { problem.add_edge(node - lag, node, weight: 1) }
    }
  }

  problem
}

// Each node also has a light edge from a random earlier one.
pub fn pinned_chain(count: Int) -> Problem {
  var rng = random.new(1), problem = Problem.new(Penalties.uniform(2))
  for node in 0..count {
    _ = problem.add_node([0, 0])
    if node == 0 { continue }
    problem.add_edge(node - 1, node, weight: 1_000_000)
    problem.add_edge(rng.below(node), node, weight: 1)
  }

  problem.pin(0, 0)
  problem.pin(count - 1, 1)
  problem
}

// The chain's nodes prefer each label by turns, and both hubs have a light edge to all of them.
pub fn chain_with_hubs(count: Int) -> Problem {
  var problem = Problem.new(Penalties.uniform(2))
  for node in 0..count {
    _ = problem.add_node(if node % 2 == 0 { [10_000, 0] } else { [0, 10_000] })
    if node > 0 { problem.add_edge(node - 1, node, weight: 75_000) }
  }

  for _ in 0..2 {
    hub = problem.add_node([0, 0])
    for node in 0..count { problem.add_edge(hub, node, weight: 2) }
  }

  problem
}
