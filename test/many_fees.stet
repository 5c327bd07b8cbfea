// Solves a chain with so many fees that joining each to all of its nodes would take 10^10 edges.

import smoothlabels { Penalties, Problem }
import ./support/timed

const count = 200_000

// Each of these takes under 1 s.
const time_limit = 15s

data WrongAnswer { surplus: Int, total: Int }

fn main() {
  for surplus in [-1, 0, 1] { check(surplus) }
}

// Each node would pay 2 to leave label 1 or 2 for label 0. The fees are on labels 1 and 2 together,
// and add up to `surplus` more than all of that.
fn check(surplus: Int) {
  var problem = Problem.new(Penalties.of([[0, 1, 1], [1, 0, 0], [1, 0, 0]]))
  for node in 0..count {
    _ = problem.add_node(if node % 2 == 0 { [2, 0, 9] } else { [2, 9, 0] })
    if node > 0 { problem.add_edge(node - 1, node) }
    _ = problem.add_fee([1, 2], if node == 0 { 2 + surplus } else { 2 })
  }

  cost = timed.solve("surplus {surplus}", time_limit, problem).cost
  expected = if surplus > 0 { (2 * count, 0) } else { (0, 2 * count + surplus) }
  if (cost.node_total, cost.fee_total) != expected {
    fail WrongAnswer { surplus, total: cost.total }
  }
}
