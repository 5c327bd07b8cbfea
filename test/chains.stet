// Solves heavy chains with light edges that skip along them. The sizes are such that time in
// proportion to the square of the size would go over the limit.

import smoothlabels { Move, Problem, Solution }
import /bench/chains { chain_with_hubs, pinned_chain, sensor }
import /bench/orders { Order }
import ./support/timed

// The slowest of these takes about 10 s in the gate, which doesn't optimize.
const time_limit = 45s

data WrongAnswer { name: Text, total: Int }

fn main() {
  steady = check("steady sensor", sensor(1_000_000, weight: 1_000_000), ones: 0, total: 500_000)
  if steady.moves != [
    Move { label: 0, switched: 500_000, total: 500_000 },
    Move { label: 1, switched: 0, total: 500_000 },
  ] {
    fail WrongAnswer { name: "steady sensor's moves", total: steady.cost.total }
  }

  _ = check("two years", sensor(1_000_000, weight: 100_000), ones: 499_999, total: 311_579)
  _ = check("one year", sensor(525_600, weight: 10_000), ones: 262_799, total: 126_699)
  _ = check("pins", pinned_chain(400_000), ones: 1, total: 1_000_001)
  for order in Order.all {
    _ = check("hubs, {order}", order.apply(chain_with_hubs(200_000)), ones: 0, total: 1_000_000_000)
  }
}

// The last `ones` nodes have to get label 1, and the others label 0.
fn check(name: Str, problem: Problem, ones: Int, total: Int) -> Solution {
  solution = timed.solve(name, time_limit, problem)
  labels = List.filled(problem.node_count - ones, 0) + List.filled(ones, 1)
  if solution.labels != labels or solution.cost.total != total {
    fail WrongAnswer { name, total: solution.cost.total }
  }

  solution
}
