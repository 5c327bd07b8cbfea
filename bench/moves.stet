// Times small problems with light edges that take minutes, because they take so many moves.

import random
import smoothlabels { Penalties, Problem }
import ./timing { report }

fn main() {
  grid = speckled_grid(400)
  zeros = List.filled(grid.node_count, 0)
  report("grid, from the preferred labels", grid, start: grid.preferred_labels())
  report("grid, from all zeros", grid, start: zeros)

  chain = creeping_chain(30_000)
  report("chain", chain, start: chain.preferred_labels())
}

// Each pixel costs 0 for one random label of the 32, and 25 for the rest.
fn speckled_grid(side: Int) -> Problem {
  var rng = random.new(1), problem = Problem.new(Penalties.uniform(32))
  for node in 0..side * side {
    own = rng.below(32)
    _ = problem.add_node(List.filled_by(32, label => if label == own { 0 } else { 25 }))
    if node % side > 0 { problem.add_edge(node - 1, node, weight: 10) }
    if node >= side { problem.add_edge(node - side, node, weight: 10) }
  }

  problem
}

// The pin's pull creeps along this chain, one node at a time.
fn creeping_chain(count: Int) -> Problem {
  var problem = Problem.new(Penalties.linear(7, cap: 3))
  for node in 0..count {
    _ = problem.add_node(if node % 2 == 0 { [0, 9, 9, 9, 9, 0, 9] } else { [9, 9, 0, 9, 9, 9, 0] })
    if node > 0 { problem.add_edge(node - 1, node) }
  }

  problem.pin(0, 5)
  problem
}
